// The routes by which administrators let networks, analysts and readers in.
import codec
import error
import json { Json }
import server/auth
import server/http { Created, Reply, Request, Response }
import server/verbs { Verbs }
import ./access { Administrator }
import ./paging { Page, Wanted }
import ./state { database, Name, Role, Token }

pub fn add_routes(edit router: http.Router<Text>) {
  router.write("POST /tokens", issue)
  router.read("GET /tokens", list)
  router.write("DELETE /tokens/:id", revoke)
}

data TokenView is Json {
  id: Text,
  name: Text,
  role: Role,
  issued_by: Text,
  issued_at: Moment,
  revoked_at: Moment?,
}

fn view(id: Str, token: Token) -> TokenView {
  Token { name, role, issued_by, issued_at, revoked_at, hash: _ } = token
  TokenView { id, name, role, issued_by, issued_at, revoked_at }
}

// Not even an administrator is shown anything that depends on a token's hash.
pub proof fn hash_is_hidden(id: Text, token: Token, other_hash: Text) {
  claim view(id, token) == view(id, Token { ..token, hash: other_hash })
}

data NewToken is Json { name: Name, role: Role }
  where role is not :administrator, "administrators' tokens are set in ADMIN_TOKENS"

fn issue(caller: Administrator, request: Request, new: NewToken) -> Response {
  secret = auth.new_token()
  database.write(request, caller.by, (state, tx) => {
    // The history names its authors, so a name has to mean one caller for good.
    if state.role_of(new.name) is some(role) and role != new.role {
      fail error.conflict("that name has another role", code: "name_taken")
    }

    id = tx.new_id()
    token = Token {
      name: new.name,
      role: new.role,
      hash: codec.hex(secret.hash),
      issued_by: tx.user_id,
      issued_at: tx.now,
    }

    state.tokens.insert(id, token)
    Created(view(id, token)).respond().with_token("token", secret)
  })
}

fn list(caller: Administrator<Wanted>, request: Request) -> Page<TokenView> {
  database.read(request, state => caller.query.page_of(state.tokens.all(), view))
}

fn revoke(caller: Administrator, request: Request, id: Str) -> Response {
  database.write(request, caller.by, (state, tx) => {
    tx.allow_when_full()  // This may be the token that filled the store.
    token = error.found(state.tokens.get(id))
    state.tokens.put(id, Token { ..token, revoked_at: token.revoked_at else tx.now })
    http.empty(204)
  })
}
