// The routes by which administrators let networks, analysts and readers in.
import codec
import error
import json { Json }
import server/auth
import server/http { Created, Reply, Request, Response }
import server/verbs { Verbs }
import ./access { Administrator }
import ./state { database, Name, Role, Token }

pub fn add_routes(edit router: http.Router<Text>) { router.write("POST /tokens", issue) }

data TokenView is Json { id: Text, name: Text, role: Role, issued_by: Text, issued_at: Moment }

fn view(id: Str, token: Token) -> TokenView {
  Token { name, role, issued_by, issued_at, .. } = token
  TokenView { id, name, role, issued_by, issued_at }
}

data NewToken is Json { name: Name, role: Role }
  where role is not :administrator, "administrators' tokens are set in ADMIN_TOKENS"

fn issue(caller: Administrator, request: Request, new: NewToken) -> Response {
  secret = auth.new_token()
  database.write(request, caller.by, (state, tx) => {
    // The history names its authors, so a name has to mean one caller for good.
    if state.role_of(new.name) is some(role) and role != new.role {
      fail error.conflict("that name has another role", code: "name_taken")
    }

    id = tx.new_id()
    token = Token {
      name: new.name,
      role: new.role,
      hash: codec.hex(secret.hash),
      issued_by: tx.user_id,
      issued_at: tx.now,
    }

    state.tokens.insert(id, token)
    Created(view(id, token)).respond().with_token("token", secret)
  })
}
