// Who is calling, and the callers that a route can ask for.
import codec
import error
import server/auth
import server/config
import server/http { SignedIn }
import server/verbs
import ./requests { NoQuery, Sent }
import ./state { database, Role }

// Administrators' tokens come from a setting, and everyone else's from the store.
pub fn sign_in(administrators: config.Tokens, request: http.SignInRequest) -> auth.SignIn<Text> {
  if auth.verify_token(request.bearer(), administrators) is some(proof) {
    // An issued name has no colon, so it can't be mistaken for an administrator's.
    return auth.by_proof_lookup(proof, it => :found("admin:{it.id}", Role.administrator.number()))
  }

  auth.by_hash(request.bearer(), hash => {
    token = database.state().live_token(codec.hex(hash)) else return :unknown
    :found(token.name, token.role.number())
  })
}

fn require_role(caller: SignedIn<Text>, role: Role) {
  claim succeeds == (caller.role == role.number())

  if caller.role != role.number() {
    fail error.forbidden("your role doesn't allow this", code: "wrong_role")
  }
}

// Anyone who's signed in, since every role may read. Q has the parameters that the route takes.
pub check Reader<Q = NoQuery> { pub readonly query: Q }

pub Reader<Q: http.Query + http.Input + Owned> is verbs.Caller<Text> {
  checks = []
  may_write = false
  fn admit(take _by: SignedIn<Text>, sent: Sent<Q>, edit _tx: verbs.NoDatabase) -> Reader<Q> {
    Reader { query: requests.check(sent) }
  }
}

pub check Administrator<Q = NoQuery> { pub readonly by: SignedIn<Text>, pub readonly query: Q }

pub Administrator<Q: http.Query + http.Input + Owned> is verbs.Caller<Text> {
  checks = ["administrator"]
  fn admit(take by: SignedIn<Text>, sent: Sent<Q>, edit _tx: verbs.NoDatabase) -> Administrator<Q> {
    require_role(by, :administrator)
    Administrator { by, query: requests.check(sent) }
  }
}

// Its id is the network's name.
pub check Network { pub readonly by: SignedIn<Text> }

pub Network is verbs.Caller<Text> {
  checks = ["network"]
  fn admit(take by: SignedIn<Text>, sent: Sent<NoQuery>, edit _tx: verbs.NoDatabase) -> Network {
    require_role(by, :network)
    _ = requests.check(sent)
    Network { by }
  }
}

pub check Analyst { pub readonly by: SignedIn<Text> }

pub Analyst is verbs.Caller<Text> {
  checks = ["analyst"]
  fn admit(take by: SignedIn<Text>, sent: Sent<NoQuery>, edit _tx: verbs.NoDatabase) -> Analyst {
    require_role(by, :analyst)
    _ = requests.check(sent)
    Analyst { by }
  }
}
