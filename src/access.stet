// Who is calling, and the callers that a route can ask for.
import codec
import error
import server/auth
import server/config
import server/http { SignedIn }
import server/verbs
import ./state { database, Role }

// Administrators' tokens come from a setting, and everyone else's from the store.
pub fn sign_in(administrators: config.Tokens, request: http.SignInRequest) -> auth.SignIn<Text> {
  if auth.verify_token(request.bearer(), administrators) is some(proof) {
    // An issued name has no colon, so it can't be mistaken for an administrator's.
    return auth.by_proof_lookup(proof, it => :found("admin:{it.id}", Role.administrator.number()))
  }

  auth.by_hash(request.bearer(), hash => {
    token = database.state().live_token(codec.hex(hash)) else return :unknown
    :found(token.name, token.role.number())
  })
}

fn require_role(caller: SignedIn<Text>, role: Role) {
  claim succeeds == (caller.role == role.number())

  if caller.role != role.number() {
    fail error.forbidden("your role doesn't allow this", code: "wrong_role")
  }
}

pub check Administrator { pub readonly by: SignedIn<Text> }

pub Administrator is verbs.Caller<Text> {
  checks = ["administrator"]
  fn admit(take by: SignedIn<Text>, _given: (), edit _tx: verbs.NoDatabase) -> Administrator {
    require_role(by, :administrator)
    Administrator { by }
  }
}

// Its id is the network's name.
pub check Network { pub readonly by: SignedIn<Text> }

pub Network is verbs.Caller<Text> {
  checks = ["network"]
  fn admit(take by: SignedIn<Text>, _given: (), edit _tx: verbs.NoDatabase) -> Network {
    require_role(by, :network)
    Network { by }
  }
}

pub check Analyst { pub readonly by: SignedIn<Text> }

pub Analyst is verbs.Caller<Text> {
  checks = ["analyst"]
  fn admit(take by: SignedIn<Text>, _given: (), edit _tx: verbs.NoDatabase) -> Analyst {
    require_role(by, :analyst)
    Analyst { by }
  }
}
