// Who may do what. Each kind of caller has a type, and a handler that takes one runs only for them.
import error
import server/auth
import server/config
import server/http { SignedIn }
import server/verbs { NoDatabase }

pub type Identity = signaling(Text)

// Each kind has its own prefix, so that two callers of different kinds never share an id.
pub fn Identity.account(self) -> Text {
  match self {
    :signaling(name) => "signaling:{name}"
  }
}

// The tokens that the operator has issued.
pub type Tokens { signaling: config.Tokens }

pub fn Tokens.from_settings() -> Tokens {
  Tokens { signaling: config.tokens_from_env("SIGNALING_TOKENS") }
}

pub fn sign_in(tokens: Tokens, request: http.SignInRequest) -> auth.SignIn<Identity> {
  auth.by_proof_lookup_with_id(
    auth.verify_token(request.bearer(), tokens.signaling),
    proof => :found(Identity.signaling(proof.subject), 0),
    identity => identity.account(),
  )
}

// A server that sets calls up.
pub check Signaling { pub caller: SignedIn<Identity> }

pub Signaling is verbs.Caller<Identity> {
  checks = ["signaling"]
  fn admit(take by: SignedIn<Identity>, _given: (), edit _tx: NoDatabase) -> Signaling {
    if by.id is not :signaling(_) { fail error.forbidden() }
    Signaling { caller: by }
  }
}
