// Who may do what. Each kind of caller has a type, and a handler that takes one runs only for them.
import codec
import error
import server/auth
import server/config
import server/http { SignedIn }
import server/verbs { NoDatabase }
import ./state { client_account, database }

pub type Identity = client(call: Text, participant: Text) | signaling(Text)

// Each kind has its own prefix, so that two callers of different kinds never share an id.
pub fn Identity.account(self) -> Text {
  match self {
    :client(call, participant) => client_account(call, participant)
    :signaling(name) => "signaling:{name}"
  }
}

// The tokens that the operator has issued.
pub type Tokens { signaling: config.Tokens }

pub fn Tokens.from_settings() -> Tokens {
  Tokens { signaling: config.tokens_from_env("SIGNALING_TOKENS") }
}

pub fn sign_in(tokens: Tokens, request: http.SignInRequest) -> auth.SignIn<Identity> {
  if auth.verify_token(request.bearer(), tokens.signaling) is some(proof) {
    return auth.by_proof_lookup_with_id(
      proof,
      known => :found(Identity.signaling(known.subject), 0),
      identity => identity.account(),
    )
  }

  auth.by_hash_with_id(request.bearer(), hash => find_client(hash), identity => identity.account())
}

fn find_client(hash: [u8; 32]) -> auth.LookupResult<Identity> {
  (call, participant) =
    database.state().key_holder(codec.hex(hash), Clock.now()) else return :unknown
  :found(:client(call, participant), 0)
}

// A participant's app, which reports for that participant alone.
pub check Client { pub caller: SignedIn<Identity>, pub call: Text, pub participant: Text }

pub Client is verbs.Caller<Identity> {
  checks = ["client"]
  fn admit(take by: SignedIn<Identity>, _given: (), edit _tx: NoDatabase) -> Client {
    :client(call, participant) = copy by.id else fail error.forbidden()
    Client { caller: by, call, participant }
  }
}

// A server that sets calls up.
pub check Signaling { pub caller: SignedIn<Identity> }

pub Signaling is verbs.Caller<Identity> {
  checks = ["signaling"]
  fn admit(take by: SignedIn<Identity>, _given: (), edit _tx: NoDatabase) -> Signaling {
    if by.id is not :signaling(_) { fail error.forbidden() }
    Signaling { caller: by }
  }
}
