// Who may do what. Each kind of caller has a type, and a handler that takes one runs only for them.
import codec
import error
import settings
import server/auth
import server/config
import server/http { SignedIn }
import server/saved_state { Tx }
import server/verbs { NoDatabase }
import ./state { client_account, database }

// The callers whose tokens the operator issues.
pub type Role = signaling | relay | support | engineer

pub type Identity = client(call: Text, participant: Text) | listed(role: Role, name: Text)

// Each kind has its own prefix, so that two callers of different kinds never share an id.
fn Identity.account(self) -> Text {
  match self {
    :client(call, participant) => client_account(call, participant)
    :listed(role, name) => "{role.name}:{name}"
  }
}

// The call and the participant that a client's change is made for. Rows that are saved under these
// are proved to be the caller's own, which they wouldn't be if a handler passed the names in.
pub fn client_of(tx: Tx) -> (Text, Text) {
  claim tx.user_id == client_account(result.0, result.1)

  names = tx.user_id.strip_prefix("client:") else panic("the caller is a client")
  (call, participant) = names.cut('/')
  (call, participant else panic("a client's id has a slash"))
}

// The relay that a relay's change is made for. Its name is the one that its token is listed under.
pub fn relay_of(tx: Tx) -> Text {
  claim tx.user_id == "relay:{result}"

  tx.user_id.strip_prefix("relay:") else panic("the caller is a relay")
}

pub type Tokens { by_role: List<(Role, config.Tokens)> }

pub fn Tokens.from_settings() -> Tokens {
  by_role: List<(Role, config.Tokens)> = [
    (:signaling, config.tokens_from_env("SIGNALING_TOKENS")),
    (:relay, config.tokens_from_env("RELAY_TOKENS")),
    (:support, config.tokens_from_env("SUPPORT_TOKENS")),
    (:engineer, config.tokens_from_env("ENGINEER_TOKENS")),
  ]

  for at, (_, tokens) in by_role {
    if by_role[..at].any(((_, earlier)) => earlier.overlaps(tokens)) {
      fail settings.invalid("*_TOKENS", "one token is listed for two roles")
    }
  }

  Tokens { by_role }
}

pub fn sign_in(tokens: Tokens, request: http.SignInRequest) -> auth.SignIn<Identity> {
  for (role, listed) in tokens.by_role {
    proof = auth.verify_token(request.bearer(), listed) else continue
    return auth.by_proof_lookup_with_id(
      proof,
      known => :found(Identity.listed(role, known.subject), 0),
      identity => identity.account(),
    )
  }

  auth.by_hash_with_id(request.bearer(), hash => find_client(hash), identity => identity.account())
}

fn find_client(hash: [u8; 32]) -> auth.LookupResult<Identity> {
  (call, participant) =
    database.state().key_holder(codec.hex(hash), Clock.now()) else return :unknown
  :found(:client(call, participant), 0)
}

// A participant's app, which reports for that participant alone.
pub check Client { pub caller: SignedIn<Identity> }

pub Client is verbs.Caller<Identity> {
  checks = ["client"]
  fn admit(take by: SignedIn<Identity>, _given: (), edit _tx: NoDatabase) -> Client {
    claim succeeds == (by.id is :client(_, _))

    if by.id is not :client(_, _) { fail error.forbidden() }
    Client { caller: by }
  }
}

// A server that sets calls up.
pub check Signaling { pub caller: SignedIn<Identity> }

pub Signaling is verbs.Caller<Identity> {
  checks = ["signaling"]
  fn admit(take by: SignedIn<Identity>, _given: (), edit _tx: NoDatabase) -> Signaling {
    claim succeeds == (by.id is :listed(:signaling, _))

    if by.id is not :listed(:signaling, _) { fail error.forbidden() }
    Signaling { caller: by }
  }
}

// A media server.
pub check Relay { pub caller: SignedIn<Identity> }

pub Relay is verbs.Caller<Identity> {
  checks = ["relay"]
  fn admit(take by: SignedIn<Identity>, _given: (), edit _tx: NoDatabase) -> Relay {
    claim succeeds == (by.id is :listed(:relay, _))

    if by.id is not :listed(:relay, _) { fail error.forbidden() }
    Relay { caller: by }
  }
}

// Support staff, who may read any call's timeline and faults.
pub check Support {}

pub Support is verbs.Caller<Identity> {
  checks = ["support"]
  may_write = false
  fn admit(take by: SignedIn<Identity>, _given: (), edit _tx: NoDatabase) -> Support {
    claim succeeds == (by.id is :listed(:support, _))

    if by.id is not :listed(:support, _) { fail error.forbidden() }
    Support {}
  }
}

// A transport engineer, who may read totals and the relays' faults, which name no participant.
pub check Engineer {}

pub Engineer is verbs.Caller<Identity> {
  checks = ["engineer"]
  may_write = false
  fn admit(take by: SignedIn<Identity>, _given: (), edit _tx: NoDatabase) -> Engineer {
    claim succeeds == (by.id is :listed(:engineer, _))

    if by.id is not :listed(:engineer, _) { fail error.forbidden() }
    Engineer {}
  }
}
