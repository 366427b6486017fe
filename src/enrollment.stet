// The signaling server says who is in a call, and gets a key for each of their clients.
import codec
import error
import json { Json }
import server/auth
import server/http { Created, Reply, Request, Response }
import server/jobs
import server/saved_state { Tx }
import server/verbs { Verbs }
import ./access { Identity, Signaling }
import ./names { Label, Name }
import ./state { ClientKey, database, max_participants, Participant, State }

const key_lifetime = 24h

pub fn add_routes(edit router: http.Router<Identity>) {
  router.write("POST /calls/:call/participants", enroll)
  router.background(() => jobs.when_due(database, s => s.keys.times(it => it.expires), forget_key))
}

data Enrollment is Json { participant: Name, region: Label, client_version: Label }

fn enroll(by: Signaling, request: Request, call: Name, new: Enrollment) -> Response {
  token = auth.new_token()
  hash = codec.hex(token.hash)
  response = database.write(request, by.caller, (state, tx) => {
    add_participant(edit state, call, new)
    state.keys.put((call, new.participant), ClientKey { hash, expires: tx.now + key_lifetime })
    Created(new).respond()
  })

  response.with_token("key", token)
}

fn forget_key(edit state: State, edit _tx: Tx, holder: (Text, Text)) { state.keys.remove(holder) }

// Someone who is already in the call may be enrolled again, as when they reconnect. Their new key
// replaces the old one.
fn add_participant(edit state: State, call: Str, new: Enrollment) {
  if state.participants.get((call, new.participant)) is some(known) {
    if known.region == new.region and known.client_version == new.client_version { return }
    fail error.conflict(
      "this participant is enrolled with another region or client version",
      code: "already_enrolled",
    )
  }

  if state.participants.count_under(call) >= max_participants {
    fail error.conflict("this call has as many participants as it can have", code: "call_full")
  }

  participant = Participant { region: new.region, client_version: new.client_version }
  state.participants.insert((call, new.participant), participant)
}
