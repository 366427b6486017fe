// The signaling server says who is in a call.
import error
import json { Json }
import server/http { Created, Reply, Request, Response }
import server/verbs { Verbs }
import ./access { Identity, Signaling }
import ./names { Label, Name }
import ./state { database, max_participants, Participant, State }

pub fn add_routes(edit router: http.Router<Identity>) {
  router.write("POST /calls/:call/participants", enroll)
}

data Enrollment is Json { participant: Name, region: Label, client_version: Label }

fn enroll(by: Signaling, request: Request, call: Name, new: Enrollment) -> Response {
  database.write(request, by.caller, (state, _) => {
    add_participant(edit state, call, new)
    Created(new).respond()
  })
}

// Someone who is already in the call may be enrolled again, as when they reconnect.
fn add_participant(edit state: State, call: Str, new: Enrollment) {
  if state.participants.get((call, new.participant)) is some(known) {
    if known.region == new.region and known.client_version == new.client_version { return }
    fail error.conflict(
      "this participant is enrolled with another region or client version",
      code: "already_enrolled",
    )
  }

  if state.participants.count_under(call) >= max_participants {
    fail error.conflict("this call has as many participants as it can have", code: "call_full")
  }

  participant = Participant { region: new.region, client_version: new.client_version }
  state.participants.insert((call, new.participant), participant)
}
