// Relays post who was attached to them.
import error
import json { Json }
import server/http { Request, Response }
import server/verbs { Verbs }
import ./access { Identity, Relay }
import ./names { Name }
import ./reports { Span }
import ./results
import ./state { database, max_participants, State }
import ./times

const max_seconds = 3_600

pub fn add_routes(edit router: http.Router<Identity>) {
  router.write("POST /calls/:call/attachments", post)
}

type Names = List<Name> where it.size <= max_participants, "has more names than a call can have"
data Attached is Json { start: Moment, end: Moment, participants: Names }

fn post(by: Relay, request: Request, call: Name, attached: Attached) -> Response {
  span = times.past_span(attached.start, attached.end, max_seconds, Clock.now())
  database.write(request, by.caller, (state, tx) => {
    if state.participants.count_under(call) == 0 { fail error.not_found() }
    attach_all(edit state, call, attached.participants, access.relay_of(tx), span)
    results.mark_stale(edit state, call, span, tx.now)
    http.empty(204)
  })
}

fn attach_all(edit state: State, call: Str, participants: [Name], relay: Str, span: Span) {
  claim only_changes_within(old state, state, call, span)

  for participant in participants {
    invariant only_changes_within(old state, state, call, span)

    if not state.participants.has((call, participant)) {
      fail error.bad_request("a participant isn't in this call", code: "unknown_participant")
    }

    attach(edit state, call, participant, relay, span)
  }
}

// Posts may repeat or overlap. Together they cover the same seconds in whatever order they come.
fn attach(edit state: State, call: Str, participant: Str, relay: Str, span: Span) {
  claim only_changes_within(old state, state, call, span)

  for minute in span.minutes() {
    key = (call, max(span.start, minute.start), participant, relay)
    end = min(span.end, minute.end)
    if state.attachments.get(key) is some(saved_end) and saved_end >= end { continue }
    state.attachments.put(key, end)
  }
}

spec fn only_changes_within(before: State, after: State, call: Str, span: Span) -> Bool {
  every key: (Text, Int, Text, Text) {
    after.attachments.row(key) == before.attachments.row(key)
      or (key.0 == call
        and span.start <= key.1
        and after.attachments.row(key) is some(end)
        and end <= span.end)
  }
}
