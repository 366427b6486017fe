// Clients post what they sent and received.
import error
import json { Json }
import server/http { Request, Response }
import server/verbs { Verbs }
import ./access { Client, Identity }
import ./analysis
import ./analysis_rule { is_saved }
import ./reach_rule { keeps_longest, marks_stale, stays_stale }
import ./reports { max_interval, Received, Report, Sent }
import ./results
import ./state { Call, database, State }
import ./times

// One participant's quota in one call.
const max_reported_seconds = 86_400

pub fn add_routes(edit router: http.Router<Identity>) {
  router.with(http.Options { max_body: 2_000_000 }, group => group.write("POST /reports", post))
}

type SentList = List<Sent> where it.size <= 16, "can have 16 streams at most"
type ReceivedList = List<Received> where it.size <= 200, "can have 200 streams at most"
data NewReport { start: Moment, end: Moment, sent: SentList = [], received: ReceivedList = [] }

type NewReports = List<NewReport> where it.size <= 120, "can have 120 reports at most"
data Batch is Json { reports: NewReports }

data Receipt is Json { added: Int = 0, repeated: Int = 0 }

fn post(by: Client, request: Request, batch: Batch) -> Response {
  now = Clock.now()
  checked = batch.reports.map(new => new.checked(now))
  database.write(request, by.caller, (state, tx) => {
    (call, participant) = access.client_of(tx)
    check_senders(state, call, participant, checked)
    http.json_of(200, add_all(edit state, call, participant, checked, tx.now))
  })
}

fn add_all(edit state: State, call: Str, name: Str, batch: [Report], now: Moment) -> Receipt {
  // Each report of a batch that's accepted is saved, whether it's new or a repeat.
  claim if succeeds {
    every report in batch { is_saved(state, call, name, report) }
  }

  // The proofs of `State.rules` rest on this.
  claim if succeeds {
    only_adds_own(old state, state, call, name)
      and keeps_longest(old state, state)
      and marks_stale(old state, state)
  }

  var receipt = Receipt {}
  for at, report in batch {
    invariant every done in batch[..at] { is_saved(state, call, name, done) }
    invariant keeps_longest(old state, state) and stays_stale(old state, state)
    invariant marks_stale(old state, state) and only_adds_own(old state, state, call, name)

    if add(edit state, call, name, report) {
      results.mark_stale(edit state, call, report.span, now)
      receipt.added += 1
    } else {
      receipt.repeated += 1
    }
  }

  receipt
}

fn NewReport.checked(self, now: Moment) -> Report {
  span = times.past_span(@start, @end, max_interval, now)
  var sent = @sent.sorted_by(count => count.stream[..])
  var received = @received.sorted_by(count => (count.sender[..], count.stream[..]))
  sent.dedup_by(count => count.stream[..])
  received.dedup_by(count => (count.sender[..], count.stream[..]))
  if sent.size < @sent.size or received.size < @received.size {
    fail error.bad_request("a report lists a stream twice", code: "repeated_stream")
  }

  Report { span, sent, received }
}

fn check_senders(state: State, call: Str, receiver: Str, batch: [Report]) {
  var senders = Set<Text>()
  for report in batch {
    for count in report.received { senders.add(count.sender) }
  }

  if senders.any(sender => sender == receiver or not state.participants.has((call, sender))) {
    fail error.bad_request("a sender must be someone else in this call", code: "unknown_sender")
  }
}

// Returns false if this very report is already there, as it is when a client retries.
fn add(edit state: State, call: Str, name: Str, report: Report) -> Bool {
  span = report.span

  // Saved reports don't overlap, so if any overlaps this one, the last to start before its end
  // does.
  earlier = state.reports.all().under((call, name)).before((call, name, span.end))
  for saved in earlier.reversed().limit(1).values() {
    if saved == report { return false }
    if saved.span.overlap(span) > 0 {
      fail error.conflict("a different report covers some of these seconds", code: "overlap")
    }
  }

  var participant = state.participants.get((call, name)) else panic("a key's holder is enrolled")
  participant.reported_seconds += span.seconds()
  if participant.reported_seconds > max_reported_seconds {
    fail error.conflict("a participant can report 24 hours of one call", code: "over_quota")
  }

  state.participants.put((call, name), participant)
  state.reports.insert((call, name, span.start), report)
  if span.seconds() > analysis.longest_interval(state, call) {
    state.calls.put(call, Call { longest_interval: span.seconds() })
  }

  true
}

spec fn only_adds_own(before: State, after: State, call: Str, name: Str) -> Bool {
  every key: (Text, Text, Int) {
    identical(after.reports.row(key), before.reports.row(key))
      or (before.reports.row(key) is none and key.0 == call and key.1 == name)
  }
    and every key: (Text, Text) {
      if before.participants.row(key) is some(was) {
        after.participants.row(key) is some(now)
          and now.region == was.region
          and now.client_version == was.client_version
      }
    }
}
