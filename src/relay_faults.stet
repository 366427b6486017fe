// Transport engineers read which relays, and pairs of relays, were at fault across all calls.
import format
import json { Json }
import server/http { Request }
import server/verbs { Verbs }
import ./access { Engineer, Identity }
import ./call_faults
import ./fault_rows { Score }
import ./named { NamedPlace }
import ./state { database, State }
import ./summaries { Fault, Faults }
import ./summary_rule { is_saved }
import ./times

const max_worst_calls = 5

pub fn add_routes(edit router: http.Router<Identity>) { router.read("GET /relay-faults", show) }

data Wanted is http.Query { from: Moment?, to: Moment? }

data Row { fault: format.Flat<fault_rows.Row>, calls: Int, worst_calls: List<Text> }

data CallVerdict {
  call: Text,
  degraded_seconds: Int,
  verdict: List<NamedPlace>,
  participants_in_verdict: Int,
}

data RelaysView is Json { pending_minutes: Int, rows: List<Row>, call_verdicts: List<CallVerdict> }

fn show(_: Engineer, request: Request, wanted: Wanted) -> RelaysView {
  (from, to) = times.whole_hours(wanted.from, wanted.to)
  database.read(request, state => {
    rows = rows_of(state, from, to)
    call_verdicts = verdicts_of(state, rows, from, to)
    RelaysView { pending_minutes: state.stale.size(), rows, call_verdicts }
  })
}

// Ties from two-person calls pile up on busy relays, so the certain seconds decide the order, both
// of the rows and of each row's calls.
fn score_of(fault: Fault) -> Score {
  Score { seconds: fault.certain_seconds, tiebreaker: fault.possible_seconds }
}

fn rows_of(state: State, from: Int, to: Int) -> List<Row> {
  var all: Faults = Map(), scores = Map<NamedPlace, Map<Text, Score>>()
  for row in state.relay_faults.all().from(from).before(to) {
    (_, call) = row.key()
    faults = row.value().faults
    summaries.add_faults(edit all, faults)
    for place, fault in faults {
      scores.get_or_insert(place, Map()).get_or_insert(call, Score {}).add(score_of(fault))
    }
  }

  fault_rows.ranked(all, score_of).map(row => {
    by_call = scores[row.place]
    Row { fault: format.Flat { value: row }, calls: by_call.size, worst_calls: worst_of(by_call) }
  })
}

fn worst_of(by_call: Map<Text, Score>) -> List<Text> {
  ranked = by_call.map((call, score) => (score.order(), copy call)).sorted()
  ranked.first_items(max_worst_calls).map(((_, call)) => copy call)
}

fn verdicts_of(state: State, rows: [Row], from: Int, to: Int) -> List<CallVerdict> {
  // Each of the worst calls has one entry, and no other call has any.
  claim every call: Text {
    result.any(entry => entry.call == call) == rows.any(row => row.worst_calls.has(call))
  }

  claim every at in 1..result.size { result[at - 1].call < result[at].call }

  calls = Set.of(rows.flat_map(row => copy row.worst_calls)).keys().sorted()
  calls.map(call => verdict_of(state, call, from, to))
}

// Support's verdict can name participants, which engineers mustn't read, so those are only counted.
fn verdict_of(state: State, call: Str, from: Int, to: Int) -> CallVerdict {
  claim result.call == call

  // It names no participant, and only places that were saved for this call.
  claim every place in result.verdict {
    place is not :participant(_) and is_saved(place, state, call)
  }

  summary = call_faults.summary_of(state, call, from: from, to: to)
  degraded_seconds = summary.degraded_seconds()
  places = fault_rows.verdict(summary.faults, degraded_seconds)
  verdict = places.filter(place => place is not :participant(_))
  CallVerdict {
    call,
    degraded_seconds,
    verdict,
    participants_in_verdict: places.size - verdict.size,
  }
}
