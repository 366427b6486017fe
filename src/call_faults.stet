// Support staff read which places were at fault in one call.
import error
import json { Json }
import server/http { Request }
import server/verbs { Verbs }
import ./access { Identity, Support }
import ./fault_rows { Row }
import ./named { NamedPlace }
import ./names { Name }
import ./state { database, State }
import ./summaries { Summary }
import ./summary_rule { is_saved }

pub fn add_routes(edit router: http.Router<Identity>) {
  router.read("GET /calls/:call/faults", show)
}

// An empty name isn't taken for none, or the whole call's verdict would pass for one person's.
data Wanted { participant: Text? }
Wanted is http.Query { null_is_none = false }

data FaultsView is Json {
  pending_minutes: Int,
  degraded_seconds: Int,
  located_seconds: Int,
  tied_seconds: Int,
  unexplained_seconds: Int,
  rows: List<Row>,
  verdict: List<NamedPlace>,
}

fn show(_: Support, request: Request, call: Name, wanted: Wanted) -> FaultsView {
  participant = wanted.participant.map(text => error.found(Name.of(text)))
  database.read(request, state => {
    is_known = match participant {
      some(name) => state.participants.has((call, name))
      none => state.participants.count_under(call) > 0
    }

    if not is_known { fail error.not_found() }
    view_of(summary_of(state, call, participant), state.stale.count_under(call))
  })
}

// Adds up a call's minutes, for one participant or for all. Support's verdict and the engineers'
// both come from this, since they have to agree.
pub fn summary_of(
  state: State,
  call: Str,
  participant: Name? = none,
  from: Int = 0,
  to: Int = Int.max_value(),
) -> Summary {
  claim every place, _ in result.faults { is_saved(place, state, call) }

  var summary = Summary {}
  for row in state.summaries.all().under(call).from((call, from)).before((call, to)) {
    invariant every place: NamedPlace {
      if summary.faults.has(place) { is_saved(place, state, call) }
    }

    if participant is some(name) and row.key().2 != name { continue }
    summary.add(row.value())
  }

  summary
}

fn view_of(summary: Summary, pending_minutes: Int) -> FaultsView {
  degraded_seconds = summary.degraded_seconds()
  FaultsView {
    pending_minutes,
    degraded_seconds,
    located_seconds: summary.located_seconds,
    tied_seconds: summary.tied_seconds,
    unexplained_seconds: summary.unexplained_seconds,
    rows: fault_rows.ranked_in_call(summary.faults),
    verdict: fault_rows.verdict(summary.faults, degraded_seconds),
  }
}
