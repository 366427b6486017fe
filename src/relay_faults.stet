// Transport engineers read which relays, and pairs of relays, were at fault across all calls.
import format
import json { Json }
import server/http { Request }
import server/verbs { Verbs }
import ./access { Engineer, Identity }
import ./fault_rows
import ./state { database, State }
import ./summaries { Faults, NamedPlace }
import ./times

const max_worst_calls = 5

pub fn add_routes(edit router: http.Router<Identity>) { router.read("GET /relay-faults", show) }

data Wanted is http.Query { from: Moment?, to: Moment? }

data Row { fault: format.Flat<fault_rows.Row>, calls: Int, worst_calls: List<Text> }
data RelaysView is Json { pending_minutes: Int, rows: List<Row> }

fn show(_: Engineer, request: Request, wanted: Wanted) -> RelaysView {
  (from, to) = times.whole_hours(wanted.from, wanted.to)
  database.read(request, state => {
    RelaysView { pending_minutes: state.stale.size(), rows: rows_of(state, from, to) }
  })
}

// The seconds that one call gave one place.
type Share { certain_seconds: Int = 0, possible_seconds: Int = 0 }

// Ties from two-person calls pile up on busy relays, so the certain seconds decide the order.
fn rows_of(state: State, from: Int, to: Int) -> List<Row> {
  var all: Faults = Map(), shares = Map<NamedPlace, Map<Text, Share>>()
  for row in state.relay_faults.all().from(from).before(to) {
    (_, call) = row.key()
    faults = row.value().faults
    summaries.add_faults(edit all, faults)
    for place, fault in faults {
      edit share = shares.get_or_insert(place, Map()).get_or_insert(call, Share {})
      share.certain_seconds += fault.certain_seconds
      share.possible_seconds += fault.possible_seconds
    }
  }

  fault_rows.ranked(all, fault => (fault.certain_seconds, fault.possible_seconds)).map(row => {
    by_call = shares[row.place]
    Row { fault: format.Flat { value: row }, calls: by_call.size, worst_calls: worst_of(by_call) }
  })
}

fn worst_of(by_call: Map<Text, Share>) -> List<Text> {
  ranked =
    by_call.map((call, share) => (-share.certain_seconds, -share.possible_seconds, copy call))
  ranked.sorted().first_items(max_worst_calls).map(((_, _, call)) => copy call)
}
