// Transport engineers read degraded minutes across all calls.
import json { Json }
import server/http { Request }
import server/verbs { Verbs }
import ./access { Engineer, Identity }
import ./state { database, State }
import ./times

pub fn add_routes(edit router: http.Router<Identity>) { router.read("GET /degraded-minutes", show) }

type Dimension = cause | region | client_version
data Wanted is http.Query { from: Moment?, to: Moment?, by: List<Dimension> = [] }

type Minutes = Decimal(2)

data Row {
  cause: Text?,
  region: Text?,
  client_version: Text?,
  degraded_seconds: Int,
  degraded_minutes: Minutes,
}

data TotalsView is Json {
  pending_minutes: Int,
  degraded_seconds: Int,
  degraded_minutes: Minutes,
  rows: List<Row>,
}

fn show(_: Engineer, request: Request, wanted: Wanted) -> TotalsView {
  (from, to) = times.whole_hours(wanted.from, wanted.to)
  by: List<Dimension> = if wanted.by.is_empty() { Dimension.all } else { wanted.by }
  database.read(request, state => {
    rows = rows_of(state, from, to, by)
    seconds = rows.sum(row => row.degraded_seconds)
    TotalsView {
      pending_minutes: state.stale.size(),
      degraded_seconds: seconds,
      degraded_minutes: minutes_of(seconds),
      rows,
    }
  })
}

// The worst come first.
fn rows_of(state: State, from: Int, to: Int, by: [Dimension]) -> List<Row> {
  var sums = Map<(Text, Text, Text), Int>()
  for row in state.totals.all().from(from).before(to) {
    (_, cause, region, version) = row.key()
    group = (
      if by.has(:cause) { cause[..] } else { "" },
      if by.has(:region) { region[..] } else { "" },
      if by.has(:client_version) { version[..] } else { "" },
    )

    sums.get_or_insert(group, 0) += row.value()
  }

  sums.entry_list().sorted_by(sum => (-sum.value, copy sum.key)).map(sum => Row {
    cause: if by.has(:cause) { sum.key.0 } else { none },
    region: if by.has(:region) { sum.key.1 } else { none },
    client_version: if by.has(:client_version) { sum.key.2 } else { none },
    degraded_seconds: sum.value,
    degraded_minutes: minutes_of(sum.value),
  })
}

fn minutes_of(seconds: Int) -> Minutes { Minutes.units((seconds * 100 + 30) / 60) }

expect [0, 1, 20, 40, 90].map(seconds => minutes_of(seconds).text())
  == ["0.00", "0.02", "0.33", "0.67", "1.50"]
