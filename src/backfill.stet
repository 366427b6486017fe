// Calls that another version analyzed get today's results by being analyzed again.
import server/rules
import server/saved_state { Tx }
import ./analysis
import ./reports { max_interval, Span }
import ./results
import ./state { before_first_call, database, State }

const batch_size = 1_000

// Call this before serving, or an old call would show its old results with nothing pending.
pub fn queue_old_minutes() {
  if database.state().analysis_version != analysis.version {
    database.change(rules.no_caller(), (state, tx) => start_over(edit state, edit tx))
  }

  while database.state().backfill_after is not none {
    database.change(rules.no_caller(), (state, tx) => queue_batch(edit state, edit tx, batch_size))
  }
}

fn start_over(edit state: State, edit tx: Tx) {
  state.analysis_version = analysis.version
  state.backfill_after = before_first_call

  // A pending minute may have trouble but no tally yet, though the next one is already analyzed.
  for (call, start) in state.stale.all().keys() { queue_around(edit state, edit tx, call, start) }
}

// A minute had trouble if it has a tally.
fn queue_batch(edit state: State, edit tx: Tx, size: Size) {
  done = copy state.backfill_after else return
  keys = state.tallies.all().after(done).limit(size).keys()
  for (call, start, _, _) in keys { queue_around(edit state, edit tx, call, start) }
  state.backfill_after = keys.last().map(((call, start, _, _)) => (copy call, start))
}

// Today's rules may put a loss in other seconds of its interval, across a minute's edge.
fn queue_around(edit state: State, edit tx: Tx, call: Str, start: Int) {
  for minute in Span { start, end: start + 60 }.widened(max_interval).minutes() {
    results.add_to_backlog(edit state, edit tx, call, minute.start)
  }
}
