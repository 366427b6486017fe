// Calls that were stored before there were summaries get theirs by being analyzed again.
import server/rules
import server/saved_state { Tx }
import ./reports { max_interval, Span }
import ./results
import ./state { database, State }

const batch_size = 1_000

// Call this before serving, or an old call would seem to have no faults and nothing pending.
pub fn queue_old_minutes() {
  while database.state().backfill_after is not none {
    database.change(rules.no_caller(), (state, tx) => queue_batch(edit state, edit tx, batch_size))
  }
}

// A minute had trouble if it has a tally.
fn queue_batch(edit state: State, edit tx: Tx, size: Size) {
  done = copy state.backfill_after else return
  keys = state.tallies.all().after(done).limit(size).keys()
  for (call, start, _, _) in keys {
    // Today's rules may put a loss in other seconds of its interval, across a minute's edge.
    for minute in Span { start, end: start + 60 }.widened(max_interval).minutes() {
      results.add_to_backlog(edit state, edit tx, call, minute.start)
    }
  }

  state.backfill_after = keys.last().map(((call, start, _, _)) => (copy call, start))
}
