import ./state { Stale, Tally }

test "each troubled minute and its neighbors are queued, wherever the batches end" {
  var state = State {}, tx = saved_state.fake_tx("", Moment.epoch())
  for (call, minute, name) in [
    ("a", 60, "ann"),
    ("a", 60, "bo"),
    ("a", 120, "bo"),
    ("b", 0, "cy"),
  ] {
    tally = Tally { group: (0, "uplink", "eu", "1"), seconds: 5 }
    state.tallies.put((call, minute, name, "uplink"), tally)
  }

  // This minute will get its job in the usual way, and mustn't get two.
  waiting = Stale { revision: 3, due: tx.now }
  state.stale.put(("a", 120), waiting)

  size = each(1..6)
  while state.backfill_after is not none { queue_batch(edit state, edit tx, size) }
  expect state.stale.all().keys()
    == [("a", 0), ("a", 60), ("a", 120), ("a", 180), ("b", 0), ("b", 60)]
  expect state.stale.get(("a", 120)) == waiting
}

test "a minute that was left pending has its neighbors queued, though it has no tally" {
  var state = State {}, tx = saved_state.fake_tx("", Moment.epoch())
  state.stale.put(("a", 120), Stale { revision: 0, due: none })
  start_over(edit state, edit tx)
  expect state.stale.all().keys() == [("a", 60), ("a", 120), ("a", 180)]
}
