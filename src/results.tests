test "a report that arrives during an analysis gets the minute analyzed again" {
  now = Moment.epoch()
  var state = State {}, tx = saved_state.fake_tx("", now)
  (span, minute) = (Span { start: 5, end: 10 }, Minute { call: "c", start: 0 })
  nothing = Analysis { episodes: [], degraded: [], summaries: Map() }
  mark_stale(edit state, "c", span, now)
  enqueue(edit state, edit tx, ("c", 0))
  mark_stale(edit state, "c", span, now)
  expect state.stale.get(("c", 0)) == Stale { revision: 1, due: none }

  save(edit state, edit tx, minute, Analyzed { revision: 0, analysis: nothing })
  expect state.stale.get(("c", 0)) == Stale { revision: 1, due: now + delay }
  save(edit state, edit tx, minute, Analyzed { revision: 1, analysis: nothing })
  expect state.stale.size() == 0
}
