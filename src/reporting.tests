import ./reports { Span }
import ./state { Participant }

fn empty_report(start: Int, end: Int) -> Report {
  Report { span: Span { start, end }, sent: [], received: [] }
}

test "a participant can report 24 hours of a call, and can still retry after that" {
  var state = State {}
  state.participants.put(("c", "ann"), Participant { region: "eu", client_version: "1" })
  for start in 0..86_400 by 30 {
    expect add(edit state, "c", "ann", empty_report(start, start + 30))
  }

  expect add(edit state, "c", "ann", empty_report(86_400, 86_401)) fails error.Error {
    status: 409,
    ..,
  }

  expect not add(edit state, "c", "ann", empty_report(0, 30))
}

test "a call remembers its longest interval" {
  var state = State {}
  state.participants.put(("c", "ann"), Participant { region: "eu", client_version: "1" })
  for (start, end) in [(0, 5), (5, 25), (25, 26)] {
    _ = add(edit state, "c", "ann", empty_report(start, end))
  }

  expect analysis.longest_interval(state, "c") == 20
}
