import ./faults { Loss }
import ./named { OfParticipant, OfRelay }
import ./network { Link, Route }

// A participant may have a relay's name.
const names = Names { participants: ["fra", "bo"], relays: ["nyc", "fra"] }
const sender = NamedPlace.participant(OfParticipant { participant: "fra" })
const relay = NamedPlace.relay(OfRelay { relay: "fra" })

// Bo lost the other's packets, on their way from nyc to fra.
fn finding(explanations: List<List<Link>>) -> Finding {
  Finding {
    losses: [Loss { route: Route { sender: 0, receiver: 1, relays: (0, 1) }, percent: 9 }],
    outcome: if explanations.is_empty() { :reports_disagree } else { :explained },
    explanations,
  }
}

test "each degraded second is located, tied or unexplained" {
  (sure, tie, unknown) = (finding([[:uplink(0)]]), finding([[:relay(0)], [:relay(1)]]), finding([]))
  found: List<List<Finding>> = [[unknown], [sure, tie], [], [tie, unknown], [sure]]
  summary = of_receiver(found, 100, 1, names)
  expect (summary.located_seconds, summary.tied_seconds, summary.unexplained_seconds) == (2, 1, 1)
  expect summary.faults[sender] == Fault {
    certain_seconds: 2,
    possible_seconds: 0,
    span: Span { start: 101, end: 105 },
    links: Set.of([names.link(:uplink(0))]),
  }

  expect summary.faults[relay].possible_seconds == 2 and summary.faults.size == 3
  expect of_receiver(found, 100, 0, names) == Summary {}
}

test "a place that two findings blame gets the second once, as certain if either is" {
  (sure, tie) = (finding([[:uplink(0)]]), finding([[:uplink(0)], [:relay(1)]]))
  fault = of_receiver([[sure, tie], [tie, sure], [tie, tie]], 0, 1, names).faults[sender]
  expect (fault.certain_seconds, fault.possible_seconds) == (2, 1)
}
