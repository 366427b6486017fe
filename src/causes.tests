import ./network { Route }

// Participant 9 lost packets from each of these senders, who are on another relay.
fn finding(senders: [Int], explanations: List<List<Link>>) -> Finding {
  losses =
    senders.map(sender => Loss { route: Route { sender, receiver: 9, relays: (0, 1) }, percent: 9 })
  Finding {
    losses,
    outcome: if explanations.is_empty() { :route_unknown } else { :explained },
    explanations,
  }
}

fn cause(findings: [Finding]) -> Cause? { cause_of_second(findings, 9) }

expect cause([]) == none
expect cause([finding([1, 2], [[:downlink(9)]])]) == :downlink
expect cause([finding([1], [[:between(0, 1)]])]) == :relay_link
expect cause([finding([1], [])]) == :unexplained

test "a tie is ambiguous only between different kinds of fault" {
  expect cause([finding([1], [[:uplink(1)], [:downlink(9)]])]) == :ambiguous
  expect cause([finding([1], [[:relay(0)], [:relay(1)]])]) == :relay
}

test "faults of different kinds at once are multiple" {
  expect cause([finding([1], [[:uplink(1)]]), finding([2], [[:uplink(2)]])]) == :uplink
  expect cause([finding([1], [[:uplink(1)]]), finding([2], [[:downlink(9)]])]) == :multiple
  expect cause([finding([1, 2], [[:uplink(1), :relay(0)]])]) == :multiple
}

test "a link that isn't on the participant's route isn't their cause" {
  expect cause([finding([1], [[:uplink(9), :downlink(9)]])]) == :downlink
}

test "a second counts once, however many senders and faults it has" {
  busy: List<Finding> = [finding([1, 2, 3], [[:downlink(9)]]), finding([1], [[:uplink(1)]])]
  seconds: List<List<Finding>> = [busy, [], busy, [finding([1], [[:uplink(1)]])]]
  expect degraded_seconds(seconds, 9) == Map.of_pairs([(Cause.multiple, 2), (Cause.uplink, 1)])
  expect degraded_seconds(seconds, 1).is_empty()
}
