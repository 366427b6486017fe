import ./network { Link }
import ./sample_flows { flow, on_one_relay, period }

fn seconds_with_findings(found: [List<Finding>]) -> List<Int> {
  List.filled_by(found.size, at => Int(at)).filter(at => not found[at].is_empty())
}

test "a receiver isn't blamed because their interval began before the sender's trouble did" {
  // Only 0 sends, and its uplink is bad from second 5.
  all = [flow(0, 1, 2, 8, true), flow(0, 2, 0, 5, false), flow(0, 2, 5, 8, true)]
  found = findings(all, on_one_relay(3), period)
  expect seconds_with_findings(found) == [5, 6, 7]
  expect found[5].map(finding => finding.explanations) == [[[:uplink(0)], [:relay(0)]]]
}

test "a loss isn't shortened just because another receiver stopped reporting" {
  all = [flow(0, 1, 0, 4, true), flow(0, 2, 0, 2, true)]
  expect seconds_with_findings(findings(all, on_one_relay(3), period)) == [0, 1, 2, 3]
}

test "a loss that's too large for its likeliest suspect's seconds takes the next one's too" {
  // 0's uplink is a suspect in second 4, and the link between the relays from second 3 to 6.
  var whereabouts = Whereabouts()
  for participant, relay in [0, 1, 0, 0, 1] { whereabouts.add(participant, relay, period) }
  others = [
    flow(0, 2, 0, 4, false),
    flow(0, 2, 4, 5, true),
    flow(0, 2, 5, 10, false),
    flow(3, 2, 0, 10, false),
    flow(3, 4, 0, 3, false),
    flow(3, 4, 6, 10, false),
    flow(4, 1, 0, 10, false),
  ]

  (lost, first, count) = each((100, 4, 1), (101, 3, 3), (300, 3, 3), (301, 0, 10))
  var lossy = flow(0, 1, 0, 10, true)
  lossy.streams[0].rating = :lossy(20, lost)
  found = findings(others + [lossy], whereabouts, period)
  expect seconds_with_findings(found) == List.filled_by(count, at => first + at)
}

test "a loss that nothing explains still counts for its whole interval" {
  all = [flow(0, 1, 1, 3, true), flow(0, 2, 0, 9, false), flow(2, 1, 0, 9, false)]
  found = findings(all, on_one_relay(3), period)
  expect seconds_with_findings(found) == [1, 2]
  expect found[1][0].outcome == :reports_disagree
}

test "someone who is on two relays, or none, has no known route" {
  var whereabouts = Whereabouts()
  whereabouts.add(0, 0, period)
  for (relay, start, end) in [(0, 0, 2), (1, 1, 3), (0, 0, 2)] {
    whereabouts.add(1, relay, Span { start, end })
  }

  found = findings([flow(0, 1, 0, 4, true)], whereabouts, Span { start: 0, end: 4 })
  expect found.map(second => second[0].outcome)
    == [:explained, :route_unknown, :explained, :route_unknown]
  expect found[2][0].explanations.has([Link.between(0, 1)])
}
