import ./faults { Loss }
import ./network { Carried, Cleared, Route }

// Participant 9 lost packets from each of these senders, who are on another relay.
fn finding(senders: [Int], explanations: List<List<Link>>) -> Finding {
  losses =
    senders.map(sender => Loss { route: Route { sender, receiver: 9, relays: (0, 1) }, percent: 9 })
  Finding {
    losses,
    outcome: if explanations.is_empty() { :route_unknown } else { :explained },
    explanations,
  }
}

fn cause(findings: [Finding]) -> Cause? { cause_of_second(findings, 9) }

expect cause([]) == none
expect cause([finding([1, 2], [[:downlink(9)]])]) == :downlink
expect cause([finding([1], [[:between(0, 1)]])]) == :relay_link
expect cause([finding([1], [])]) == :unexplained

test "a tie is ambiguous only between different kinds of fault" {
  expect cause([finding([1], [[:uplink(1)], [:downlink(9)]])]) == :ambiguous
  expect cause([finding([1], [[:relay(0)], [:relay(1)]])]) == :relay
}

test "faults of different kinds at once are multiple" {
  expect cause([finding([1], [[:uplink(1)]]), finding([2], [[:uplink(2)]])]) == :uplink
  expect cause([finding([1], [[:uplink(1)]]), finding([2], [[:downlink(9)]])]) == :multiple
  expect cause([finding([1, 2], [[:uplink(1), :relay(0)]])]) == :multiple
}

test "a link that isn't on the participant's route isn't their cause" {
  expect cause([finding([1], [[:uplink(9), :downlink(9)]])]) == :downlink
}

test "a second counts once, however many senders and faults it has" {
  busy: List<Finding> = [finding([1, 2, 3], [[:downlink(9)]]), finding([1], [[:uplink(1)]])]
  seconds: List<List<Finding>> = [busy, [], busy, [finding([1], [[:uplink(1)]])]]
  expect degraded_seconds(seconds, 9) == Map.of_pairs([(Cause.multiple, 2), (Cause.uplink, 1)])
  expect degraded_seconds(seconds, 1).is_empty()
}

type Person = Int where 0 <= it < 4

// Each of the four is on relay 0 or 1, or on no known relay.
type Seat = Int where -1 <= it < 2

// One second's findings, when each (sender, receiver) is heard and these links drop packets. A
// participant on no known relay is really on relay 0.
fn diagnosed(seats: [Seat], heard: [(Person, Person)], broken: [Link]) -> List<Finding> {
  known = seats.map(seat => if seat >= 0 { some(Int(seat)) } else { none })
  var lossy = List<Carried>(), clean = List<Carried>()
  for (sender, receiver) in heard {
    if sender == receiver { continue }
    real = Route { sender, receiver, relays: (max(seats[sender], 0), max(seats[receiver], 0)) }
    route = Route { ..real, relays: (known[sender], known[receiver]) }
    if real.links().any(link => broken.has(link)) {
      lossy.push(Carried { stream: "mic", route })
    } else {
      clean.push(Carried { stream: "mic", route })
    }
  }

  faults.diagnose(Cleared(lossy, clean), lossy.map(one => Loss { route: one.route, percent: 9 }))
}

const all_links: List<Link> = List.filled_by(4, who => Link.uplink(who))
  + List.filled_by(4, who => Link.downlink(who))
  + [:relay(0), :relay(1), :between(0, 1), :between(1, 0)]

test "one broken link is given its own kind, unless that's in doubt" (
  seats: [Seat; 4],
  heard: [(Person, Person); 8],
) {
  for link in all_links {
    findings = diagnosed(seats, heard, [link])
    for who in 0..4 {
      given = cause_of_second(findings, who) else continue
      expect given == kind_of(link) or given == :ambiguous or given == :unexplained
    }
  }
}

// The explained findings that name `receiver`, as one that has every way to explain them together.
fn joined(findings: [Finding], receiver: Int) -> Finding {
  var all = Finding { losses: [], outcome: :explained, explanations: [[]] }
  for one in findings.filter(one => one.outcome == :explained) {
    if not one.losses.any(loss => loss.route.receiver == receiver) { continue }
    all.losses.append(copy one.losses)
    all.explanations =
      all.explanations.flat_map(so_far => one.explanations.map(links => so_far + links))
  }

  all
}

test "a cause doesn't depend on how the explanations are split into findings" (
  seats: [Seat; 4],
  heard: [(Person, Person); 6],
) {
  for at, first in all_links {
    for second in all_links[..at] {
      findings = diagnosed(seats, heard, [first, second])
      for who in 0..4 {
        together = cause_of_second([joined(findings, who)], who) else continue
        expect cause_of_second(findings, who) == together
      }
    }
  }
}

test "a tie over someone else's loss doesn't put a certain downlink in doubt" {
  findings = diagnosed([0, 0, 0, 0], [(0, 1), (0, 2), (2, 0), (2, 1)], [:uplink(0), :downlink(1)])
  expect cause_of_second(findings, 1) == :downlink and cause_of_second(findings, 2) == :ambiguous
}
