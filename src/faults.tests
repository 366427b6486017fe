import ./network { Carried, Route }

// Participant p is on `relays[p]`, or on no known relay if that's negative.
fn route(relays: [Int], sender: Int, receiver: Int) -> Route {
  known = relays.map(relay => if relay >= 0 { some(relay) } else { none })
  Route { sender, receiver, relays: (known[sender], known[receiver]) }
}

// Everyone sends to everyone else.
fn routes(relays: [Int]) -> List<Route> {
  var all = List<Route>()
  for sender in 0..relays.size {
    for receiver in 0..relays.size {
      if sender != receiver { all.push(route(relays, sender, receiver)) }
    }
  }

  all
}

// Each route has one stream, with the same name.
fn mics(all: [Route]) -> List<Carried> { all.map(one => Carried { stream: "mic", route: one }) }

fn findings_for(all: [Route], is_lossy: fn(Route) -> Bool) -> List<Finding> {
  (lossy, clean) = (all.filter(one => is_lossy(one)), all.filter(one => not is_lossy(one)))
  cleared = Cleared(mics(lossy), mics(clean))
  diagnose(cleared, lossy.map(one => Loss { route: one, percent: 20 }))
}

// Each finding's explanations, when these links drop packets.
fn blamed(relays: [Int], broken: [Link]) -> List<List<List<Link>>> {
  findings_for(routes(relays), one => one.links().any(link => broken.has(link)))
    .map(finding => finding.explanations)
}

test "one broken link is found" {
  link = each(Link.uplink(1), Link.downlink(2), Link.relay(1), Link.between(0, 1))
  expect blamed([0, 0, 1, 1], [link]) == [[[link]]]
}

test "with two people, the sender's uplink and the receiver's downlink both fit" {
  expect blamed([0, 0], [:uplink(0)]) == [[[:uplink(0)], [:downlink(1)]]]
}

test "with two people and loss both ways, the relay isn't the only one to be blamed" {
  expect blamed([0, 0], [:uplink(0), :downlink(0)])
    == [[[:uplink(0), :downlink(0)], [:relay(0)], [:downlink(1), :uplink(1)]]]
}

test "when everyone suffers, it's the relay" {
  expect blamed([0, 0, 0], [:relay(0)]) == [[[:relay(0)]]]
}

test "many faults at once are each a finding" {
  broken = [Link.uplink(0)] + List.filled_by(6, i => Link.downlink(i + 1))
  found = blamed(List.filled(9, 0), broken)
  expect found.size == 7 and broken.all(link => found.has([[link]]))
}

test "unrelated ties are kept apart, and don't count toward each other's limit" {
  pairs = List.filled_by(7, i => Route { sender: 2 * i, receiver: 2 * i + 1, relays: (0, 0) })
  found = findings_for(pairs, one => one.sender < 12)
  expect found.size == 6
  for i, finding in found {
    expect finding.explanations == [[:uplink(2 * i)], [:downlink(2 * i + 1)]]
  }
}

test "a loss whose every link is clean elsewhere blames nobody" {
  found = findings_for(routes([0, 0, 0]), one => one.sender == 0 and one.receiver == 1)
  expect found.map(finding => (finding.outcome, finding.explanations.size))
    == [(:reports_disagree, 0)]
}

test "a loss with an unknown relay blames nobody" {
  found = findings_for(routes([0, 0, -1]), one => one.receiver == 2)
  expect found.map(finding => (finding.outcome, finding.explanations.size)) == [(:route_unknown, 0)]
}

test "the search gives up past four places" {
  // In a ring of n, each loss has two suspects, so it takes n / 2 places.
  for (n, outcome, count) in [(8, Outcome.explained, 2), (10, Outcome.too_many_faults, 0)] {
    ring = List.filled_by(n, i => Route { sender: i, receiver: (i + 1) % n, relays: (0, 0) })
    found = findings_for(
      ring + [Route { sender: 20, receiver: 21, relays: (0, 0) }],
      one => one.sender < n,
    )
    expect found.map(finding => (finding.outcome, finding.explanations.size)) == [(outcome, count)]
  }
}

type Person = Int where 0 <= it < 4
type RelayNumber = Int where 0 <= it < 2

const all_places: List<Place> = [
  :participant(0),
  :participant(1),
  :participant(2),
  :participant(3),
  :relay(0),
  :relay(1),
  :between(0, 1),
]

// A set of places is written as one bit for each of `all_places`.
fn bit_of(link: Link) -> Int {
  1 << (all_places.find(link.place()) else panic("it's listed"))
}

test "the findings add up to exactly the smallest explanations of the whole second" (
  relays: [RelayNumber; 4],
  flows: List<(Person, Person, Bool)>,
) {
  on = relays.map(relay => Int(relay))
  heard = flows.filter(((from, to, _)) => from != to)
  clean = heard.filter(flow => not flow.2).map(flow => route(on, flow.0, flow.1))
  lossy = heard.filter(flow => flow.2).map(flow => route(on, flow.0, flow.1))
  cleared = Cleared(mics(lossy), mics(clean))
  findings = diagnose(cleared, lossy.map(one => Loss { route: one, percent: 20 }))
  expect lossy.all(one => findings.any(finding => finding.losses.any(loss => loss.route == one)))

  // Try every set of places, on the losses that have a suspect.
  suspects = lossy
    .map(one => one.links().filter(link => not clean.any(other => other.links().has(link))))
    .filter(links => not links.is_empty())
  fitting = List
    .filled_by(128, bits => Int(bits))
    .filter(bits => suspects.all(links => links.any(link => (bit_of(link) & bits) != 0)))
  best = fitting.filter(bits => fitting.all(other => bits.count_ones() <= other.count_ones()))

  // Take one explanation from each finding, in every way.
  var combined: List<Int> = [0]
  for finding in findings.filter(finding => finding.outcome == :explained) {
    combined = combined.flat_map(so_far => finding.explanations.map(links => {
      var bits = so_far
      for link in links { bits |= bit_of(link) }
      bits
    }))
  }

  expect combined.sorted() == best
}
