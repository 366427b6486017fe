import ./faults { Loss }
import ./network { Carried, Cleared, Place, Route }

// A finding for each (sender, receiver), all of whom are on one relay.
fn finding(lossy: [(Int, Int)], explanations: List<List<Link>>) -> Finding {
  Finding {
    losses: lossy.map(((sender, receiver)) => {
      Loss { route: Route { sender, receiver, relays: (0, 0) }, percent: 9 }
    }),
    outcome: if explanations.is_empty() { :reports_disagree } else { :explained },
    explanations,
  }
}

fn certain(link: Link) -> Blamed { Blamed { link, is_certain: true } }

fn possible(link: Link) -> Blamed { Blamed { link, is_certain: false } }

test "an unexplained loss blames nothing, and isn't the same as no loss" {
  expect of_second([finding([(0, 1)], [])], 1) == some([])
  expect of_second([finding([(0, 1)], [[:uplink(0)]])], 0) is none
}

test "only the links on the participant's own lossy routes are blamed" {
  tie = finding(
    [(0, 1), (1, 0)],
    [[:uplink(0), :downlink(0)], [:relay(0)], [:uplink(1), :downlink(1)]],
  )

  expect of_second([tie], 1)
    == some([possible(:uplink(0)), possible(:relay(0)), possible(:downlink(1))])
}

test "a tie in one finding doesn't put another's place in doubt" {
  findings = [finding([(0, 1)], [[:uplink(0)]]), finding([(2, 1)], [[:uplink(2)], [:downlink(1)]])]
  expect of_second(findings, 1)
    == some([certain(:uplink(0)), possible(:uplink(2)), possible(:downlink(1))])
}

test "a place that every tied explanation blames is certain" {
  both_ways: List<Link> = [:uplink(0), :downlink(0)]
  tie = finding([(0, 1), (2, 0), (3, 1)], [both_ways + [:uplink(3)], both_ways + [:downlink(1)]])
  expect of_second([tie], 1)
    == some([certain(:uplink(0)), possible(:uplink(3)), possible(:downlink(1))])
  expect of_second([tie], 0) == some([certain(:downlink(0))])
}

type Person = Int where 0 <= it < 4
type Seat = Int where 0 <= it < 2

const all_places: List<Place> =
  List.filled_by(4, who => Place.participant(who)) + [:relay(0), :relay(1), :between(0, 1)]

// Every smallest set of places that explains a whole second, found by trying all of the sets.
fn smallest_sets(cleared: Cleared, losses: [Loss]) -> List<List<Place>> {
  var sets: List<List<Place>> = [[]]
  for place in all_places { sets += sets.map(others => others + [place]) }
  for loss in losses {
    suspects = cleared.suspects(loss.route)
    sets.retain(places => suspects.is_empty() or suspects.any(link => places.has(link.place())))
  }

  fewest = sets.map(places => places.size).min()
  sets.filter(places => places.size == fewest)
}

test "no place is certain if the whole second can be explained as well without it" (
  seats: [Seat; 4],
  heard: [(Person, Person, Bool); 7],
) {
  var lossy = List<Carried>(), clean = List<Carried>()
  for (sender, receiver, is_lossy) in heard {
    if sender == receiver { continue }
    route = Route { sender, receiver, relays: (seats[sender], seats[receiver]) }
    edit list = if is_lossy { lossy } else { clean }
    list.push(Carried { stream: "mic", route })
  }

  cleared = Cleared(lossy, clean)
  losses = lossy.map(one => Loss { route: one.route, percent: 9 })
  (findings, best) = (faults.diagnose(cleared, losses), smallest_sets(cleared, losses))
  for who in 0..4 {
    for blamed in of_second(findings, who) else [] {
      with_it = best.count(places => places.has(blamed.link.place()))
      expect if blamed.is_certain { with_it == best.size } else { with_it > 0 }
    }
  }
}
