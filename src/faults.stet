// Explains the losses of one second.
import graph
import ./covers
import ./network { Cleared, Link, Place, Route }

// The most places that are tried together, for losses that no single place has to be behind.
const max_places = 4

pub data Loss { route: Route, percent: Int }

pub type Outcome = explained | route_unknown | reports_disagree | too_many_faults

// Losses that belong together. Each explanation accounts for all of them, and is as good as the
// rest.
pub data Finding { losses: List<Loss>, outcome: Outcome, explanations: List<List<Link>> = [] }

// A loss, and the links that could have caused it. `places` has their places' numbers.
data Case { loss: Loss, suspects: List<Link>, places: List<Int> }

// Unrelated faults are separate findings, so a doubt about one doesn't multiply the others.
pub fn diagnose(cleared: Cleared, losses: [Loss]) -> List<Finding> {
  // A link that was cleared is never blamed.
  claim every finding in result { spares(finding, cleared) }

  var numbers = Map<Place, Int>()
  cases = losses.map(loss => {
    suspects = cleared.suspects(loss.route)
    places = suspects.map(link => {
      next = numbers.size
      numbers.get_or_insert(link.place(), next)
    })

    Case { loss, suspects, places }
  })

  prove only_suspects(cases, cleared)
  var findings = List<Finding>()
  unrouted = cases.filter(case => case.loss.route.relays is none)
  if not unrouted.is_empty() { findings.push(unexplained(unrouted, :route_unknown)) }
  impossible = cases.filter(case => case.loss.route.relays is not none and case.places.is_empty())
  if not impossible.is_empty() { findings.push(unexplained(impossible, :reports_disagree)) }

  // A place that's the only suspect for some loss is in every explanation.
  certain = Set.of(cases.filter(case => case.places.size == 1).map(case => case.places[0]))
  for place in certain {
    findings.push(explained(cases.filter(case => case.places.has(place)), [[place]]))
  }

  open = cases.filter(case => {
    not case.places.is_empty() and not case.places.any(place => certain.has(place))
  })

  for group in related(open, numbers.size) {
    invariant every finding in findings { spares(finding, cleared) }

    prove only_suspects(group, cleared)
    findings.push(search(group))
  }

  findings
}

fn search(cases: [Case]) -> Finding {
  claim blames_only_suspects(result, cases)

  best = covers.smallest(cases.map(case => case.places), max_places)
  if best.is_empty() { unexplained(cases, :too_many_faults) } else { explained(cases, best) }
}

fn unexplained(cases: [Case], outcome: Outcome) -> Finding {
  Finding { losses: cases.map(case => case.loss), outcome }
}

fn explained(cases: [Case], best: [List<Int>]) -> Finding {
  claim blames_only_suspects(result, cases)

  explanations = best.map(places => suspects_at(cases, places))
  Finding { losses: cases.map(case => case.loss), outcome: :explained, explanations }
}

fn suspects_at(cases: [Case], places: [Int]) -> List<Link> {
  claim every link in result {
    any case in cases { case.suspects.has(link) }
  }

  var links = List<Link>()
  for case in cases {
    for at, link in case.suspects {
      if places.has(case.places[at]) { links.push_unique(link) }
    }
  }

  links
}

// Splits the cases into as many groups as it can, so that no two groups share a place.
fn related(cases: [Case], place_count: Size) -> List<List<Case>> {
  claim every group in result {
    every case in group { cases.has(case) }
  }

  var groups = graph.UnionFind()
  for case in cases {
    for place in case.places { _ = groups.union(case.places[0], place) }
  }

  group_of = groups.labels(place_count)
  cases.group_by(case => group_of[case.places[0]]).values()
}

spec fn spares(finding: Finding, cleared: Cleared) -> Bool {
  every links in finding.explanations {
    every link in links { not cleared.links.has(link) }
  }
}

spec fn only_suspects(cases: [Case], cleared: Cleared) -> Bool {
  every case in cases {
    every link in case.suspects { not cleared.links.has(link) }
  }
}

spec fn blames_only_suspects(finding: Finding, cases: [Case]) -> Bool {
  every links in finding.explanations {
    every link in links {
      any case in cases { case.suspects.has(link) }
    }
  }
}
