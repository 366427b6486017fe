// Explains the losses of one second.
part proofs/faults, proofs/ties

import graph
import ./covers
import ./fault_rule {
  could_cause, could_cause_any, explains, has_suspect, is_best, is_found, is_right, is_suspect,
  offers, shows, spares,
}
import ./network { Cleared, Link, Place, Route }

// The most places that are tried together, for losses that no single place has to be behind.
const max_places = 4

pub data Loss { route: Route, percent: Int }

pub type Outcome = explained | route_unknown | reports_disagree | too_many_faults

// Losses that belong together. Each explanation accounts for all of them, and is as good as the
// rest.
pub data Finding { losses: List<Loss>, outcome: Outcome, explanations: List<List<Link>> = [] }

// A loss, and the links that could have caused it. `places` has their places' numbers.
data Case { loss: Loss, suspects: List<Link>, places: List<Int> }

// Unrelated faults are separate findings, so a doubt about one doesn't multiply the others.
pub fn diagnose(cleared: Cleared, losses: [Loss]) -> List<Finding> {
  // Every loss is in a finding, and no finding has any other.
  claim every loss in losses { is_found(loss, result) }
  claim every finding in result {
    every loss in finding.losses { losses.has(loss) }
  }

  // Each finding shows all of the smallest explanations of its losses, or says why it has none.
  claim every finding in result { is_right(finding, cleared) }

  // And every smallest explanation of the whole second can be put together from those.
  claim every places: List<Place> {
    every place in places {
      if is_best(places, losses, cleared) {
        any finding in result { offers(finding, place, places, cleared) }
      }
    }
  } by {
    splitting_hides_nothing(place, places, result, losses, cleared)
  }

  // A link that was cleared is never blamed.
  claim every finding in result { spares(finding, cleared) }

  var numbers = Map<Place, Int>()
  cases = cases_of(cleared, losses, edit numbers)

  // The places, by number. The helpers take this and `cleared` only for their claims.
  spec known = numbers.keys()
  var findings = without_suspects(cases, proof_only(known), proof_only(cleared))

  // A place that's the only suspect for some loss is in every explanation.
  certain = Set.of(cases.filter(case => case.places.size == 1).map(case => case.places[0]))
  for place in certain {
    invariant are_sound(findings, cases, cleared) and are_apart(findings, losses, cleared)
    invariant every case in cases {
      if case.places.is_empty()
          or any done in case.places { certain.has(done) and not _rest.has(done) } {
        is_found(case.loss, findings)
      }
    }

    findings.push(blame(place, cases, proof_only(known), proof_only(cleared)))
  }

  open = cases.filter(case => {
    not case.places.is_empty() and not case.places.any(place => certain.has(place))
  })

  groups = related(open, numbers.size)
  for at, group in groups {
    invariant are_sound(findings, cases, cleared) and are_apart(findings, losses, cleared)
    invariant every case in cases {
      if not open.has(case) or any done in groups[..at] { done.has(case) } {
        is_found(case.loss, findings)
      }
    }

    proof group_is_closed(group, certain, cases, known, cleared)
    findings.push(search(group, proof_only(known), proof_only(cleared)))
  }

  findings
}

// Numbers each place as it's first met.
fn cases_of(cleared: Cleared, losses: [Loss], edit numbers: Map<Place, Int>) -> List<Case> {
  proved require numbers.is_empty()
  claim losses_of(result) == losses and are_cases(result, numbers.keys(), cleared)

  var cases = List<Case>()
  for loss in losses {
    suspects = cleared.suspects(loss.route)
    places = number_places(suspects, edit numbers)
    cases.push(Case { loss, suspects, places })
  }

  cases
}

fn number_places(links: [Link], edit numbers: Map<Place, Int>) -> List<Int> {
  proved require is_numbering(numbers)
  claim is_numbering(numbers) and (old numbers).keys().is_prefix_of(numbers.keys())
  claim result.size == links.size
    and every at, link in links { numbers.keys().get(result[at]) == link.place() }

  var places = List<Int>()
  for done, link in links {
    invariant is_numbering(numbers) and (old numbers).keys().is_prefix_of(numbers.keys())
    invariant places.size == done
      and every at in 0..done { numbers.keys().get(places[at]) == links[at].place() }

    next = numbers.size
    places.push(numbers.get_or_insert(link.place(), next))
  }

  places
}

// The findings for the losses that nothing can be blamed for.
fn without_suspects(
  cases: [Case],
  known: ProofOnly<List<Place>>,
  cleared: ProofOnly<Cleared>,
) -> List<Finding> {
  proved require are_cases(cases, known, cleared)
  claim are_sound(result, cases, cleared)
    and every finding in result { finding.outcome != :explained }
  claim every case in cases {
    if case.places.is_empty() { is_found(case.loss, result) }
  }

  prove every case in cases { case.places.is_empty() != has_suspect(case.loss, cleared) } by {
    numbers_are_causes(case, known, cleared)
  }

  var findings = List<Finding>()
  unrouted = cases.filter(case => not case.loss.route.is_known())
  if not unrouted.is_empty() { findings.push(unexplained(unrouted, :route_unknown)) }
  impossible = cases.filter(case => case.loss.route.is_known() and case.places.is_empty())
  if not impossible.is_empty() { findings.push(unexplained(impossible, :reports_disagree)) }
  findings
}

// The finding for every loss that `place` could have caused, given that it has to have caused one.
fn blame(
  place: Int,
  cases: [Case],
  known: ProofOnly<List<Place>>,
  cleared: ProofOnly<Cleared>,
) -> Finding {
  proved require are_cases(cases, known, cleared) and any case in cases { case.places == [place] }
  claim is_right(result, cleared) and has_certain_cause(result.losses, losses_of(cases), cleared)
  claim result.losses == losses_of(cases.filter(case => case.places.has(place)))

  proof only_suspect_is_certain(place, cases, known, cleared)
  theirs = cases.filter(case => case.places.has(place))
  prove any case in theirs { case.places == [place] }
  prove every rival: List<Int> {
    if covers.explains(rival, theirs.map(case => case.places)) { rival.has(place) }
  }

  explained(theirs, [[place]], known, cleared)
}

fn search(cases: [Case], known: ProofOnly<List<Place>>, cleared: ProofOnly<Cleared>) -> Finding {
  proved require are_cases(cases, known, cleared) and not cases.is_empty()
  proved require every case in cases { not case.places.is_empty() }
  claim is_right(result, cleared) and result.losses == losses_of(cases)

  suspected = cases.map(case => case.places)
  best = covers.smallest(suspected, max_places)

  prove every places: List<Place> {
    if explains(places, losses_of(cases), cleared) and places.size <= 4 { not best.is_empty() }
  } by {
    both_explain(numbers_for(places, known), places, cases, known, cleared)
  }

  if best.is_empty() {
    unexplained(cases, :too_many_faults)
  } else {
    explained(cases, best, known, cleared)
  }
}

fn unexplained(cases: [Case], outcome: Outcome) -> Finding {
  Finding { losses: cases.map(case => case.loss), outcome }
}

fn explained(
  cases: [Case],
  best: [List<Int>],
  known: ProofOnly<List<Place>>,
  cleared: ProofOnly<Cleared>,
) -> Finding {
  proved require are_cases(cases, known, cleared) and are_smallest(best, cases, known.size)
  proved require not cases.is_empty() and every case in cases { not case.places.is_empty() }
  proved require not best.is_empty() and every found in best { found.size <= 4 }
  claim is_right(result, cleared) and result.losses == losses_of(cases)

  explanations = best.map(places => suspects_at(cases, places))
  finding = Finding { losses: cases.map(case => case.loss), outcome: :explained, explanations }
  proof smallest_are_right(finding, best, cases, known, cleared)
  finding
}

fn suspects_at(cases: [Case], places: [Int]) -> List<Link> {
  claim are_suspects_at(result, cases, places)

  var links = List<Link>()
  for case in cases {
    spec before = links
    for at, link in case.suspects {
      invariant every one: Link {
        links.has(one) == (before.has(one) or is_at(one, case, at, places))
      }

      if places.has(case.places[at]) { links.push_unique(link) }
    }
  }

  links
}

// Splits the cases into as many groups as it can, so that no two groups share a place.
fn related(cases: [Case], place_count: Size) -> List<List<Case>> {
  proved require every case in cases {
    not case.places.is_empty() and every place in case.places { 0 <= place < place_count }
  }

  claim every group in result {
    not group.is_empty() and every case in group { cases.has(case) }
  }

  claim every case in cases {
    any group in result { group.has(case) }
  }

  claim every group in result {
    every case in cases {
      if any member in group { share_a_place(case, member) } { group.has(case) }
    }
  }

  var groups = graph.UnionFind()
  for done, case in cases {
    invariant every earlier in cases[..done] { are_joined(earlier.places, groups) }

    for at, place in case.places {
      invariant every earlier in cases[..done] { are_joined(earlier.places, groups) }
      invariant are_joined(case.places[..at], groups)

      _ = groups.union(case.places[0], place)
    }
  }

  group_of = groups.labels(place_count)
  cases.group_by(case => group_of[case.places[0]]).values()
}
