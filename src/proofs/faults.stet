// Ties the search, in which places are numbers, to fault_rule.stet. `known` lists the places by
// their numbers.
part of faults

spec fn losses_of(cases: [Case]) -> [Loss] { cases.map(case => case.loss) }

spec fn is_distinct(known: [Place]) -> Bool {
  every i in 0..known.size {
    every j in 0..known.size {
      if known[i] == known[j] { i == j }
    }
  }
}

spec fn is_case(case: Case, known: [Place], cleared: Cleared) -> Bool {
  case.places.size == case.suspects.size
    and every link: Link {
      case.suspects.has(link) == is_suspect(link, case.loss, cleared)
    }
    and every at, link in case.suspects { known.get(case.places[at]) == link.place() }
}

// 1 << 48 is the most items that a List can hold, so it rules out no real input. It has to be said
// of `known`, which only proofs have, since their lists have no such limit.
spec fn are_cases(cases: [Case], known: [Place], cleared: Cleared) -> Bool {
  known.size <= 1 << 48
    and is_distinct(known)
    and every case in cases { is_case(case, known, cleared) }
}

// Whether `numbers` and `places` name the same known places.
spec fn are_same(numbers: [Int], places: [Place], known: [Place]) -> Bool {
  numbers.size == places.size
    and every number, place in known { numbers.has(number) == places.has(place) }
}

spec fn numbers_for(places: [Place], known: [Place]) -> [Int] {
  opaque

  claim if is_distinct(known) { are_same(result, places, known) }
  claim every number in result { -1 <= number < known.size }

  places.map(place => known.find_where(other => other == place) else -1)
}

spec fn places_for(numbers: [Int], known: [Place]) -> [Place] {
  opaque

  require every number in numbers { 0 <= number < known.size }
  claim if is_distinct(known) { are_same(numbers, result, known) }

  numbers.map(number => known[number])
}

proof fn numbers_are_causes(case: Case, known: [Place], cleared: Cleared) {
  require is_distinct(known), is_case(case, known, cleared)
  claim every number in case.places { 0 <= number < known.size }
  claim every number, place in known {
    case.places.has(number) == could_cause(place, case.loss, cleared)
  }

  claim every place: Place {
    if could_cause(place, case.loss, cleared) { known.has(place) }
  }

  claim case.places.is_empty() != has_suspect(case.loss, cleared)
}

proof fn both_explain(
  numbers: [Int],
  places: [Place],
  cases: [Case],
  known: [Place],
  cleared: Cleared,
) {
  require are_cases(cases, known, cleared), are_same(numbers, places, known)
  require every case in cases { not case.places.is_empty() }
  claim covers.explains(numbers, cases.map(case => case.places))
    == explains(places, losses_of(cases), cleared)
}

// Whether `best` has every smallest set of numbers that explains the cases, and no other.
spec fn are_smallest(best: [List<Int>], cases: [Case], place_count: Int) -> Bool {
  losses = cases.map(case => case.places)
  every found in best {
    covers.explains(found, losses) and every number in found { 0 <= number < place_count }
  }
    and every rival: List<Int> {
      if covers.explains(rival, losses) {
        every found in best { found.size <= rival.size }
          and if any found in best { rival.size <= found.size } {
            any found in best { covers.is_subset(found, rival) }
          }
      }
    }
}

spec fn are_suspects_at(links: [Link], cases: [Case], numbers: [Int]) -> Bool {
  every link: Link {
    links.has(link) == any case in cases { is_at(link, case, case.suspects.size, numbers) }
  }
}

// Whether the link is among the case's first `count` suspects, and is at one of these places.
spec fn is_at(link: Link, case: Case, count: Int, numbers: [Int]) -> Bool {
  any at, suspect in case.suspects {
    at < count and suspect == link and case.places.get(at) is some(number) and numbers.has(number)
  }
}

proof fn suspects_are_shown(
  links: [Link],
  numbers: [Int],
  places: [Place],
  cases: [Case],
  known: [Place],
  cleared: Cleared,
) {
  require are_cases(cases, known, cleared),
    are_same(numbers, places, known),
    are_suspects_at(links, cases, numbers)
  claim shows(links, places, losses_of(cases), cleared)
}

proof fn smallest_is_best(
  found: [Int],
  places: [Place],
  cases: [Case],
  known: [Place],
  cleared: Cleared,
) {
  require are_cases(cases, known, cleared), are_same(found, places, known)
  require every case in cases { not case.places.is_empty() }
  require covers.explains(found, cases.map(case => case.places))
  require every rival: List<Int> {
    if covers.explains(rival, cases.map(case => case.places)) { found.size <= rival.size }
  }

  claim is_best(places, losses_of(cases), cleared)

  both_explain(found, places, cases, known, cleared)
  prove every rival: List<Place> {
    if explains(rival, losses_of(cases), cleared) { places.size <= rival.size }
  } by {
    both_explain(numbers_for(rival, known), rival, cases, known, cleared)
  }
}

// Each place of a best explanation is the only one there that could cause some loss.
proof fn is_needed(place: Place, places: [Place], losses: [Loss], cleared: Cleared) {
  require is_best(places, losses, cleared), places.has(place)
  claim any loss in losses { needs(loss, place, places, cleared) }

  spec others = places.filter(other => other != place)
  prove others.size < places.size
  prove not explains(others, losses, cleared)
}

spec fn needs(loss: Loss, place: Place, places: [Place], cleared: Cleared) -> Bool {
  could_cause(place, loss, cleared) and every other in places {
    if could_cause(other, loss, cleared) { other == place }
  }
}

proof fn subset_of_best_is_same(
  found: [Int],
  places: [Place],
  cases: [Case],
  known: [Place],
  cleared: Cleared,
) {
  require are_cases(cases, known, cleared), is_best(places, losses_of(cases), cleared)
  require covers.explains(found, cases.map(case => case.places))
  require covers.is_subset(found, numbers_for(places, known))
  claim every number, place in known { found.has(number) == places.has(place) }

  prove every number, place in known {
    if places.has(place) { found.has(number) }
  } by {
    is_needed(place, places, losses_of(cases), cleared)
    prove every case in cases {
      if needs(case.loss, place, places, cleared) { found.has(number) }
    } by {
      numbers_are_causes(case, known, cleared)
      prove any other in case.places { found.has(other) }
    }
  }
}

proof fn smallest_are_right(
  finding: Finding,
  best: [List<Int>],
  cases: [Case],
  known: [Place],
  cleared: Cleared,
) {
  require are_cases(cases, known, cleared), are_smallest(best, cases, known.size)
  require not best.is_empty(),
    not cases.is_empty(),
    every case in cases { not case.places.is_empty() }
  require every found in best { found.size <= 4 }
  require finding.outcome == :explained,
    finding.losses == losses_of(cases),
    finding.explanations.size == best.size
  require every at, found in best { are_suspects_at(finding.explanations[at], cases, found) }
  claim is_right(finding, cleared)

  spec losses = losses_of(cases)
  prove every case in cases { has_suspect(case.loss, cleared) } by {
    numbers_are_causes(case, known, cleared)
  }

  prove every at, found in best {
    is_best(places_for(found, known), losses, cleared)
      and shows(finding.explanations[at], places_for(found, known), losses, cleared)
  } by {
    smallest_is_best(found, places_for(found, known), cases, known, cleared)
    suspects_are_shown(
      finding.explanations[at],
      found,
      places_for(found, known),
      cases,
      known,
      cleared,
    )
  }

  prove every places: List<Place> {
    if is_best(places, losses, cleared) {
      any links in finding.explanations { shows(links, places, losses, cleared) }
    }
  } by {
    spec numbers = numbers_for(places, known)
    both_explain(numbers, places, cases, known, cleared)

    prove every at, found in best {
      if covers.is_subset(found, numbers) {
        shows(finding.explanations[at], places, losses, cleared)
      }
    } by {
      subset_of_best_is_same(found, places, cases, known, cleared)
      suspects_are_shown(finding.explanations[at], found, places, cases, known, cleared)
    }
  }
}

spec fn is_numbering(numbers: Map<Place, Int>) -> Bool {
  every at, entry in numbers.entry_list() { entry.value == at }
}

spec fn are_sound(findings: [Finding], cases: [Case], cleared: Cleared) -> Bool {
  every finding in findings {
    is_right(finding, cleared) and every loss in finding.losses { losses_of(cases).has(loss) }
  }
}
