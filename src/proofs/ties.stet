// Why splitting a second's losses into findings hides no explanation of the whole second.
part of faults

spec fn are_apart(findings: [Finding], losses: [Loss], cleared: Cleared) -> Bool {
  every finding in findings {
    finding.outcome != :explained
      or has_certain_cause(finding.losses, losses, cleared)
      or is_closed(finding.losses, losses, cleared)
  }
}

// Whether the place is the only one that could have caused some loss.
spec fn is_certain(place: Place, losses: [Loss], cleared: Cleared) -> Bool {
  any loss in losses {
    could_cause(place, loss, cleared) and every other: Place {
      if could_cause(other, loss, cleared) { other == place }
    }
  }
}

spec fn has_certain_cause(group: [Loss], losses: [Loss], cleared: Cleared) -> Bool {
  opaque
  any place: Place {
    is_certain(place, losses, cleared) and every loss in group { could_cause(place, loss, cleared) }
  }
}

// Whether each loss that shares a suspect with the group is in it, or has a certain cause
// elsewhere.
spec fn is_closed(group: [Loss], losses: [Loss], cleared: Cleared) -> Bool {
  opaque
  every loss in losses {
    every place: Place {
      if could_cause(place, loss, cleared) and could_cause_any(place, group, cleared) {
        group.has(loss) or has_other_cause(loss, group, losses, cleared)
      }
    }
  }
}

spec fn has_other_cause(loss: Loss, group: [Loss], losses: [Loss], cleared: Cleared) -> Bool {
  any place: Place {
    is_certain(place, losses, cleared)
      and could_cause(place, loss, cleared)
      and not could_cause_any(place, group, cleared)
  }
}

proof fn only_suspect_is_certain(number: Int, cases: [Case], known: [Place], cleared: Cleared) {
  require are_cases(cases, known, cleared), any case in cases { case.places == [number] }
  claim 0 <= number < known.size and is_certain(known[number], losses_of(cases), cleared)
  claim every case in cases {
    case.places.has(number) == could_cause(known[number], case.loss, cleared)
  }
}

spec fn share_a_place(a: Case, b: Case) -> Bool {
  any place in a.places { b.places.has(place) }
}

proof fn group_is_closed(
  group: [Case],
  certain: Set<Int>,
  cases: [Case],
  known: [Place],
  cleared: Cleared,
) {
  require are_cases(cases, known, cleared)
  require every number in certain {
    any case in cases { case.places == [number] }
  }

  require every member in group {
    cases.has(member) and every number in member.places { not certain.has(number) }
  }

  require every case in cases {
    every member in group {
      if share_a_place(case, member) {
        group.has(case) or any number in case.places { certain.has(number) }
      }
    }
  }

  claim is_closed(losses_of(group), losses_of(cases), cleared)

  prove every case in cases {
    every number in case.places {
      if certain.has(number) {
        has_other_cause(case.loss, losses_of(group), losses_of(cases), cleared)
      }
    }
  } by {
    only_suspect_is_certain(number, cases, known, cleared)
    prove not could_cause_any(known[number], losses_of(group), cleared)
  }

  prove every case in cases {
    every member in group {
      every place: Place {
        if could_cause(place, case.loss, cleared) and could_cause(place, member.loss, cleared) {
          share_a_place(case, member)
        }
      }
    }
  }
}

// If a closed group had a smaller explanation than its share of `places`, swapping that in would
// make a smaller explanation of all the losses.
proof fn share_is_best(
  share: [Place],
  places: [Place],
  group: [Loss],
  losses: [Loss],
  cleared: Cleared,
) {
  require is_best(places, losses, cleared)
  require is_closed(group, losses, cleared), every loss in group { losses.has(loss) }
  require share == places.filter(place => could_cause_any(place, group, cleared))
  claim is_best(share, group, cleared)

  spec rest = places.filter(place => not could_cause_any(place, group, cleared))
  prove share.size + rest.size == places.size

  prove every loss in losses {
    if has_suspect(loss, cleared) and not group.has(loss) {
      any place in rest { could_cause(place, loss, cleared) }
    }
  }

  prove every rival: List<Place> {
    if explains(rival, group, cleared) { share.size <= rival.size }
  } by {
    prove explains(rest + rival, losses, cleared)
  }
}

proof fn splitting_hides_nothing(
  place: Place,
  places: [Place],
  findings: [Finding],
  losses: [Loss],
  cleared: Cleared,
) {
  require is_best(places, losses, cleared), places.has(place)
  require are_apart(findings, losses, cleared), every loss in losses { is_found(loss, findings) }
  require every finding in findings {
    is_right(finding, cleared) and every loss in finding.losses { losses.has(loss) }
  }

  claim any finding in findings { offers(finding, place, places, cleared) }

  is_needed(place, places, losses, cleared)
  prove every finding in findings {
    every loss in finding.losses {
      if needs(loss, place, places, cleared) { offers(finding, place, places, cleared) }
    }
  } by {
    finding_offers(finding, loss, place, places, losses, cleared)
  }
}

proof fn finding_offers(
  finding: Finding,
  loss: Loss,
  place: Place,
  places: [Place],
  losses: [Loss],
  cleared: Cleared,
) {
  require is_best(places, losses, cleared), places.has(place)
  require are_apart([finding], losses, cleared), is_right(finding, cleared)
  require every one in finding.losses { losses.has(one) }
  require finding.losses.has(loss), needs(loss, place, places, cleared)
  claim offers(finding, place, places, cleared)

  if finding.outcome != :explained { return }
  if has_certain_cause(finding.losses, losses, cleared) {
    prove is_best([place], finding.losses, cleared)
    prove any links in finding.explanations { shows(links, [place], finding.losses, cleared) }
  } else {
    spec share = places.filter(one => could_cause_any(one, finding.losses, cleared))
    share_is_best(share, places, finding.losses, losses, cleared)
    prove any links in finding.explanations { shows(links, share, finding.losses, cleared) }
  }
}

spec fn are_joined(places: [Int], groups: graph.UnionFind) -> Bool {
  every place in places {
    groups.smallest_in_set(place) == groups.smallest_in_set(places[0])
  }
}
