// What one second's findings have to be, given its losses and cleared links. None of this runs.
import ./faults { Finding, Loss }
import ./network { Cleared, Link, Place }

// Whether a finding's outcome and explanations are the ones that its losses call for.
pub spec fn is_right(finding: Finding, cleared: Cleared) -> Bool {
  opaque
  losses = finding.losses
  if losses.is_empty() or finding.explanations.is_empty() == (finding.outcome == :explained) {
    return false
  }

  match finding.outcome {
    :route_unknown => every loss in losses { not has_both_relays(loss) }
    :reports_disagree => every loss in losses {
      has_both_relays(loss) and not has_suspect(loss, cleared)
    }
    :too_many_faults => every places: List<Place> {
      if explains(places, losses, cleared) { places.size > 4 }
    }
    :explained => every loss in losses { has_suspect(loss, cleared) }
      and shows_only_best(finding, cleared)
      and shows_all_best(finding, cleared)
  }
}

pub spec fn shows_only_best(finding: Finding, cleared: Cleared) -> Bool {
  every links in finding.explanations {
    any places: List<Place> {
      is_best(places, finding.losses, cleared) and shows(links, places, finding.losses, cleared)
    }
  }
}

pub spec fn shows_all_best(finding: Finding, cleared: Cleared) -> Bool {
  every places: List<Place> {
    if is_best(places, finding.losses, cleared) {
      any links in finding.explanations { shows(links, places, finding.losses, cleared) }
    }
  }
}

// Whether the finding has an explanation that names `place` and lies within `places`, or else gave
// up on a loss that `place` could have caused.
pub spec fn offers(finding: Finding, place: Place, places: [Place], cleared: Cleared) -> Bool {
  if finding.outcome == :too_many_faults { return could_cause_any(place, finding.losses, cleared) }
  any links in finding.explanations {
    any link in links { link.place() == place } and every link in links { places.has(link.place()) }
  }
}

// Whether `links` are just the losses' suspects at these places.
pub spec fn shows(links: [Link], places: [Place], losses: [Loss], cleared: Cleared) -> Bool {
  every link: Link {
    links.has(link)
      == (places.has(link.place()) and any loss in losses { is_suspect(link, loss, cleared) })
  }
}

// Whether these places explain the losses, and no fewer would.
pub spec fn is_best(places: [Place], losses: [Loss], cleared: Cleared) -> Bool {
  explains(places, losses, cleared) and every rival: List<Place> {
    if explains(rival, losses, cleared) { places.size <= rival.size }
  }
}

// A loss with no suspect can't be explained, so it's left out.
pub spec fn explains(places: [Place], losses: [Loss], cleared: Cleared) -> Bool {
  every loss in losses {
    if has_suspect(loss, cleared) {
      any place in places { could_cause(place, loss, cleared) }
    }
  }
}

pub spec fn could_cause_any(place: Place, losses: [Loss], cleared: Cleared) -> Bool {
  any loss in losses { could_cause(place, loss, cleared) }
}

pub spec fn could_cause(place: Place, loss: Loss, cleared: Cleared) -> Bool {
  any link: Link { is_suspect(link, loss, cleared) and link.place() == place }
}

pub spec fn has_suspect(loss: Loss, cleared: Cleared) -> Bool {
  any link: Link { is_suspect(link, loss, cleared) }
}

pub spec fn is_suspect(link: Link, loss: Loss, cleared: Cleared) -> Bool {
  has_both_relays(loss) and loss.route.crosses(link) and not cleared.links.has(link)
}

pub spec fn has_both_relays(loss: Loss) -> Bool {
  loss.route.relays.0 is not none and loss.route.relays.1 is not none
}

pub spec fn spares(finding: Finding, cleared: Cleared) -> Bool {
  every links in finding.explanations {
    every link in links { not cleared.links.has(link) }
  }
}

pub spec fn is_found(loss: Loss, findings: [Finding]) -> Bool {
  any finding in findings { finding.losses.has(loss) }
}
