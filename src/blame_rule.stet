// When a participant's second is degraded, and which places it has to count for. None of this runs.
import ./fault_rule { is_best, is_right }
import ./faults { Finding }
import ./network { Cleared, Link, Place }

pub spec fn is_degraded(findings: [Finding], receiver: Int) -> Bool {
  any finding in findings {
    any loss in finding.losses { loss.route.receiver == receiver }
  }
}

// Whether the link is on the route of one of the receiver's losses in this finding.
pub spec fn is_crossed(link: Link, finding: Finding, receiver: Int) -> Bool {
  any loss in finding.losses { loss.route.receiver == receiver and loss.route.crosses(link) }
}

pub spec fn is_blamed(link: Link, finding: Finding, receiver: Int) -> Bool {
  is_crossed(link, finding, receiver) and any links in finding.explanations { links.has(link) }
}

pub spec fn is_certain(place: Place, finding: Finding, receiver: Int) -> Bool {
  not finding.explanations.is_empty() and every links in finding.explanations {
    any link in links {
      link.place() == place and is_crossed(link, finding, receiver)
    }
  }
}

// No smallest set of places that explains a finding's losses does without a certain one, whether or
// not that set was shown.
pub proof fn certain_is_needed(
  place: Place,
  finding: Finding,
  receiver: Int,
  cleared: Cleared,
  rival: [Place],
) {
  require is_right(finding, cleared), is_certain(place, finding, receiver)
  require is_best(rival, finding.losses, cleared)
  claim rival.has(place)
}
