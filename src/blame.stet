// Says which links are blamed for one participant's losses in one second.
import ./blame_rule { is_blamed, is_certain, is_crossed, is_degraded }
import ./faults { Finding }
import ./network { Link }

// `is_certain` means that every explanation in a finding blames this link, or another at its place.
pub data Blamed { link: Link, is_certain: Bool }

// It's none if `receiver` lost nothing, and empty if none of their losses is explained.
pub fn of_second(findings: [Finding], receiver: Int) -> List<Blamed>? {
  claim (result is not none) == is_degraded(findings, receiver)
  claim if result is some(blamed) { is_blame_for(blamed, findings, receiver) }

  var has_lost = false, all = List<Blamed>()
  for at, finding in findings {
    invariant is_blame_for(all, findings[..at], receiver)

    all.append(of_finding(finding, receiver) else continue)
    has_lost = true
  }

  if has_lost { all } else { none }
}

fn of_finding(finding: Finding, receiver: Int) -> List<Blamed>? {
  claim (result is not none) == is_degraded([finding], receiver)
  claim if result is some(blamed) {
    every one in blamed { is_true_of(one, finding, receiver) }
  }

  claim every link: Link {
    if is_blamed(link, finding, receiver) {
      result is some(blamed) and any one in blamed { one.link == link }
    }
  }

  blamed = try by_explanation(finding, receiver)
  var all = Set<Link>()
  for at, links in blamed {
    invariant every link: Link {
      all.has(link) == any done in blamed[..at] { done.has(link) }
    }

    all.extend(links)
  }

  prove every link: Link { all.has(link) == is_blamed(link, finding, receiver) }
  all.keys().map(link => Blamed {
    link,
    is_certain: blamed.all(links => links.any(other => other.place() == link.place())),
  })
}

// The links that each of the finding's explanations blames, which are those of its links that the
// participant's lossy routes crossed. It's none if the finding has no loss of theirs.
pub fn by_explanation(finding: Finding, receiver: Int) -> List<List<Link>>? {
  claim (result is not none) == is_degraded([finding], receiver)
  claim if result is some(blamed) {
    blamed.size == finding.explanations.size and every at, links in finding.explanations {
      every link: Link {
        blamed[at].has(link) == (links.has(link) and is_crossed(link, finding, receiver))
      }
    }
  }

  theirs = finding.losses.filter(loss => loss.route.receiver == receiver)
  if theirs.is_empty() { return none }
  crossed = theirs.flat_map(loss => loss.route.links())
  prove every link: Link { crossed.has(link) == is_crossed(link, finding, receiver) }

  finding.explanations.map(links => links.filter(link => crossed.has(link)))
}

// Whether `blamed` has what each finding says of each link that it blames, and nothing else.
pub spec fn is_blame_for(blamed: [Blamed], findings: [Finding], receiver: Int) -> Bool {
  every one in blamed {
    any finding in findings { is_true_of(one, finding, receiver) }
  }
    and every finding in findings {
      every link: Link {
        if is_blamed(link, finding, receiver) {
          any one in blamed { one.link == link and is_true_of(one, finding, receiver) }
        }
      }
    }
}

pub spec fn is_true_of(one: Blamed, finding: Finding, receiver: Int) -> Bool {
  is_blamed(one.link, finding, receiver)
    and one.is_certain == is_certain(one.link.place(), finding, receiver)
}
