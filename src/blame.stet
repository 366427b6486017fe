// Says which links are blamed for one participant's losses in one second.
import ./blame_rule { is_blamed, is_certain, is_crossed }
import ./causes { is_degraded }
import ./faults { Finding }
import ./network { Link }

// `is_certain` means that every explanation in a finding blames this link, or another at its place.
pub data Blamed { link: Link, is_certain: Bool }

// It's none if `receiver` lost nothing, and empty if none of their losses is explained.
pub fn of_second(findings: [Finding], receiver: Int) -> List<Blamed>? {
  claim (result is not none) == is_degraded(findings, receiver)
  claim if result is some(blamed) { is_blame_for(blamed, findings, receiver) }

  var has_lost = false, all = List<Blamed>()
  for at, finding in findings {
    invariant is_blame_for(all, findings[..at], receiver)

    all.append(of_finding(finding, receiver) else continue)
    has_lost = true
  }

  if has_lost { all } else { none }
}

// An explanation blames those of its links that the participant's lossy routes crossed.
fn of_finding(finding: Finding, receiver: Int) -> List<Blamed>? {
  claim (result is not none) == is_degraded([finding], receiver)
  claim if result is some(blamed) {
    every one in blamed { is_true_of(one, finding, receiver) }
  }

  claim every link: Link {
    if is_blamed(link, finding, receiver) {
      result is some(blamed) and any one in blamed { one.link == link }
    }
  }

  theirs = finding.losses.filter(loss => loss.route.receiver == receiver)
  if theirs.is_empty() { return none }
  crossed = theirs.flat_map(loss => loss.route.links())
  prove every link: Link { crossed.has(link) == is_crossed(link, finding, receiver) }

  blamed = finding.explanations.flat_map(links => links.filter(link => crossed.has(link)))
  Set.of(blamed).keys().map(link => Blamed {
    link,
    is_certain: finding.explanations.all(links => {
      links.any(other => other.place() == link.place() and crossed.has(other))
    }),
  })
}

// Whether `blamed` has what each finding says of each link that it blames, and nothing else.
pub spec fn is_blame_for(blamed: [Blamed], findings: [Finding], receiver: Int) -> Bool {
  every one in blamed {
    any finding in findings { is_true_of(one, finding, receiver) }
  }
    and every finding in findings {
      every link: Link {
        if is_blamed(link, finding, receiver) {
          any one in blamed { one.link == link and is_true_of(one, finding, receiver) }
        }
      }
    }
}

pub spec fn is_true_of(one: Blamed, finding: Finding, receiver: Int) -> Bool {
  is_blamed(one.link, finding, receiver)
    and one.is_certain == is_certain(one.link.place(), finding, receiver)
}
