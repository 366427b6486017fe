// Says which links are blamed for one participant's losses in one second.
import ./faults { Finding }
import ./network { Link }

// `is_certain` means that every explanation in a finding blames this link, or another at its place.
pub data Blamed { link: Link, is_certain: Bool }

// It's none if `receiver` lost nothing, and empty if none of their losses is explained.
pub fn of_second(findings: [Finding], receiver: Int) -> List<Blamed>? {
  var has_lost = false, all = List<Blamed>()
  for finding in findings {
    theirs = finding.losses.filter(loss => loss.route.receiver == receiver)
    if theirs.is_empty() { continue }
    has_lost = true
    all.append(among(theirs.flat_map(loss => loss.route.links()), finding.explanations))
  }

  if has_lost { all } else { none }
}

// An explanation blames those of its links that the participant's lossy routes crossed.
fn among(crossed: [Link], explanations: [List<Link>]) -> List<Blamed> {
  blames = explanations.map(links => links.filter(link => crossed.has(link)))
  Set.of(blames.flat_map(links => copy links)).map(link => Blamed {
    link,
    is_certain: blames.all(links => links.any(other => other.place() == link.place())),
  })
}
