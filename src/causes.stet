// Gives each of a participant's degraded seconds exactly one cause.
import json { Json }
import ./faults { Finding, Loss }
import ./network { Link }

// `multiple` means that faults of different kinds hit the participant at once, and `ambiguous` that
// explanations of different kinds fit equally well.
pub type Cause = uplink | downlink | relay | relay_link | multiple | ambiguous | unexplained
pub Cause is Json

// How many of these seconds were degraded for `receiver`, by cause.
pub fn degraded_seconds(seconds: [List<Finding>], receiver: Int) -> Map<Cause, Int> {
  // Each second in which they lost anything counts once, and no other second counts.
  claim result.values().sum() == seconds.count(findings => is_degraded(findings, receiver))
  claim result.values().sum() <= seconds.size

  var counts = Map<Cause, Int>()
  for at, findings in seconds {
    invariant counts.values().sum()
      == seconds[..at].count(earlier => is_degraded(earlier, receiver))

    if cause_of_second(findings, receiver) is some(cause) { counts.increment(cause) }
  }

  counts
}

pub spec fn is_degraded(findings: [Finding], receiver: Int) -> Bool {
  any finding in findings {
    any loss in finding.losses { loss.route.receiver == receiver }
  }
}

fn cause_of_second(findings: [Finding], receiver: Int) -> Cause? {
  claim (result is not none) == is_degraded(findings, receiver)

  var causes = List<Cause>()
  for at, finding in findings {
    invariant causes.is_empty() != is_degraded(findings[..at], receiver)

    theirs = finding.losses.filter(loss => loss.route.receiver == receiver)
    if not theirs.is_empty() { causes.push(cause_of_losses(theirs, finding.explanations)) }
  }

  shared(causes, :multiple)
}

fn cause_of_losses(losses: [Loss], explanations: [List<Link>]) -> Cause {
  crossed = losses.flat_map(loss => loss.route.links())
  readings = explanations.map(links => {
    kinds = links.filter(link => crossed.has(link)).map(link => kind_of(link))
    shared(kinds, :multiple) else panic("an explanation has a link on each lossy route")
  })

  shared(readings, :ambiguous) else :unexplained
}

// The cause that they all are, or `otherwise` if they differ. It's none if there aren't any.
fn shared(causes: [Cause], otherwise: Cause) -> Cause? {
  first = try causes.first()
  if causes.all(cause => cause == first) { first } else { otherwise }
}

table kind_of(link: Link) -> Cause {
  :uplink(_)     => :uplink
  :downlink(_)   => :downlink
  :relay(_)      => :relay
  :between(_, _) => :relay_link
}
