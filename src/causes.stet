// Gives each of a participant's degraded seconds exactly one cause.
import json { Json }
import ./faults { Finding, Loss }
import ./network { Link }

// `multiple` means that every explanation has faults of different kinds hitting the participant at
// once, and `ambiguous` that explanations which fit equally well give different causes.
pub type Cause = uplink | downlink | relay | relay_link | multiple | ambiguous | unexplained
pub Cause is Json

// How many of these seconds were degraded for `receiver`, by cause.
pub fn degraded_seconds(seconds: [List<Finding>], receiver: Int) -> Map<Cause, Int> {
  // Each second in which they lost anything counts once, and no other second counts.
  claim result.values().sum() == seconds.count(findings => is_degraded(findings, receiver))
  claim result.values().sum() <= seconds.size

  var counts = Map<Cause, Int>()
  for at, findings in seconds {
    invariant counts.values().sum()
      == seconds[..at].count(earlier => is_degraded(earlier, receiver))

    if cause_of_second(findings, receiver) is some(cause) { counts.increment(cause) }
  }

  counts
}

pub spec fn is_degraded(findings: [Finding], receiver: Int) -> Bool {
  any finding in findings {
    any loss in finding.losses { loss.route.receiver == receiver }
  }
}

fn cause_of_second(findings: [Finding], receiver: Int) -> Cause? {
  claim (result is not none) == is_degraded(findings, receiver)

  var has_lost = false, readings = List<Cause>()
  for finding in findings {
    theirs = finding.losses.filter(loss => loss.route.receiver == receiver)
    if theirs.is_empty() { continue }
    has_lost = true
    readings = together(readings, readings_of(theirs, finding.explanations))
  }

  if not has_lost { return none }
  shared(readings, :ambiguous) else :unexplained
}

// What each explanation says the cause of these losses is.
fn readings_of(losses: [Loss], explanations: [List<Link>]) -> List<Cause> {
  crossed = losses.flat_map(loss => loss.route.links())
  explanations.map(links => {
    kinds = links.filter(link => crossed.has(link)).map(link => kind_of(link))
    shared(kinds, :multiple) else panic("an explanation has a link on each lossy route")
  })
}

// Any of one finding's readings can go with any of another's. A finding with none adds nothing,
// since its losses may well have the other's cause.
fn together(ours: [Cause], theirs: [Cause]) -> List<Cause> {
  if ours.is_empty() or theirs.is_empty() { return ours + theirs }
  var both = List<Cause>()
  for one in ours {
    for other in theirs {
      both.push_unique(if one == other { one } else { :multiple })
    }
  }

  both
}

// The cause that they all are, or `otherwise` if they differ. It's none if there aren't any.
fn shared(causes: [Cause], otherwise: Cause) -> Cause? {
  first = try causes.first()
  if causes.all(cause => cause == first) { first } else { otherwise }
}

table kind_of(link: Link) -> Cause {
  :uplink(_)     => :uplink
  :downlink(_)   => :downlink
  :relay(_)      => :relay
  :between(_, _) => :relay_link
}
