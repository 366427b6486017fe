// Gives each of a participant's degraded seconds exactly one cause.
import json { Json }
import ./blame
import ./blame_rule { is_degraded }
import ./faults { Finding }
import ./network { Link }

// `multiple` means that every explanation has faults of different kinds hitting the participant at
// once, and `ambiguous` that explanations which fit equally well give different causes.
pub type Cause = uplink | downlink | relay | relay_link | multiple | ambiguous | unexplained
pub Cause is Json

// How many of these seconds were degraded for `receiver`, by cause.
pub fn degraded_seconds(seconds: [List<Finding>], receiver: Int) -> Map<Cause, Int> {
  // Each second in which they lost anything counts once, and no other second counts.
  claim result.values().sum() == seconds.count(findings => is_degraded(findings, receiver))
  claim result.values().sum() <= seconds.size

  var counts = Map<Cause, Int>()
  for at, findings in seconds {
    invariant counts.values().sum()
      == seconds[..at].count(earlier => is_degraded(earlier, receiver))

    if cause_of_second(findings, receiver) is some(cause) { counts.increment(cause) }
  }

  counts
}

fn cause_of_second(findings: [Finding], receiver: Int) -> Cause? {
  claim (result is not none) == is_degraded(findings, receiver)

  var has_lost = false, readings = List<Cause>()
  for finding in findings {
    blamed = blame.by_explanation(finding, receiver) else continue
    has_lost = true
    readings = together(readings, blamed.map(links => reading_of(links)))
  }

  if not has_lost { return none }
  first = readings.first() else return :unexplained
  if readings.all(reading => reading == first) { first } else { :ambiguous }
}

// The cause according to an explanation that blames these links.
fn reading_of(blamed: [Link]) -> Cause {
  first = blamed.first() else panic("an explanation has a link on each lossy route")
  if blamed.all(link => kind_of(link) == kind_of(first)) { kind_of(first) } else { :multiple }
}

// Any of one finding's readings can go with any of another's. A finding with none adds nothing,
// since its losses may well have the other's cause.
fn together(ours: [Cause], theirs: [Cause]) -> List<Cause> {
  if ours.is_empty() or theirs.is_empty() { return ours + theirs }
  var both = List<Cause>()
  for one in ours {
    for other in theirs {
      both.push_unique(if one == other { one } else { :multiple })
    }
  }

  both
}

table kind_of(link: Link) -> Cause {
  :uplink(_)     => :uplink
  :downlink(_)   => :downlink
  :relay(_)      => :relay
  :between(_, _) => :relay_link
}
