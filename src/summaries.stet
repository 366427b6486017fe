// Adds up degraded seconds by the place at fault, from one second to any number of calls.
import ./blame { Blamed }
import ./blame_rule { is_degraded }
import ./faults { Finding }
import ./named { NamedLink, NamedPlace, Names }
import ./reports { Span }
import ./summary_rule {
  adds_up, adds_up_relays, certain_at, is_at, is_certain_for, is_possible_for, possible_at,
}

// What counts against one place. `span` runs from its first second to its last.
pub data Fault { certain_seconds: Int, possible_seconds: Int, span: Span, links: Set<NamedLink> }

pub fn Fault.seconds(self) -> Int { @certain_seconds + @possible_seconds }

fn Fault.add(edit self, other: Fault) {
  @certain_seconds += other.certain_seconds
  @possible_seconds += other.possible_seconds
  @span = Span { start: min(@span.start, other.span.start), end: max(@span.end, other.span.end) }
  @links.add_all(other.links)
}

pub type Faults = Map<NamedPlace, Fault>

pub fn add_faults(edit faults: Faults, more: Faults) {
  claim every place: NamedPlace {
    certain_at(faults, place) == certain_at(old faults, place) + certain_at(more, place)
      and possible_at(faults, place) == possible_at(old faults, place) + possible_at(more, place)
  }

  claim every place: NamedPlace {
    faults.has(place) == ((old faults).has(place) or more.has(place))
  }

  for place, fault in more {
    if edit faults.get(place) is some(known) { known.add(fault) } else { faults[place] = fault }
  }
}

// Whether engineers may read this fault.
pub fn names_nobody(place: NamedPlace, fault: Fault) -> Bool {
  place is not :participant(_) and fault.links.all(link => link is :relay(_) | :relay_link(_))
}

// Some degraded seconds. Each is in one of the three figures, but may count for several places.
pub data Summary {
  located_seconds: Int = 0,
  tied_seconds: Int = 0,
  unexplained_seconds: Int = 0,
  faults: Faults = Map(),
}

pub fn Summary.degraded_seconds(self) -> Int {
  @located_seconds + @tied_seconds + @unexplained_seconds
}

pub fn Summary.add(edit self, other: Summary) {
  @located_seconds += other.located_seconds
  @tied_seconds += other.tied_seconds
  @unexplained_seconds += other.unexplained_seconds
  add_faults(edit @faults, other.faults)
}

// What everyone's seconds add up to for each relay and each pair of relays.
pub fn at_relays(all: [Summary]) -> Faults {
  claim adds_up_relays(result, all)

  var faults: Faults = Map()
  for at, summary in all {
    invariant every place: NamedPlace { adds_up(faults, all[..at], place) }

    add_faults(edit faults, summary.faults)
  }

  faults.retain((place, _) => place is not :participant(_))
  faults
}

// One participant's part of `found`, which has the findings for each second from `start`.
pub fn of_receiver(found: [List<Finding>], start: Int, receiver: Int, names: Names) -> Summary {
  claim result.degraded_seconds() == found.count(findings => is_degraded(findings, receiver))
  claim counts_each(result.faults, found, receiver, names)

  // No place gets more seconds than were degraded.
  claim every place: NamedPlace {
    certain_at(result.faults, place) + possible_at(result.faults, place)
      <= result.degraded_seconds()
  }

  var summary = Summary {}
  for at, findings in found {
    summary.add(of_second(findings, start + at, receiver, names))
  }

  summary
}

fn of_second(findings: [Finding], second: Int, receiver: Int, names: Names) -> Summary {
  claim result.degraded_seconds() == one_if(is_degraded(findings, receiver))
  claim every place: NamedPlace {
    (certain, possible) = (certain_at(result.faults, place), possible_at(result.faults, place))
    certain == one_if(is_certain_for(place, findings, receiver, names))
      and possible == one_if(is_possible_for(place, findings, receiver, names))
      and certain + possible <= result.degraded_seconds()
  }

  blamed = blame.of_second(findings, receiver) else return Summary {}
  if blamed.is_empty() { return Summary { unexplained_seconds: 1 } }
  faults = faults_in(blamed, Span { start: second, end: second + 1 }, names)
  if blamed.any(one => one.is_certain) {
    Summary { located_seconds: 1, faults }
  } else {
    Summary { tied_seconds: 1, faults }
  }
}

// A place gets the second once, however many of its links are blamed.
fn faults_in(blamed: [Blamed], second: Span, names: Names) -> Faults {
  claim every place: NamedPlace {
    is_blamed = any one in blamed { is_at(one.link, place, names) }
    is_certain = any one in blamed { is_at(one.link, place, names) and one.is_certain }
    certain_at(result, place) == one_if(is_certain)
      and possible_at(result, place) == one_if(is_blamed and not is_certain)
      and result.has(place) == is_blamed
  }

  var faults: Faults = Map()
  possible = Fault { certain_seconds: 0, possible_seconds: 1, span: second, links: Set() }
  for one in blamed {
    link = names.link(one.link)
    edit fault = faults.get_or_insert(link.place(), possible)
    fault.links.add(link)
    if one.is_certain {
      fault.certain_seconds = 1
      fault.possible_seconds = 0
    }
  }

  faults
}

spec fn one_if(is_so: Bool) -> Int {
  if is_so { 1 } else { 0 }
}

spec fn counts_each(faults: Faults, found: [List<Finding>], receiver: Int, names: Names) -> Bool {
  every place: NamedPlace {
    certain_at(faults, place)
        == found.count(findings => is_certain_for(place, findings, receiver, names))
      and possible_at(faults, place)
        == found.count(findings => is_possible_for(place, findings, receiver, names))
  }
}
