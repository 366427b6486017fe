// What a summary's figures have to be, given each second's findings. None of this runs.
import ./blame_rule { is_blamed, is_certain }
import ./faults { Finding }
import ./named { NamedPlace, Names }
import ./network { Link }
import ./state { State }
import ./summaries { Faults, Summary }

pub spec fn certain_at(faults: Faults, place: NamedPlace) -> Int {
  faults.get(place)?.certain_seconds else 0
}

pub spec fn possible_at(faults: Faults, place: NamedPlace) -> Int {
  faults.get(place)?.possible_seconds else 0
}

pub spec fn is_at(link: Link, place: NamedPlace, names: Names) -> Bool {
  match (link, place) {
    (:uplink(who), :participant(named)) | (:downlink(who), :participant(named)) =>
      names.participants.get(who) == named.participant
    (:relay(which), :relay(named)) => names.relays.get(which) == named.relay
    (:between(from, to), :relay_pair(named)) => names.relays.get(from) is some(one)
      and names.relays.get(to) is some(other)
      and if one < other {
        named.relays.0 == one and named.relays.1 == other
      } else {
        named.relays.0 == other and named.relays.1 == one
      }
    else => false
  }
}

pub spec fn is_certain_for(
  place: NamedPlace,
  findings: [Finding],
  receiver: Int,
  names: Names,
) -> Bool {
  opaque
  any finding in findings {
    any link: Link {
      is_at(link, place, names)
        and is_blamed(link, finding, receiver)
        and is_certain(link.place(), finding, receiver)
    }
  }
}

pub spec fn is_possible_for(
  place: NamedPlace,
  findings: [Finding],
  receiver: Int,
  names: Names,
) -> Bool {
  opaque
  not is_certain_for(place, findings, receiver, names) and any finding in findings {
    any link: Link {
      is_at(link, place, names) and is_blamed(link, finding, receiver)
    }
  }
}

pub spec fn degraded_of(name: Str, by_participant: Map<Text, Summary>) -> Int {
  summary = by_participant.get(name) else return 0
  summary.located_seconds + summary.tied_seconds + summary.unexplained_seconds
}

pub spec fn adds_up(faults: Faults, all: [Summary], place: NamedPlace) -> Bool {
  certain_at(faults, place) == all.sum(one => certain_at(one.faults, place))
    and possible_at(faults, place) == all.sum(one => possible_at(one.faults, place))
}

// Whether each relay and pair has the sum of everyone's seconds, and no participant has a fault.
pub spec fn adds_up_relays(faults: Faults, all: [Summary]) -> Bool {
  every place: NamedPlace {
    if place is :participant(_) { not faults.has(place) } else { adds_up(faults, all, place) }
  }
}

// Whether any of the call's saved summaries has the place.
pub spec fn is_saved(place: NamedPlace, state: State, call: Str) -> Bool {
  any key: (Text, Int, Text) {
    key.0 == call and state.summaries.row(key) is some(saved) and saved.faults.has(place)
  }
}
