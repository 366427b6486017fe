// A place's row and a call's verdict, as both support staff and engineers read them.
import json { Json }
import ./named { NamedLink, NamedPlace }
import ./summaries { Fault, Faults }
import ./summary_rule { certain_at, possible_at }

pub data Row is Json {
  place: NamedPlace,
  certain_seconds: Int,
  possible_seconds: Int,
  start: Moment,
  end: Moment,
  links: List<NamedLink>,
}

// What a place or a call is ranked by.
pub data Score { seconds: Int = 0, tiebreaker: Int = 0 }

pub fn Score.add(edit self, other: Score) {
  @seconds += other.seconds
  @tiebreaker += other.tiebreaker
}

// The highest score comes first.
pub fn Score.order(self) -> (Int, Int) { (-@seconds, -@tiebreaker) }

pub fn ranked(faults: Faults, score_of: fn(Fault) -> Score) -> List<Row> {
  places = faults.keys().sorted_by(place => (score_of(faults[place]).order(), place.order()))
  places.map(place => row_of(place, faults[place]))
}

pub fn ranked_in_call(faults: Faults) -> List<Row> {
  claim every row in result {
    faults.has(row.place)
      and row.certain_seconds == certain_at(faults, row.place)
      and row.possible_seconds == possible_at(faults, row.place)
  }

  claim every place, _ in faults {
    any row in result { row.place == place }
  }

  ranked(faults, fault => Score { seconds: fault.seconds(), tiebreaker: fault.certain_seconds })
}

// The places that at least half of a call's degraded seconds count for.
pub fn verdict(faults: Faults, degraded_seconds: Int) -> List<NamedPlace> {
  claim every place: NamedPlace {
    seconds = certain_at(faults, place) + possible_at(faults, place)
    result.has(place) == (faults.has(place) and seconds >= degraded_seconds - seconds)
  }

  ranked_in_call(faults)
    .filter(row => 2 * (row.certain_seconds + row.possible_seconds) >= degraded_seconds)
    .map(row => copy row.place)
}

fn row_of(place: NamedPlace, fault: Fault) -> Row {
  Row {
    place,
    certain_seconds: fault.certain_seconds,
    possible_seconds: fault.possible_seconds,
    start: Moment.from_seconds(fault.span.start),
    end: Moment.from_seconds(fault.span.end),
    links: fault.links.keys().sorted_by(link => link.order()),
  }
}
