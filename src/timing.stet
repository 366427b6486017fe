// Chooses the seconds of its interval that a loss is put in.
import ./evidence { Evidence }
import ./flow_rule { had_packets, hold_loss }
import ./flows { Flow }
import ./network { Place, Route }
import ./second_rule { are_in_order }
import ./whereabouts { Whereabouts }

// A clean interval was clean throughout, but a lossy one only lost packets at some time. So a loss
// is put in the seconds when its best supported suspects weren't cleared. Otherwise a receiver
// whose interval began just before someone's uplink failed would be blamed for those first seconds.
// If those seconds are too few to have lost so much, the next best suspects' are taken too. Silent
// seconds are left out first, or the lack of anything to clear a link would draw the loss to them.
pub fn likely_seconds(
  flow: Flow,
  whereabouts: Whereabouts,
  evidence: Map<Int, Evidence>,
) -> List<(Int, Route)> {
  claim not result.is_empty() and hold_loss(seconds_of(result), flow)
  claim are_in_order(seconds_of(result))
  claim every (second, route) in result {
    flow.span.has(second) and had_packets(flow, second) and route == whereabouts.route(flow, second)
  }

  // Each suspect's support is the most that it has in any of the seconds.
  var options = List<(Int, Route, List<Place>)>(), support = Map<Place, Int>()
  for second in flow.span.start..flow.span.end {
    invariant every (when, how, _) in options {
      flow.span.has(when) and had_packets(flow, when) and how == whereabouts.route(flow, when)
    }

    invariant every later, option in options {
      option.0 < second and every earlier in 0..later { options[earlier].0 < option.0 }
    }

    if not flow.could_lose_at(second) { continue }
    route = whereabouts.route(flow, second)
    seen = evidence[second]
    places = seen.cleared.suspects(route).map(link => link.place())
    for place in places {
      support[place] = max(support.get(place) else 0, seen.support[place])
    }

    options.push((second, route, places))
  }

  for needed in reverse support.values().sorted() {
    likely = options.filter_map(((second, route, places)) => {
      fits = not route.is_known() or places.any(place => support[place] >= needed)
      if fits { (second, route) } else { none }
    })

    if are_enough(likely, flow) { return likely }
  }

  all = options.map(((second, route, _)) => (second, route))
  if not are_enough(all, flow) { panic("an interval loses no more than was sent in it") }
  all
}

fn are_enough(likely: [(Int, Route)], flow: Flow) -> Bool {
  not likely.is_empty() and flow.could_lose_all_in(seconds_of(likely))
}

pub fn seconds_of(likely: [(Int, Route)]) -> List<Int> { likely.map(((second, _)) => second) }
