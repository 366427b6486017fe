// Turns flows, whose intervals differ from one receiver to the next, into findings for each second.
import ./faults { Finding, Loss }
import ./flows { Flow }
import ./network { Cleared, Place, Route }
import ./reports { Span }

// Which relay each participant was on, by participant and second. It's none if two relays claim
// them, as in a handover, since their packets may have gone through either.
pub type Whereabouts { relays: Map<(Int, Int), Int?> = Map() }

pub fn Whereabouts.new() -> Whereabouts { Whereabouts {} }

pub fn Whereabouts.add(edit self, participant: Int, relay: Int, span: Span) {
  for second in span.start..span.end {
    edit known = @relays.get_or_insert((participant, second), some(relay))
    if known != some(relay) { known = none }
  }
}

fn Whereabouts.route(self, flow: Flow, second: Int) -> Route {
  relays = match (@relays.get((flow.sender, second)), @relays.get((flow.receiver, second))) {
    (some(some(first)), some(some(last))) => some((first, last))
    else => none
  }

  Route { sender: flow.sender, receiver: flow.receiver, relays }
}

// What all of the flows say about one second. `support` counts the lossy flows that each place
// could be behind.
type Evidence { cleared: Cleared, support: Map<Place, Int> }

// The findings for each second of `period`. `flows` needs every flow that overlaps one that
// overlaps the period.
pub fn findings(flows: [Flow], whereabouts: Whereabouts, period: Span) -> List<List<Finding>> {
  var losses = List.filled(period.seconds(), List<Loss>())
  var evidence = Map<Int, Evidence>()
  for flow in flows {
    :lossy(percent) = flow.verdict else continue
    if flow.span.overlap(period) == 0 { continue }
    for second in flow.span.start..flow.span.end {
      if not evidence.has(second) { evidence[second] = evidence_at(flows, whereabouts, second) }
    }

    for (second, route) in likely_seconds(flow, whereabouts, evidence) {
      if period.has(second) { losses[second - period.start].push(Loss { route, percent }) }
    }
  }

  List.filled_by(period.seconds(), at => {
    if losses[at].is_empty() { return [] }
    faults.diagnose(evidence[period.start + at].cleared, losses[at])
  })
}

fn evidence_at(flows: [Flow], whereabouts: Whereabouts, second: Int) -> Evidence {
  var cleared = Cleared(), lossy = List<Route>(), support = Map<Place, Int>()
  for flow in flows {
    if not flow.span.has(second) { continue }
    match flow.verdict {
      :clean => cleared.add(whereabouts.route(flow, second))
      :lossy(_) => lossy.push(whereabouts.route(flow, second))
      :doubtful | :unknown => {}
    }
  }

  for route in lossy {
    for link in cleared.suspects(route) { support.increment(link.place()) }
  }

  Evidence { cleared, support }
}

// A clean interval was clean throughout, but a lossy one only lost packets at some time. So a loss
// is put in the seconds when its best supported suspects weren't cleared. Otherwise a receiver
// whose interval began just before someone's uplink failed would be blamed for those first seconds.
fn likely_seconds(
  flow: Flow,
  whereabouts: Whereabouts,
  evidence: Map<Int, Evidence>,
) -> List<(Int, Route)> {
  var options = List<(Int, Route, List<Place>)>(), likeliest = List<Place>(), most = 0
  for second in flow.span.start..flow.span.end {
    route = whereabouts.route(flow, second)
    seen = evidence[second]
    places = seen.cleared.suspects(route).map(link => link.place())
    for place in places {
      support = seen.support[place]
      if support > most {
        most = support
        likeliest.clear()
      }

      if support == most { likeliest.push_unique(place) }
    }

    options.push((second, route, places))
  }

  options.filter_map(((second, route, places)) => {
    fits = likeliest.is_empty() or route.relays is none or places.any(place => likeliest.has(place))
    if fits { (second, route) } else { none }
  })
}
