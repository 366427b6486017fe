// Chooses the seconds of its interval that a loss is put in.
import ./evidence { Evidence }
import ./flow_rule { can_hold_loss, had_packets }
import ./flows { Flow }
import ./network { Place }
import ./second_rule { are_in_order }
import ./whereabouts { Whereabouts }

// A second that a loss could be in, and the places that could be behind it then.
type Candidate { second: Int, is_route_known: Bool, places: List<Place> }

// A clean interval was clean throughout, but a lossy one only lost packets at some time. So a loss
// is put in the seconds when its likeliest suspects weren't cleared. Otherwise a receiver whose
// interval began just before someone's uplink failed would be blamed for those first seconds. If
// those seconds can't hold the loss, the next likeliest suspects' are taken too.
pub fn likely_seconds(
  flow: Flow,
  whereabouts: Whereabouts,
  evidence: Map<Int, Evidence>,
) -> List<Int> {
  claim not result.is_empty() and can_hold_loss(result, flow)
  claim are_in_order(result)
  claim every second in result { flow.span.has(second) and had_packets(flow, second) }

  candidates = candidates_for(flow, whereabouts, evidence)
  likelihoods = likelihoods_of(candidates, evidence)
  for least in reverse likelihoods.values().sorted() {
    likely = candidates.filter_map(one => {
      fits = not one.is_route_known or one.places.any(place => likelihoods[place] >= least)
      if fits { one.second } else { none }
    })

    if flow.can_hold_loss(likely) { return likely }
  }

  all = candidates.map(one => one.second)
  if not flow.can_hold_loss(all) { panic("an interval loses no more than was sent in it") }
  all
}

// Silent seconds are left out, or the lack of anything to clear a link would draw the loss to them.
fn candidates_for(
  flow: Flow,
  whereabouts: Whereabouts,
  evidence: Map<Int, Evidence>,
) -> List<Candidate> {
  claim are_in_order(result.map(one => one.second))
  claim every one in result { flow.span.has(one.second) and had_packets(flow, one.second) }

  var candidates = List<Candidate>()
  for second in flow.span.start..flow.span.end {
    invariant every later, one in candidates {
      one.second < second and every earlier in 0..later { candidates[earlier].second < one.second }
    }

    if not flow.could_lose_at(second) { continue }
    route = whereabouts.route(flow, second)
    places = evidence[second].cleared.suspects(route).map(link => link.place())
    candidates.push(Candidate { second, is_route_known: route.is_known(), places })
  }

  candidates
}

// A place's likelihood is the most lossy flows that it could be behind in any one of its seconds.
fn likelihoods_of(candidates: [Candidate], evidence: Map<Int, Evidence>) -> Map<Place, Int> {
  var likelihoods = Map<Place, Int>()
  for one in candidates {
    lossy_flows = evidence[one.second].lossy_flows
    for place in one.places {
      edit most = likelihoods.get_or_insert(place, 0)
      most = max(most, lossy_flows[place])
    }
  }

  likelihoods
}
