// Which links are cleared in one second, and which places are left as suspects.
part proofs/evidence

import ./flows { Flow }
import ./network { Carried, Cleared, is_carried, Link, Place, Route }
import ./second_rule { crosses, has_clean, has_lossy, is_cleared_by, is_only_loss }
import ./whereabouts { Whereabouts }

// What all of the flows say about one second. `lossy_flows` counts the lossy flows that each place
// could be behind.
pub data Evidence { cleared: Cleared, lossy_flows: Map<Place, Int> }

pub fn evidence_at(flows: [Flow], whereabouts: Whereabouts, second: Int) -> Evidence {
  claim is_cleared_by(result.cleared, flows, whereabouts, second)

  // If only one kind of stream was lost on a link, no other kind can clear it.
  claim every link in result.cleared.links {
    every name: Str {
      if is_only_loss(name, link, flows, whereabouts, second) {
        any flow in flows {
          has_clean(flow, name) and crosses(flow, link, whereabouts, second)
        }
      }
    }
  }

  var lossy_routes = List<Route>(), lossy = List<Carried>(), clean = List<Carried>()
  for done, flow in flows {
    invariant are_sorted_out(lossy, clean, flows[..done], whereabouts, second)

    if not flow.span.has(second) { continue }
    route = whereabouts.route(flow, second)
    match flow.rating {
      :clean => clean.append(deciding_streams(flow, route))
      :lossy(_, _) => {
        lossy.append(deciding_streams(flow, route))
        lossy_routes.push(route)
      }
      :doubtful | :unknown => {}
    }
  }

  cleared = Cleared(lossy, clean)
  var lossy_flows = Map<Place, Int>()
  for route in lossy_routes {
    for link in cleared.suspects(route) { lossy_flows.increment(link.place()) }
  }

  Evidence { cleared, lossy_flows }
}

// The lossy streams of a lossy flow, or the clean streams of a clean one.
fn deciding_streams(flow: Flow, route: Route) -> List<Carried> {
  claim every one in result {
    one.route == route and (has_lossy(flow, one.stream) or has_clean(flow, one.stream))
  }

  claim every name: Str {
    if has_lossy(flow, name) or has_clean(flow, name) {
      any one in result { one.stream == name }
    }
  }

  var found = List<Carried>()
  for stream in flow.streams {
    if (flow.rating, stream.rating) is (:clean, :clean) | (:lossy(_, _), :lossy(_, _)) {
      found.push(Carried { stream: stream.name.value, route })
    }
  }

  found
}
