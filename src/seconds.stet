// Turns flows, whose intervals differ from one receiver to the next, into findings for each second.
part proofs/seconds

import ./fault_rule { is_found, is_right }
import ./faults { Finding, Loss }
import ./flow_rule { had_packets, hold_loss }
import ./flows { Flow }
import ./network { Carried, Cleared, is_carried, Link, Place, Route }
import ./reports { Span }

// Which relay each participant was on, by participant and second. It's none if two relays claim
// them, as in a handover, since their packets may have gone through either.
pub type Whereabouts { relays: Map<(Int, Int), Int?> = Map() }

pub fn Whereabouts.new() -> Whereabouts { Whereabouts {} }

pub fn Whereabouts.add(edit self, participant: Int, relay: Int, span: Span) {
  for second in span.start..span.end {
    edit known = @relays.get_or_insert((participant, second), some(relay))
    if known != some(relay) { known = none }
  }
}

fn Whereabouts.relay_of(self, participant: Int, second: Int) -> Int? {
  try @relays.get((participant, second))
}

fn Whereabouts.route(self, flow: Flow, second: Int) -> Route {
  relays = (@relay_of(flow.sender, second), @relay_of(flow.receiver, second))
  Route { sender: flow.sender, receiver: flow.receiver, relays }
}

// What all of the flows say about one second. `support` counts the lossy flows that each place
// could be behind.
type Evidence { cleared: Cleared, support: Map<Place, Int> }

// The findings for each second of `period`. `flows` needs every flow that overlaps one that
// overlaps the period.
pub fn findings(flows: [Flow], whereabouts: Whereabouts, period: Span) -> List<List<Finding>> {
  claim result.size == period.seconds()
  claim every at, found in result {
    every finding in found { is_supported(finding, flows, whereabouts, period.start + at) }
  }

  // Nobody is blamed for a link that a clean flow cleared in that same second.
  claim every at, found in result {
    every finding in found { spares_clean(finding, flows, whereabouts, period.start + at) }
  }

  // A relay isn't blamed while a stream of a name that its users lost came through it clean.
  claim every at, found in result {
    every finding in found {
      spares_working_relays(finding, flows, whereabouts, period.start + at)
    }
  } by {
    working_is_cleared(flows, whereabouts, period.start + at)
  }

  // A lossy flow within the period is never dropped.
  claim every flow in flows {
    if is_lossy_within(flow, period) {
      any at, found in result {
        any finding in found {
          any loss in finding.losses { is_loss_of(loss, flow, whereabouts, period.start + at) }
        }
      }
    }
  }

  // And it's put in seconds that had enough packets for all that it lost.
  claim every flow in flows {
    if is_lossy_within(flow, period) {
      any seconds: List<Int> {
        are_in_order(seconds) and hold_loss(seconds, flow) and every second in seconds {
          period.has(second) and any finding in result[second - period.start] {
            any loss in finding.losses { is_loss_of(loss, flow, whereabouts, second) }
          }
        }
      }
    }
  }

  (losses, evidence) = losses_by_second(flows, whereabouts, period)
  var all = List<List<Finding>>()
  for at, lost in losses {
    invariant all.size == at

    invariant every i, found in all {
      every loss in losses[i] { is_found(loss, found) }
    }

    all.push(
      if lost.is_empty() { [] } else { faults.diagnose(evidence[period.start + at].cleared, lost) }
    )
  }

  all
}

// Also returns the evidence for each second that has a loss.
fn losses_by_second(
  flows: [Flow],
  whereabouts: Whereabouts,
  period: Span,
) -> (List<List<Loss>>, Map<Int, Evidence>) {
  claim result.0.size == period.seconds() and are_losses(result.0, flows, whereabouts, period)
  claim every flow in flows {
    if is_lossy_within(flow, period) { is_placed(flow, result.0, whereabouts, period) }
  }

  claim is_evidence(result.1, flows, whereabouts)

  var losses = List.filled(period.seconds(), List<Loss>())
  var evidence = Map<Int, Evidence>()
  for done, flow in flows {
    invariant every earlier in flows[..done] {
      if is_lossy_within(earlier, period) { is_placed(earlier, losses, whereabouts, period) }
    }

    :lossy(percent, _) = flow.rating else continue
    if flow.span.overlap(period) == 0 { continue }
    for second in flow.span.start..flow.span.end {
      if not evidence.has(second) { evidence[second] = evidence_at(flows, whereabouts, second) }
    }

    likely = likely_seconds(flow, whereabouts, evidence)
    add_losses(edit losses, likely, percent, period)
    prove if is_lossy_within(flow, period) { is_placed(flow, losses, whereabouts, period) } by {
      prove every (second, route) in likely {
        losses[second - period.start].has(Loss { route, percent })
      }

      prove is_placed_in(seconds_of(likely), flow, losses, whereabouts, period)
    }
  }

  (losses, evidence)
}

fn add_losses(edit losses: List<List<Loss>>, likely: [(Int, Route)], percent: Int, period: Span) {
  claim has_added(old losses, losses, likely, percent, period)
  proved require losses.size == period.seconds()

  for (second, route) in likely {
    if period.has(second) { losses[second - period.start].push(Loss { route, percent }) }
  }
}

fn evidence_at(flows: [Flow], whereabouts: Whereabouts, second: Int) -> Evidence {
  claim is_cleared_by(result.cleared, flows, whereabouts, second)

  // If only one kind of stream was lost on a link, no other kind can clear it.
  claim every link in result.cleared.links {
    every name: Str {
      if is_only_loss(name, link, flows, whereabouts, second) {
        any flow in flows {
          has_clean(flow, name) and crosses(flow, link, whereabouts, second)
        }
      }
    }
  }

  var lossy_routes = List<Route>(), lossy = List<Carried>(), clean = List<Carried>()
  for done, flow in flows {
    invariant are_sorted_out(lossy, clean, flows[..done], whereabouts, second)

    if not flow.span.has(second) { continue }
    route = whereabouts.route(flow, second)
    match flow.rating {
      :clean => clean.append(deciding_streams(flow, route))
      :lossy(_, _) => {
        lossy.append(deciding_streams(flow, route))
        lossy_routes.push(route)
      }
      :doubtful | :unknown => {}
    }
  }

  cleared = Cleared(lossy, clean)
  var support = Map<Place, Int>()
  for route in lossy_routes {
    for link in cleared.suspects(route) { support.increment(link.place()) }
  }

  Evidence { cleared, support }
}

// The lossy streams of a lossy flow, or the clean streams of a clean one.
fn deciding_streams(flow: Flow, route: Route) -> List<Carried> {
  claim every one in result {
    one.route == route and (has_lossy(flow, one.stream) or has_clean(flow, one.stream))
  }

  claim every name: Str {
    if has_lossy(flow, name) or has_clean(flow, name) {
      any one in result { one.stream == name }
    }
  }

  var found = List<Carried>()
  for stream in flow.streams {
    if (flow.rating, stream.rating) is (:clean, :clean) | (:lossy(_, _), :lossy(_, _)) {
      found.push(Carried { stream: stream.name.value, route })
    }
  }

  found
}

// A clean interval was clean throughout, but a lossy one only lost packets at some time. So a loss
// is put in the seconds when its best supported suspects weren't cleared. Otherwise a receiver
// whose interval began just before someone's uplink failed would be blamed for those first seconds.
// If those seconds are too few to have lost so much, the next best suspects' are taken too. Silent
// seconds are left out first, or the lack of anything to clear a link would draw the loss to them.
fn likely_seconds(
  flow: Flow,
  whereabouts: Whereabouts,
  evidence: Map<Int, Evidence>,
) -> List<(Int, Route)> {
  claim not result.is_empty() and hold_loss(seconds_of(result), flow)
  claim are_in_order(seconds_of(result))
  claim every (second, route) in result {
    flow.span.has(second) and had_packets(flow, second) and route == whereabouts.route(flow, second)
  }

  // Each suspect's support is the most that it has in any of the seconds.
  var options = List<(Int, Route, List<Place>)>(), support = Map<Place, Int>()
  for second in flow.span.start..flow.span.end {
    invariant every (when, how, _) in options {
      flow.span.has(when) and had_packets(flow, when) and how == whereabouts.route(flow, when)
    }

    invariant every later, option in options {
      option.0 < second and every earlier in 0..later { options[earlier].0 < option.0 }
    }

    if not flow.could_lose_at(second) { continue }
    route = whereabouts.route(flow, second)
    seen = evidence[second]
    places = seen.cleared.suspects(route).map(link => link.place())
    for place in places {
      support[place] = max(support.get(place) else 0, seen.support[place])
    }

    options.push((second, route, places))
  }

  for needed in reverse support.values().sorted() {
    likely = options.filter_map(((second, route, places)) => {
      fits = not route.is_known() or places.any(place => support[place] >= needed)
      if fits { (second, route) } else { none }
    })

    if are_enough(likely, flow) { return likely }
  }

  all = options.map(((second, route, _)) => (second, route))
  if not are_enough(all, flow) { panic("an interval loses no more than was sent in it") }
  all
}

fn are_enough(likely: [(Int, Route)], flow: Flow) -> Bool {
  not likely.is_empty() and flow.could_lose_all_in(seconds_of(likely))
}

fn seconds_of(likely: [(Int, Route)]) -> List<Int> { likely.map(((second, _)) => second) }

// Whether the finding's losses are those of lossy flows in this second, and it's right about them,
// given just the links that this second's clean flows cleared.
pub spec fn is_supported(
  finding: Finding,
  flows: [Flow],
  whereabouts: Whereabouts,
  second: Int,
) -> Bool {
  every loss in finding.losses {
    any flow in flows { is_loss_of(loss, flow, whereabouts, second) }
  }
    and any cleared: Cleared {
      is_cleared_by(cleared, flows, whereabouts, second) and is_right(finding, cleared)
    }
}

spec fn spares_clean(
  finding: Finding,
  flows: [Flow],
  whereabouts: Whereabouts,
  second: Int,
) -> Bool {
  every links in finding.explanations {
    every link in links { not is_cleared(link, flows, whereabouts, second) }
  }
}

spec fn spares_working_relays(
  finding: Finding,
  flows: [Flow],
  whereabouts: Whereabouts,
  second: Int,
) -> Bool {
  every links in finding.explanations {
    every link in links {
      if link is :relay(relay) { not is_working(relay, flows, whereabouts, second) }
    }
  }
}

spec fn is_working(relay: Int, flows: [Flow], whereabouts: Whereabouts, second: Int) -> Bool {
  any name: Str {
    any flow in flows {
      has_clean(flow, name) and has_end_on(flow, relay, whereabouts, second)
    }
      and any flow in flows {
        has_lossy(flow, name) and has_end_on(flow, relay, whereabouts, second)
      }
  }
}

// This goes by the attachments alone, so that it can't share a mistake about what a route crosses.
spec fn has_end_on(flow: Flow, relay: Int, whereabouts: Whereabouts, second: Int) -> Bool {
  flow.span.start <= second < flow.span.end and any end in [flow.sender, flow.receiver] {
    whereabouts.relays.get((end, second)) is some(some(known)) and known == relay
  }
}

pub spec fn is_loss_of(loss: Loss, flow: Flow, whereabouts: Whereabouts, second: Int) -> Bool {
  flow.span.start <= second < flow.span.end
    and flow.rating is :lossy(percent, _)
    and loss.percent == percent
    and had_packets(flow, second)
    and loss.route == whereabouts.route(flow, second)
}

spec fn is_cleared_by(
  cleared: Cleared,
  flows: [Flow],
  whereabouts: Whereabouts,
  second: Int,
) -> Bool {
  every link: Link {
    cleared.links.has(link) == is_cleared(link, flows, whereabouts, second)
  }
}

// Whether a stream that was clean on the link has the name of one that was lossy on it.
spec fn is_cleared(link: Link, flows: [Flow], whereabouts: Whereabouts, second: Int) -> Bool {
  any name: Str {
    any flow in flows {
      has_clean(flow, name) and crosses(flow, link, whereabouts, second)
    }
      and any flow in flows {
        has_lossy(flow, name) and crosses(flow, link, whereabouts, second)
      }
  }
}

spec fn is_only_loss(
  name: Str,
  link: Link,
  flows: [Flow],
  whereabouts: Whereabouts,
  second: Int,
) -> Bool {
  every flow in flows {
    every stream in flow.streams {
      if stream.rating is :lossy(_, _) and crosses(flow, link, whereabouts, second) {
        stream.name.value == name
      }
    }
  }
}

spec fn crosses(flow: Flow, link: Link, whereabouts: Whereabouts, second: Int) -> Bool {
  flow.span.start <= second < flow.span.end and whereabouts.route(flow, second).crosses(link)
}

spec fn has_clean(flow: Flow, name: Str) -> Bool {
  flow.rating == :clean
    and any stream in flow.streams { stream.name.value == name and stream.rating == :clean }
}

spec fn has_lossy(flow: Flow, name: Str) -> Bool {
  flow.rating is :lossy(_, _)
    and any stream in flow.streams { stream.name.value == name and stream.rating is :lossy(_, _) }
}

spec fn is_lossy_within(flow: Flow, period: Span) -> Bool {
  flow.rating is :lossy(_, _) and period.start <= flow.span.start and flow.span.end <= period.end
}

// No second is listed twice, so its packets can't count twice.
spec fn are_in_order(seconds: [Int]) -> Bool {
  every later in 0..seconds.size {
    every earlier in 0..later { seconds[earlier] < seconds[later] }
  }
}
