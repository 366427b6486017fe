// Who was on which relay, and so which route each flow took.
import ./flows { Flow }
import ./network { Route }
import ./reports { Span }

// Which relay each participant was on, by participant and second. It's none if two relays claim
// them, as in a handover, since their packets may have gone through either.
pub type Whereabouts { pub readonly relays: Map<(Int, Int), Int?> = Map() }

pub fn Whereabouts.new() -> Whereabouts { Whereabouts {} }

pub fn Whereabouts.add(edit self, participant: Int, relay: Int, span: Span) {
  for second in span.start..span.end {
    edit known = @relays.get_or_insert((participant, second), some(relay))
    if known != some(relay) { known = none }
  }
}

fn Whereabouts.relay_of(self, participant: Int, second: Int) -> Int? {
  try @relays.get((participant, second))
}

pub fn Whereabouts.route(self, flow: Flow, second: Int) -> Route {
  relays = (@relay_of(flow.sender, second), @relay_of(flow.receiver, second))
  Route { sender: flow.sender, receiver: flow.receiver, relays }
}
