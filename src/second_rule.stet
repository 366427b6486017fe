// What each second's findings have to be, given the flows and the attachments. None of this runs.
import ./fault_rule { is_right }
import ./faults { Finding, Loss }
import ./flow_rule { had_packets }
import ./flows { Flow }
import ./network { Cleared, Link }
import ./reports { Span }
import ./whereabouts { Whereabouts }

// Whether the finding's losses are those of lossy flows in this second, and it's right about them,
// given just the links that this second's clean flows cleared.
pub spec fn is_supported(
  finding: Finding,
  flows: [Flow],
  whereabouts: Whereabouts,
  second: Int,
) -> Bool {
  every loss in finding.losses {
    any flow in flows { is_loss_of(loss, flow, whereabouts, second) }
  }
    and any cleared: Cleared {
      is_cleared_by(cleared, flows, whereabouts, second) and is_right(finding, cleared)
    }
}

pub spec fn spares_clean(
  finding: Finding,
  flows: [Flow],
  whereabouts: Whereabouts,
  second: Int,
) -> Bool {
  every links in finding.explanations {
    every link in links { not is_cleared(link, flows, whereabouts, second) }
  }
}

pub spec fn spares_working_relays(
  finding: Finding,
  flows: [Flow],
  whereabouts: Whereabouts,
  second: Int,
) -> Bool {
  every links in finding.explanations {
    every link in links {
      if link is :relay(relay) { not is_working(relay, flows, whereabouts, second) }
    }
  }
}

pub spec fn is_working(relay: Int, flows: [Flow], whereabouts: Whereabouts, second: Int) -> Bool {
  any name: Str {
    any flow in flows {
      has_clean(flow, name) and has_end_on(flow, relay, whereabouts, second)
    }
      and any flow in flows {
        has_lossy(flow, name) and has_end_on(flow, relay, whereabouts, second)
      }
  }
}

// This goes by the attachments alone, so that it can't share a mistake about what a route crosses.
spec fn has_end_on(flow: Flow, relay: Int, whereabouts: Whereabouts, second: Int) -> Bool {
  flow.span.start <= second < flow.span.end and any end in [flow.sender, flow.receiver] {
    whereabouts.relays.get((end, second)) is some(some(known)) and known == relay
  }
}

pub spec fn is_loss_of(loss: Loss, flow: Flow, whereabouts: Whereabouts, second: Int) -> Bool {
  flow.span.start <= second < flow.span.end
    and flow.rating is :lossy(percent, _)
    and loss.percent == percent
    and had_packets(flow, second)
    and loss.route == whereabouts.route(flow, second)
}

pub spec fn is_cleared_by(
  cleared: Cleared,
  flows: [Flow],
  whereabouts: Whereabouts,
  second: Int,
) -> Bool {
  every link: Link {
    cleared.links.has(link) == is_cleared(link, flows, whereabouts, second)
  }
}

// Whether a stream that was clean on the link has the name of one that was lossy on it.
pub spec fn is_cleared(link: Link, flows: [Flow], whereabouts: Whereabouts, second: Int) -> Bool {
  any name: Str {
    any flow in flows {
      has_clean(flow, name) and crosses(flow, link, whereabouts, second)
    }
      and any flow in flows {
        has_lossy(flow, name) and crosses(flow, link, whereabouts, second)
      }
  }
}

pub spec fn is_only_loss(
  name: Str,
  link: Link,
  flows: [Flow],
  whereabouts: Whereabouts,
  second: Int,
) -> Bool {
  every flow in flows {
    every stream in flow.streams {
      if stream.rating is :lossy(_, _) and crosses(flow, link, whereabouts, second) {
        stream.name.value == name
      }
    }
  }
}

pub spec fn crosses(flow: Flow, link: Link, whereabouts: Whereabouts, second: Int) -> Bool {
  flow.span.start <= second < flow.span.end and whereabouts.route(flow, second).crosses(link)
}

pub spec fn has_clean(flow: Flow, name: Str) -> Bool {
  flow.rating == :clean
    and any stream in flow.streams { stream.name.value == name and stream.rating == :clean }
}

pub spec fn has_lossy(flow: Flow, name: Str) -> Bool {
  flow.rating is :lossy(_, _)
    and any stream in flow.streams { stream.name.value == name and stream.rating is :lossy(_, _) }
}

pub spec fn is_lossy_within(flow: Flow, period: Span) -> Bool {
  flow.rating is :lossy(_, _) and period.start <= flow.span.start and flow.span.end <= period.end
}

// No second is listed twice, so its packets can't count twice.
pub spec fn are_in_order(seconds: [Int]) -> Bool {
  every later in 0..seconds.size {
    every earlier in 0..later { seconds[earlier] < seconds[later] }
  }
}
