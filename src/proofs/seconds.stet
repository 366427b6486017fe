// What the proof of `findings` keeps track of.
part of seconds

spec fn are_losses(
  losses: [List<Loss>],
  flows: [Flow],
  whereabouts: Whereabouts,
  period: Span,
) -> Bool {
  every at, lost in losses {
    every loss in lost {
      any flow in flows { is_loss_of(loss, flow, whereabouts, period.start + at) }
    }
  }
}

spec fn is_placed(
  flow: Flow,
  losses: [List<Loss>],
  whereabouts: Whereabouts,
  period: Span,
) -> Bool {
  any seconds: List<Int> { is_placed_in(seconds, flow, losses, whereabouts, period) }
}

spec fn is_placed_in(
  seconds: [Int],
  flow: Flow,
  losses: [List<Loss>],
  whereabouts: Whereabouts,
  period: Span,
) -> Bool {
  not seconds.is_empty()
    and are_in_order(seconds)
    and can_hold_loss(seconds, flow)
    and every second in seconds {
      losses.get(second - period.start) is some(lost)
        and any loss in lost { is_loss_of(loss, flow, whereabouts, second) }
    }
}

spec fn is_evidence(evidence: Map<Int, Evidence>, flows: [Flow], whereabouts: Whereabouts) -> Bool {
  every second, seen in evidence { is_cleared_by(seen.cleared, flows, whereabouts, second) }
}

spec fn has_added(
  before: [List<Loss>],
  after: [List<Loss>],
  seconds: [Int],
  flow: Flow,
  percent: Int,
  whereabouts: Whereabouts,
  period: Span,
) -> Bool {
  after.size == before.size and every at, lost in after {
    every loss: Loss {
      lost.has(loss)
        == (before[at].has(loss) or any second in seconds {
          second == period.start + at
            and loss.route == whereabouts.route(flow, second)
            and loss.percent == percent
        })
    }
  }
}

proof fn working_is_cleared(flows: [Flow], whereabouts: Whereabouts, second: Int) {
  claim every relay: Int {
    if is_working(relay, flows, whereabouts, second) {
      is_cleared(:relay(relay), flows, whereabouts, second)
    }
  }
}
