// Turns flows, whose intervals differ from one receiver to the next, into findings for each second.
part proofs/seconds

import ./evidence { Evidence, evidence_at }
import ./fault_rule { is_found }
import ./faults { Finding, Loss }
import ./flow_rule { can_hold_loss }
import ./flows { Flow }
import ./reports { Span }
import ./second_rule {
  are_in_order, is_cleared, is_cleared_by, is_loss_of, is_lossy_within, is_supported, is_working,
  spares_clean, spares_working_relays,
}
import ./timing { likely_seconds }
import ./whereabouts { Whereabouts }

// The findings for each second of `period`. `flows` needs every flow that overlaps one that
// overlaps the period.
pub fn findings(flows: [Flow], whereabouts: Whereabouts, period: Span) -> List<List<Finding>> {
  claim result.size == period.seconds()
  claim every at, found in result {
    every finding in found { is_supported(finding, flows, whereabouts, period.start + at) }
  }

  // Nobody is blamed for a link that a clean flow cleared in that same second.
  claim every at, found in result {
    every finding in found { spares_clean(finding, flows, whereabouts, period.start + at) }
  }

  // A relay isn't blamed while a stream of a name that its users lost came through it clean.
  claim every at, found in result {
    every finding in found {
      spares_working_relays(finding, flows, whereabouts, period.start + at)
    }
  } by {
    working_is_cleared(flows, whereabouts, period.start + at)
  }

  // A lossy flow within the period is never dropped. It's put in seconds that can hold its loss.
  claim every flow in flows {
    if is_lossy_within(flow, period) {
      any seconds: List<Int> {
        not seconds.is_empty()
          and are_in_order(seconds)
          and can_hold_loss(seconds, flow)
          and every second in seconds {
            period.has(second) and any finding in result[second - period.start] {
              any loss in finding.losses { is_loss_of(loss, flow, whereabouts, second) }
            }
          }
      }
    }
  }

  (losses, evidence) = losses_by_second(flows, whereabouts, period)
  var all = List<List<Finding>>()
  for at, lost in losses {
    invariant all.size == at

    invariant every i, found in all {
      every loss in losses[i] { is_found(loss, found) }
    }

    all.push(
      if lost.is_empty() { [] } else { faults.diagnose(evidence[period.start + at].cleared, lost) }
    )
  }

  all
}

// Also returns the evidence for each second that has a loss.
fn losses_by_second(
  flows: [Flow],
  whereabouts: Whereabouts,
  period: Span,
) -> (List<List<Loss>>, Map<Int, Evidence>) {
  claim result.0.size == period.seconds() and are_losses(result.0, flows, whereabouts, period)
  claim every flow in flows {
    if is_lossy_within(flow, period) { is_placed(flow, result.0, whereabouts, period) }
  }

  claim is_evidence(result.1, flows, whereabouts)

  var losses = List.filled(period.seconds(), List<Loss>())
  var evidence = Map<Int, Evidence>()
  for done, flow in flows {
    invariant every earlier in flows[..done] {
      if is_lossy_within(earlier, period) { is_placed(earlier, losses, whereabouts, period) }
    }

    :lossy(percent, _) = flow.rating else continue
    if flow.span.overlap(period) == 0 { continue }
    for second in flow.span.start..flow.span.end {
      if not evidence.has(second) { evidence[second] = evidence_at(flows, whereabouts, second) }
    }

    likely = likely_seconds(flow, whereabouts, evidence)
    add_losses(edit losses, likely, flow, percent, whereabouts, period)
    prove if is_lossy_within(flow, period) { is_placed(flow, losses, whereabouts, period) } by {
      prove every second in likely {
        route = whereabouts.route(flow, second)
        losses[second - period.start].has(Loss { route, percent })
      }
    }
  }

  (losses, evidence)
}

fn add_losses(
  edit losses: List<List<Loss>>,
  seconds: [Int],
  flow: Flow,
  percent: Int,
  whereabouts: Whereabouts,
  period: Span,
) {
  claim has_added(old losses, losses, seconds, flow, percent, whereabouts, period)
  proved require losses.size == period.seconds()

  for second in seconds {
    if not period.has(second) { continue }
    losses[second - period.start].push(Loss { route: whereabouts.route(flow, second), percent })
  }
}
