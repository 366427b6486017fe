// What an analysis has to be, given the saved reports. None of this runs.
import ./analysis { Degraded }
import ./causes { Cause }
import ./flow_rule
import ./flows { StreamId }
import ./reports { Report }
import ./state { State }

pub spec fn seconds_of(name: Str, degraded: [Degraded]) -> Int {
  degraded.sum(one => if one.participant == name { one.seconds } else { 0 })
}

// Whether a sender has saved a report of this second with an active stream, which the receiver has
// reported as active for every second of that report.
pub spec fn was_owed_packets(state: State, call: Str, receiver: Str, second: Int) -> Bool {
  opaque
  any id: StreamId {
    any report: Report {
      is_saved(state, call, id.0, report)
        and report.span.meets(second, second + 1)
        and any sent in report.sent { sent.stream == id.1 and sent.state == :active }
        and every other in report.span.start..report.span.end {
          was_receiving(state, call, receiver, id, other)
        }
    }
  }
}

pub spec fn was_receiving(
  state: State,
  call: Str,
  receiver: Str,
  id: StreamId,
  second: Int,
) -> Bool {
  any report: Report {
    is_saved(state, call, receiver, report) and flow_rule.hears(report, id, second)
  }
}

pub spec fn is_saved(state: State, call: Str, name: Str, report: Report) -> Bool {
  opaque
  any key: (Text, Text, Int) {
    key.0 == call and key.1 == name and state.reports.row(key) == report
  }
}

// Whether the minute's saved seconds are now just `degraded`, and no other minute's have changed.
pub spec fn has_replaced(
  before: State,
  after: State,
  call: Str,
  minute: Int,
  degraded: [Degraded],
) -> Bool {
  every whose: (Text, Int, Text) {
    tallied(after, whose)
      == if whose.0 == call and whose.1 == minute {
        seconds_of(whose.2, degraded)
      } else {
        tallied(before, whose)
      }
  }
}

// The seconds that are saved for a call, a minute and a participant, over all causes.
pub spec fn tallied(state: State, whose: (Text, Int, Text)) -> Int {
  Cause.all.sum(cause => state.tallies.row((whose.0, whose.1, whose.2, cause.name))?.seconds else 0)
}
