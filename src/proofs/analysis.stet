// Traces each loss that `analyze` finds back to the saved reports.
part of analysis

spec fn are_distinct(names: [Text]) -> Bool {
  every later in 0..names.size {
    every earlier in 0..later { names[earlier] != names[later] }
  }
}

spec fn counts_each(degraded: [Degraded], found: [List<Finding>], participants: [Text]) -> Bool {
  every number, name in participants {
    seconds_of(name, degraded) == found.count(findings => is_degraded(findings, number))
  } and every name: Text { participants.has(name) or seconds_of(name, degraded) == 0 }
}

spec fn summarizes_each(
  all: Map<Text, Summary>,
  found: [List<Finding>],
  participants: [Text],
) -> Bool {
  every number, name in participants {
    degraded_of(name, all) == found.count(findings => is_degraded(findings, number))
  } and every name: Text { participants.has(name) or not all.has(name) }
}

spec fn are_saved(outputs: [Output], state: State, call: Str) -> Bool {
  every output in outputs { is_saved(state, call, output.name, output.report) }
}

spec fn is_owed(flow: Flow, state: State, call: Str, participants: [Text]) -> Bool {
  flow.rating is not :lossy(_, _)
    or (participants.get(flow.receiver) is some(name)
      and every second in flow.span.start..flow.span.end {
        was_owed_packets(state, call, name, second)
      })
}

spec fn are_owed(
  found: [List<Finding>],
  state: State,
  call: Str,
  participants: [Text],
  period: Span,
) -> Bool {
  every at, findings in found {
    every finding in findings {
      every loss in finding.losses {
        participants.get(loss.route.receiver) is some(name)
          and was_owed_packets(state, call, name, period.start + at)
      }
    }
  }
}

proof fn only_owed_seconds_count(
  number: Int,
  found: [List<Finding>],
  state: State,
  call: Str,
  participants: [Text],
  period: Span,
) {
  require 0 <= number < participants.size, found.size == period.end - period.start
  require are_owed(found, state, call, participants, period)
  claim found.count(findings => is_degraded(findings, number))
    <= range_list(period.start, period.end)
      .count(second => was_owed_packets(state, call, participants[number], second))
}
