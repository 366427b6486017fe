// How far away a report can change a minute's ratings. None of this runs.
part proofs/reach

import ./flow_rule { heard_counts, is_rating_of, sent_counts }
import ./flows { Flow, Output, StreamId }
import ./loss_rule { during, is_run, is_rating, run_shortfall, shortfall, smallest_shortfall }
import ./reports { Report, Second, Span }
import ./state { State }
import ./streams { Count, is_in_order, Rating }

// `longest` is the call's longest interval.
pub spec fn is_in_reach(span: Span, period: Span, longest: Int) -> Bool {
  span.meets(period.start - 3 * longest - 30, period.end + 3 * longest + 30)
}

// Whether a flow in `span` could share a second with a loss that overlaps the period.
pub spec fn bears_on(span: Span, period: Span, longest: Int) -> Bool {
  any loss: Span {
    loss.end - loss.start <= longest
      and loss.meets(period.start, period.end)
      and loss.meets(span.start, span.end)
  }
}

pub spec fn longest_of(state: State, call: Str) -> Int {
  if state.calls.row(call) is some(row) { row.longest_interval } else { 0 }
}

// The senders' reports, and one receiver's.
pub data History { outputs: List<Output>, heard: List<Report> }

// Adding or leaving out reports that are out of a period's reach changes no rating that bears on
// it.
pub proof fn reach_is_enough(
  a: History,
  b: History,
  period: Span,
  longest: Size,
  flow: Flow,
  id: StreamId,
  at: Int,
) {
  require is_orderly(a, id, longest),
    is_orderly(b, id, longest),
    agree_in_reach(a, b, period, longest)
  require bears_on(flow.span, period, longest), flow.rating != :unknown
  require is_rating_of(flow, a.outputs, a.heard, id, at)
  claim any other in 0..heard_counts(b.heard, id).size {
    is_rating_of(flow, b.outputs, b.heard, id, other)
  }

  spec (start, end) = (period.start - 3 * longest - 30, period.end + 3 * longest + 30)
  spec (sent_a, sent_b) = (sent_counts(a.outputs, id), sent_counts(b.outputs, id))
  spec (heard_a, heard_b) = (heard_counts(a.heard, id), heard_counts(b.heard, id))
  counts_are_kept(a, b, id, start, end)
  counts_are_kept(b, a, id, start, end)
  if heard_b.find_where(got => got == heard_a[at]) is some(other) {
    rating_is_local(
      Site { sent: sent_a, received: heard_a, at },
      Site { sent: sent_b, received: heard_b, at: other },
      longest,
      flow.rating,
    )
    prove loss_rule.has_second(sent_b, flow.span.start)
    prove flow_rule.is_sender(b.outputs, id.0, flow.sender)
  }
}

// Whether the stream's intervals don't overlap, and none is longer than `longest`.
pub spec fn is_orderly(history: History, id: StreamId, longest: Int) -> Bool {
  (sent, heard) = (sent_counts(history.outputs, id), heard_counts(history.heard, id))
  is_in_order(sent)
    and is_in_order(heard)
    and last_at_most(sent, longest)
    and last_at_most(heard, longest)
}

pub spec fn last_at_most(counts: [Count], seconds: Int) -> Bool {
  every count in counts { count.span.end - count.span.start <= seconds }
}

// Whether both have the same reports within reach, and give each sender the same number.
pub spec fn agree_in_reach(a: History, b: History, period: Span, longest: Int) -> Bool {
  every report: Report {
    if is_in_reach(report.span, period, longest) { a.heard.has(report) == b.heard.has(report) }
  }
    and every output: Output {
      if is_in_reach(output.report.span, period, longest) {
        a.outputs.has(output) == b.outputs.has(output)
      }
    }
    and every one in a.outputs {
      every other in b.outputs {
        if one.name == other.name { one.sender == other.sender }
      }
    }
}

// Whether a change leaves each call's longest interval no shorter than it was, or than a new
// report.
pub spec fn keeps_longest(before: State, after: State) -> Bool {
  every call: Text { longest_of(after, call) >= longest_of(before, call) }
    and every key: (Text, Text, Int) {
      if before.reports.row(key) is none and after.reports.row(key) is some(report) {
        report.span.start == key.2
          and report.span.end - report.span.start <= longest_of(after, key.0)
      }
    }
}

// Whether a change marks every minute that's in reach of a report or an attachment that it saves.
pub spec fn marks_stale(before: State, after: State) -> Bool {
  every key: (Text, Text, Int) {
    if before.reports.row(key) is none and after.reports.row(key) is some(report) {
      is_marked(
        before,
        after,
        key.0,
        report.span,
        max(longest_of(before, key.0), report.span.end - report.span.start),
      )
    }
  }
    and every key: (Text, Int, Text, Text) {
      every span: Span {
        if after.attachments.row(key) != before.attachments.row(key)
            and span.start == key.1
            and after.attachments.row(key) == span.end {
          is_marked(before, after, key.0, span, longest_of(before, key.0))
        }
      }
    }
}

pub spec fn is_marked(before: State, after: State, call: Str, span: Span, longest: Int) -> Bool {
  every minute: Span {
    if minute.is_minute() and is_in_reach(span, minute, longest) {
      revision_of(after, call, minute.start) is some(now)
        and if revision_of(before, call, minute.start) is some(was) { now > was }
    }
  }
}

pub spec fn revision_of(state: State, call: Str, minute: Second) -> Int? {
  state.stale.row((call, minute))?.revision
}

// Whether every minute that was stale still is, at no earlier a revision.
pub spec fn stays_stale(before: State, after: State) -> Bool {
  every key: (Text, Int) {
    if before.stale.row(key) is some(was) {
      after.stale.row(key) is some(now) and now.revision >= was.revision
    }
  }
}
