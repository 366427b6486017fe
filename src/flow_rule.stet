// What one receiver's flows have to be, given the reports. None of this runs.
import ./flows { Flow, Judged, Output, StreamId }
import ./loss_rule
import ./reports { Received, Report, Sent, Span }
import ./streams { Count, is_as_bad, Rating }

pub spec fn is_founded(flow: Flow, outputs: [Output], heard: [Report]) -> Bool {
  any id: StreamId {
    any at in 0..heard_counts(heard, id).size { is_rating_of(flow, outputs, heard, id, at) }
  }
}

// Whether the flow is what the rule makes of interval `at` of the stream `id`.
pub spec fn is_rating_of(
  flow: Flow,
  outputs: [Output],
  heard: [Report],
  id: StreamId,
  at: Int,
) -> Bool {
  received = heard_counts(heard, id)
  0 <= at < received.size
    and is_sender(outputs, id.0, flow.sender)
    and received[at].span == flow.span
    and loss_rule.is_rating(sent_counts(outputs, id), received, at, flow.rating)
}

// Whether each stream that the flow lists is right about the sender's stream of that name.
pub spec fn lists_truly(flow: Flow, outputs: [Output], heard: [Report]) -> Bool {
  every stream in flow.streams {
    any id: StreamId {
      id.1 == stream.name.value
        and is_sender(outputs, id.0, flow.sender)
        and is_judged(stream, flow.span, sent_counts(outputs, id), heard_counts(heard, id))
    }
  }
}

// Whether it has the sender's counts, and what the rule makes of the receiver's interval `span`.
pub spec fn is_judged(stream: Judged, span: Span, sent: [Count], received: [Count]) -> Bool {
  stream.sent.counts == sent and any at, got in received {
    got.span == span and loss_rule.is_rating(sent, received, at, stream.rating)
  }
}

// Whether enough of each of the flow's lossy streams was sent in these seconds for all that it
// lost.
pub spec fn can_hold_loss(seconds: [Int], flow: Flow) -> Bool {
  every stream in flow.streams {
    if stream.rating is :lossy(_, lost) {
      loss_rule.can_hold_loss(seconds, stream.sent.counts, lost)
    }
  }
}

// Whether any of the flow's lossy streams wasn't silent in this second.
pub spec fn had_packets(flow: Flow, second: Int) -> Bool {
  any stream in flow.streams {
    stream.rating is :lossy(_, _) and loss_rule.has_packets(stream.sent.counts, second)
  }
}

pub spec fn lists(flow: Flow, name: Str, rating: Rating) -> Bool {
  any stream in flow.streams { stream.name.value == name and stream.rating == rating }
}

// Whether each rating that the rule gives in `window` is listed by a flow that's at least as bad.
pub spec fn misses_nothing(
  flows: [Flow],
  receiver: Int,
  outputs: [Output],
  heard: [Report],
  window: Span,
) -> Bool {
  every id: StreamId { takes_in(flows, receiver, outputs, heard, window, id) }
}

pub spec fn takes_in(
  flows: [Flow],
  receiver: Int,
  outputs: [Output],
  heard: [Report],
  window: Span,
  id: StreamId,
) -> Bool {
  (sent, received) = (sent_counts(outputs, id), heard_counts(heard, id))
  every at, got in received {
    every rating: Rating {
      if got.span.meets(window.start, window.end)
          and rating != :unknown
          and loss_rule.is_rating(sent, received, at, rating) {
        any flow in flows {
          is_sender(outputs, id.0, flow.sender)
            and flow.receiver == receiver
            and flow.span == got.span
            and is_as_bad(flow.rating, rating)
            and lists(flow, id.1, rating)
        }
      }
    }
  }
}

// Whether the receiver reported one of the sender's streams as active for the flow's interval, and
// the sender reported that stream for every second of it, and never as muted or paused.
pub spec fn was_active(flow: Flow, outputs: [Output], heard: [Report]) -> Bool {
  any report in heard {
    report.span == flow.span and any got in report.received {
      got.state == :active
        and is_sender(outputs, got.sender, flow.sender)
        and was_sent(got.sender, got.stream, flow.span, outputs)
    }
  }
}

pub spec fn was_sent(name: Str, stream: Str, span: Span, outputs: [Output]) -> Bool {
  every second in span.start..span.end {
    any output in outputs {
      output.name == name
        and output.report.span.meets(second, second + 1)
        and any sent in output.report.sent { sent.stream == stream }
    }
  }
    and every output in outputs {
      every sent in output.report.sent {
        if output.name == name
            and sent.stream == stream
            and output.report.span.meets(span.start, span.end) {
          sent.state == :active
        }
      }
    }
}

pub spec fn was_heard_if_lossy(flow: Flow, outputs: [Output], heard: [Report]) -> Bool {
  every second in flow.span.start..flow.span.end {
    if flow.rating is :lossy(_, _) { was_heard(flow.sender, second, outputs, heard) }
  }
}

// Whether the sender reported a stream as active in this second, and the receiver did for every
// second of that report.
pub spec fn was_heard(sender: Int, second: Int, outputs: [Output], heard: [Report]) -> Bool {
  any id: StreamId {
    is_sender(outputs, id.0, sender) and any output in outputs {
      output.name == id.0
        and output.report.span.meets(second, second + 1)
        and any sent in output.report.sent { sent.stream == id.1 and sent.state == :active }
        and every other in output.report.span.start..output.report.span.end {
          any report in heard { hears(report, id, other) }
        }
    }
  }
}

pub spec fn hears(report: Report, id: StreamId, second: Int) -> Bool {
  report.span.meets(second, second + 1) and any got in report.received {
    got.sender == id.0 and got.stream == id.1 and got.state == :active
  }
}

pub spec fn is_sender(outputs: [Output], name: Str, sender: Int) -> Bool {
  any output in outputs { output.name == name and output.sender == sender }
}

// What the senders' reports say of one stream.
pub spec fn sent_counts(outputs: [Output], id: StreamId) -> [Count] {
  outputs.flat_map(output => sent_in(output.name, output.report.span, output.report.sent, id))
}

pub spec fn sent_in(name: Str, span: Span, listed: [Sent], id: StreamId) -> [Count] {
  listed
    .filter(sent => name == id.0 and sent.stream == id.1)
    .map(sent => Count { span, packets: sent.packets, state: sent.state })
}

// What a receiver's reports say of one stream.
pub spec fn heard_counts(heard: [Report], id: StreamId) -> [Count] {
  heard.flat_map(report => heard_in(report.span, report.received, id))
}

pub spec fn heard_in(span: Span, listed: [Received], id: StreamId) -> [Count] {
  listed
    .filter(got => got.sender == id.0 and got.stream == id.1)
    .map(got => Count { span, packets: got.packets, state: got.state })
}
