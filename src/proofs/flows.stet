// What the proof of `flows_to` keeps track of.
part of flows

spec fn counts_of(tracks: Map<StreamId, Track>, id: StreamId) -> [Count] {
  if tracks.get(id) is some(track) { track.counts } else { [] }
}

spec fn is_keyed(flows: Map<(Int, Span), Flow>, receiver: Int) -> Bool {
  every key, flow in flows {
    key == (flow.sender, flow.span) and flow.receiver == receiver
  }
}

// No flow is dropped or made better, and each has its old rating or one of the stream's.
spec fn only_worsens(
  before: Map<(Int, Span), Flow>,
  after: Map<(Int, Span), Flow>,
  sender: Int,
  sent: [Count],
  received: [Count],
) -> Bool {
  every key, was in before {
    after.get(key) is some(now) and is_as_bad(now.rating, was.rating)
  }
    and every key, now in after {
      before.get(key)?.rating == now.rating or any at, got in received {
        now.sender == sender
          and now.span == got.span
          and loss_rule.is_rating(sent, received, at, now.rating)
      }
    }
}

// No flow drops a stream, and any that it gains is this one.
spec fn only_lists(
  before: Map<(Int, Span), Flow>,
  after: Map<(Int, Span), Flow>,
  sender: Int,
  name: Str,
  sent: [Count],
  received: [Count],
) -> Bool {
  every key, was in before {
    after.get(key) is some(now) and every one in was.streams { now.streams.has(one) }
  }
    and every key, now in after {
      every one in now.streams {
        (before.get(key) is some(was) and was.streams.has(one))
          or (now.sender == sender
            and one.name.value == name
            and flow_rule.is_judged(one, now.span, sent, received))
      }
    }
}

// Whether the flows take in a stream's first `count` intervals.
spec fn has_ratings(
  flows: Map<(Int, Span), Flow>,
  sender: Int,
  name: Str,
  sent: [Count],
  received: [Count],
  count: Int,
  window: Span,
) -> Bool {
  every at, got in received {
    every rating: Rating {
      if at < count
          and got.span.meets(window.start, window.end)
          and loss_rule.is_rating(sent, received, at, rating) {
        flows.get((sender, got.span)) is some(flow)
          and is_as_bad(flow.rating, rating)
          and flow_rule.lists(flow, name, rating)
      }
    }
  }
}

spec fn Outputs.has_judged(
  self,
  flows: Map<(Int, Span), Flow>,
  heard: [Report],
  window: Span,
  id: StreamId,
) -> Bool {
  (sent, received) = (sent_counts(@added, id), heard_counts(heard, id))
  sent.is_empty()
    or (@senders.get(id.0) is some(sender)
      and has_ratings(flows, sender, id.1, sent, received, received.size, window))
}

proof fn judged_misses_nothing(
  outputs: Outputs,
  flows: Map<(Int, Span), Flow>,
  listed: [Flow],
  receiver: Int,
  heard: [Report],
  window: Span,
) {
  require is_keyed(flows, receiver), every _, flow in flows { listed.has(flow) }
  require every id: StreamId { outputs.has_judged(flows, heard, window, id) }
  claim misses_nothing(listed, receiver, outputs.added, heard, window)

  prove every id: StreamId {
    flow_rule.takes_in(listed, receiver, outputs.added, heard, window, id)
  } by {
    if sent_counts(outputs.added, id).is_empty() {
      unsent_is_unknown(sent_counts(outputs.added, id), heard_counts(heard, id))
    }
  }
}

proof fn unsent_is_unknown(sent: [Count], received: [Count]) {
  require sent.is_empty()
  claim every at in 0..received.size {
    every rating: Rating {
      if loss_rule.is_rating(sent, received, at, rating) { rating == :unknown }
    }
  }
}

proof fn founded_was_active(flow: Flow, outputs: [Output], heard: [Report]) {
  require is_founded(flow, outputs, heard) and flow.rating != :unknown
  claim was_active(flow, outputs, heard)

  prove every id: StreamId {
    every at in 0..heard_counts(heard, id).size {
      if flow_rule.is_rating_of(flow, outputs, heard, id, at) { was_active(flow, outputs, heard) }
    }
  } by {
    active_in_reports(flow, outputs, heard, id, heard_counts(heard, id)[at])
  }
}

proof fn active_in_reports(
  flow: Flow,
  outputs: [Output],
  heard: [Report],
  id: StreamId,
  count: Count,
) {
  require heard_counts(heard, id).has(count), count.span == flow.span
  require streams.was_active(sent_counts(outputs, id), count), is_sender(outputs, id.0, flow.sender)
  claim was_active(flow, outputs, heard)

  heard_was_listed(heard, id, count)
  sent_is_as_listed(outputs, id)
}

proof fn founded_was_heard(flow: Flow, outputs: [Output], heard: [Report]) {
  require is_founded(flow, outputs, heard)
  claim was_heard_if_lossy(flow, outputs, heard)

  prove every id: StreamId {
    every at in 0..heard_counts(heard, id).size {
      every second in flow.span.start..flow.span.end {
        if flow_rule.is_rating_of(flow, outputs, heard, id, at) and flow.rating is :lossy(_, _) {
          flow_rule.was_heard(flow.sender, second, outputs, heard)
        }
      }
    }
  } by {
    if sent_counts(outputs, id).first_where(count => count.span.meets(second, second + 1))
        is some(source) {
      heard_in_reports(flow.sender, second, outputs, heard, id, source)
    }
  }
}

proof fn heard_in_reports(
  sender: Int,
  second: Int,
  outputs: [Output],
  heard: [Report],
  id: StreamId,
  source: Count,
) {
  require sent_counts(outputs, id).has(source), is_sender(outputs, id.0, sender)
  require source.state == :active, source.span.meets(second, second + 1)
  require loss_rule.is_active_in(heard_counts(heard, id), source.span.start, source.span.end)
  claim flow_rule.was_heard(sender, second, outputs, heard)

  prove every count in heard_counts(heard, id) {
    every other in count.span.start..count.span.end {
      if count.state == :active {
        any report in heard { flow_rule.hears(report, id, other) }
      }
    }
  } by {
    heard_was_listed(heard, id, count)
  }
}

proof fn heard_was_listed(heard: [Report], id: StreamId, count: Count) {
  require heard_counts(heard, id).has(count)
  claim any report in heard {
    report.span == count.span and any got in report.received {
      got.sender == id.0 and got.stream == id.1 and got.state == count.state
    }
  }
}

proof fn sent_is_as_listed(outputs: [Output], id: StreamId) {
  claim every count in sent_counts(outputs, id) {
    any output in outputs {
      output.name == id.0
        and output.report.span == count.span
        and any sent in output.report.sent { sent.stream == id.1 }
    }
  }

  claim every output in outputs {
    every sent in output.report.sent {
      if output.name == id.0 and sent.stream == id.1 {
        sent_counts(outputs, id)
          .has(Count { span: output.report.span, packets: sent.packets, state: sent.state })
      }
    }
  }
}
