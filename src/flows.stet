// Compares one receiver's reports with what the others say they sent.
part proofs/flows

import ./flow_rule {
  heard_counts, heard_in, is_founded, is_sender, lists_truly, misses_nothing, sent_counts, sent_in,
  was_active, was_heard_if_lossy,
}
import ./loss_rule
import ./reports { Report, Span }
import ./streams { Comparison, Count, is_as_bad, Track, Rating }

// How all of one sender's streams fared on their way to one receiver, in one of the receiver's
// intervals. Participants are numbered.
pub data Flow {
  sender: Int,
  receiver: Int,
  span: Span,
  rating: Rating = :unknown,
  streams: List<Judged> = [],
}

// How one of a flow's streams fared. Names are shared, since a minute can have millions of these.
pub data Judged { name: Frozen<Text>, rating: Rating, sent: read Track }

// A flow is as bad as its worst stream.
fn Flow.add(edit self, take stream: Judged) {
  @rating = streams.worse(@rating, stream.rating)
  @streams.push(stream)
}

// Whether any of the lossy streams had packets to lose in this second.
pub fn Flow.could_lose_at(self, second: Int) -> Bool {
  @streams.any(stream => stream.rating is :lossy(_, _) and stream.sent.has_packets_at(second))
}

// Whether there are any seconds, and no stream lost more packets than were sent of it in them.
pub fn Flow.can_hold_loss(self, seconds: [Int]) -> Bool {
  claim result == (not seconds.is_empty() and flow_rule.can_hold_loss(seconds, self))

  not seconds.is_empty()
    and @streams.all(
      stream => stream.rating is not :lossy(_, lost) or stream.sent.can_hold_loss(seconds, lost)
    )
}

// A sender's name, and the name of one of their streams.
pub type StreamId = (Text, Text)

// One of a sender's reports, with their name and number.
pub data Output { name: Text, sender: Int, report: Report }

// What everyone sent. `added` is the reports that it was made from, and only proofs have it.
pub type Outputs {
  tracks: Map<StreamId, Track> = Map(),
  senders: Map<Text, Int> = Map(),
  stream_names: Map<Text, Frozen<Text>> = Map(),
  pub readonly added: ProofOnly<List<Output>> = proof_only([]),
}
  claim every id: StreamId { counts_of(@tracks, id) == sent_counts(@added, id) }
  claim every output in @added { @senders.has(output.name) }
  claim every name, sender in @senders { is_sender(@added, name, sender) }
  claim every name, shared in @stream_names { shared.value == name }

pub fn Outputs.new() -> Outputs {
  claim result.added.is_empty()

  Outputs {}
}

// Add each sender's reports in order of time.
pub fn Outputs.add(edit self, name: Str, sender: Int, report: Report) {
  claim @added == old @added + [Output { name, sender, report }]

  for at, sent in report.sent {
    invariant every id: StreamId {
      counts_of(@tracks, id)
        == sent_counts(@added, id) + sent_in(name, report.span, report.sent[..at], id)
    }

    count = Count { span: report.span, packets: sent.packets, state: sent.state }
    add_count(edit @tracks, name, sent.stream, count)
    @stream_names[sent.stream] = Frozen.of(sent.stream)
  }

  @senders[name] = sender
  @added = proof_only(@added + [Output { name, sender, report }])
}

fn inputs_of(heard: [Report]) -> Map<StreamId, Track> {
  claim every id: StreamId { counts_of(result, id) == heard_counts(heard, id) }

  var inputs = Map<StreamId, Track>()
  for done, report in heard {
    invariant every id: StreamId { counts_of(inputs, id) == heard_counts(heard[..done], id) }

    for at, got in report.received {
      invariant every id: StreamId {
        counts_of(inputs, id)
          == heard_counts(heard[..done], id) + heard_in(report.span, report.received[..at], id)
      }

      count = Count { span: report.span, packets: got.packets, state: got.state }
      add_count(edit inputs, got.sender, got.stream, count)
    }
  }

  inputs
}

fn add_count(edit tracks: Map<StreamId, Track>, name: Str, stream: Str, count: Count) {
  claim every id: StreamId {
    counts_of(tracks, id)
      == counts_of(old tracks, id) + if id.0 == name and id.1 == stream { [count] } else { [] }
  }

  tracks.get_or_insert((name, stream), Track()).push(count)
}

// The flows that overlap `window`. A stream that the receiver doesn't list isn't one that it was
// meant to get. `heard` is in order of time.
pub fn Outputs.flows_to(self, receiver: Int, heard: [Report], window: Span) -> List<Flow> {
  from self

  // A flow has the rule's rating of one of its streams, and none of its streams fared worse.
  claim every flow in result {
    flow.receiver == receiver and is_founded(flow, @added, heard)
  }

  claim misses_nothing(result, receiver, @added, heard, window)
  claim every flow in result { lists_truly(flow, @added, heard) }

  // Whatever that rule says, a flow is only judged on a stream that both ends reported as active.
  claim every flow in result {
    if flow.rating != :unknown { was_active(flow, @added, heard) }
  }

  // And it's only lossy if the receiver was listening whenever its packets may have been sent.
  claim every flow in result { was_heard_if_lossy(flow, @added, heard) }

  var flows = Map<(Int, Span), Flow>()
  inputs = inputs_of(heard)
  for id, received in inputs {
    invariant every _, flow in flows { is_founded(flow, @added, heard) }
    invariant every _, flow in flows { lists_truly(flow, @added, heard) }
    invariant every done: StreamId {
      if inputs.has(done) and not _rest.has(done) { @has_judged(flows, heard, window, done) }
    }

    prove counts_of(inputs, id) == received.counts
    sent = @tracks.get(id) else continue
    spec before = flows
    add_stream(edit flows, @senders[id.0], receiver, @stream_names[id.1], sent, received, window)
    prove every done: StreamId {
      if @has_judged(before, heard, window, done) { @has_judged(flows, heard, window, done) }
    }
  }

  prove every id: StreamId { @has_judged(flows, heard, window, id) }
  prove every _, flow in flows {
    if flow.rating != :unknown { was_active(flow, @added, heard) }
  } by {
    founded_was_active(flow, @added, heard)
  }

  prove every _, flow in flows { was_heard_if_lossy(flow, @added, heard) } by {
    founded_was_heard(flow, @added, heard)
  }

  // The order in which streams were first listed depends on how far back the reports were read. It
  // mustn't reach the timeline, or the answer would depend on which report came first.
  in_order = flows.values().sorted_by(flow => (flow.sender, flow.span.start))
  proof judged_misses_nothing(self, flows, in_order, receiver, heard, window)
  in_order
}

// Adds one of the sender's streams to each of their flows.
fn add_stream(
  edit flows: Map<(Int, Span), Flow>,
  sender: Int,
  receiver: Int,
  name: Frozen<Text>,
  sent: Track,
  received: Track,
  window: Span,
) {
  from sent

  proved require is_keyed(flows, receiver)
  claim is_keyed(flows, receiver)
    and only_worsens(old flows, flows, sender, sent.counts, received.counts)
  claim only_lists(old flows, flows, sender, name.value, sent.counts, received.counts)
  claim has_ratings(
    flows, sender, name.value, sent.counts, received.counts, received.counts.size, window,
  )

  comparison = Comparison(sent, received)
  for at, got in received.counts {
    invariant is_keyed(flows, receiver)
      and only_worsens(old flows, flows, sender, sent.counts, received.counts)
    invariant only_lists(old flows, flows, sender, name.value, sent.counts, received.counts)
    invariant has_ratings(flows, sender, name.value, sent.counts, received.counts, at, window)

    if got.span.overlap(window) == 0 { continue }
    rating = comparison.judge(at)
    empty = Flow { sender, receiver, span: got.span }
    flows.get_or_insert((sender, got.span), empty).add(Judged { name, rating, sent })
  }
}
