// Compares one receiver's reports with what the others say they sent.
import ./reports { Report, Span }
import ./streams { Comparison, Count, Track, Verdict }

// How all of one sender's streams fared on their way to one receiver, in one of the receiver's
// intervals. Participants are numbered.
pub data Flow { sender: Int, receiver: Int, span: Span, verdict: Verdict }

// What everyone sent, by sender's name and stream.
pub type Outputs { tracks: Map<(Text, Text), (Int, Track)> = Map() }

pub fn Outputs.new() -> Outputs { Outputs {} }

// Add each sender's reports in order of time.
pub fn Outputs.add(edit self, name: Str, sender: Int, report: Report) {
  for sent in report.sent {
    count = Count { span: report.span, packets: sent.packets, state: sent.state }
    @tracks.get_or_insert((name, sent.stream), (sender, Track())).1.push(count)
  }
}

// The flows that overlap `window`. A stream that the receiver doesn't list isn't one that it was
// meant to get. `heard` is in order of time.
pub fn Outputs.flows_to(self, receiver: Int, heard: [Report], window: Span) -> List<Flow> {
  var inputs = Map<(Text, Text), Track>()
  for report in heard {
    for got in report.received {
      count = Count { span: report.span, packets: got.packets, state: got.state }
      inputs.get_or_insert((got.sender, got.stream), Track()).push(count)
    }
  }

  var flows = Map<(Int, Int), Flow>()
  for stream, received in inputs {
    (sender, sent) = @tracks.get(stream) else continue
    comparison = Comparison(sent, received)
    for at, got in received.counts {
      if got.span.overlap(window) == 0 { continue }
      blank = Flow { sender, receiver, span: got.span, verdict: :unknown }
      edit flow = flows.get_or_insert((sender, got.span.start), blank)
      flow.verdict = streams.worse(flow.verdict, comparison.judge(at))
    }
  }

  // The order in which streams were first listed depends on how far back the reports were read. It
  // mustn't reach the timeline, or the answer would depend on which report came first.
  flows.values().sorted_by(flow => (flow.sender, flow.span.start))
}
