import ./reports { Received, Sent, StreamState }

const interval = Span { start: 0, end: 5 }

// Ann sends 100 packets on each of two streams, and this is the rating of what Bo lists.
fn ratings(camera: StreamState, received: [(Text, Int)], window: Span = interval) -> List<Rating> {
  var outputs = Outputs()
  sent: List<Sent> = [
    Sent { stream: "cam", packets: 100, state: camera },
    Sent { stream: "mic", packets: 100, state: :active },
  ]

  outputs.add("ann", 0, Report { span: interval, sent, received: [] })
  got = received.map(((stream, packets)) => Received {
    sender: "ann",
    stream,
    packets,
    state: :active,
  })

  outputs.flows_to(1, [Report { span: interval, sent: [], received: got }], window)
    .map(flow => flow.rating)
}

expect ratings(:active, [("cam", 50), ("mic", 80)]) == [:lossy(50, 50)]
expect ratings(:active, [("cam", 100), ("mic", 80)]) == [:lossy(20, 20)]
expect ratings(:paused, [("cam", 0), ("mic", 100)]) == [:clean]
expect ratings(:active, [("mic", 100)]) == [:clean]
expect ratings(:active, [("screen", 0)]).is_empty()
expect ratings(:active, [("mic", 0)], Span { start: 5, end: 9 }).is_empty()
