import json
import ./faults { Loss }
import ./network { Route }

const names = Names { participants: ["cy", "ann", "bo"], relays: ["fra", "nyc"] }

fn episode(second: Int, receiver: Int, percent: Int, explanations: List<List<Link>>) -> Episode {
  loss = Loss { route: Route { sender: 1, receiver, relays: (0, 1) }, percent }
  of_finding(Finding { losses: [loss], outcome: :explained, explanations }, second, names)
}

test "every tied explanation is named, in the order that a packet meets them" {
  tied = episode(0, 2, 9, [[:downlink(2)], [:between(0, 1)], [:relay(1)], [:uplink(1)]])
  expect json.encode(tied.explanations)
    == `[[{"kind":"uplink","participant":"ann"}],[{"kind":"relay","relay":"nyc"}],`
      + `[{"kind":"relay_link","from":"fra","to":"nyc"}],[{"kind":"downlink","participant":"bo"}]]`
}

test "seconds in a row with the same explanations make one episode" {
  var timeline = Timeline()
  timeline.add(episode(0, 0, 10, [[:uplink(1)]]))
  timeline.add(episode(1, 2, 30, [[:downlink(2)]]))
  timeline.add(episode(1, 2, 40, [[:uplink(1)]]))
  timeline.add(episode(2, 0, 20, [[:uplink(1)]]))
  timeline.add(episode(3, 2, 30, [[:downlink(2)]]))
  expect timeline.episodes.map(one => (one.span.start, one.span.end)) == [(0, 3), (1, 2), (3, 4)]
  first = timeline.episodes[0]
  expect first.senders == ["ann"] and first.receivers == ["bo", "cy"]
  expect first.worst_loss_percent == 40
}

test "an episode has every sender, and the worst of all its losses" {
  found = [[(0, 10), (1, 30)], [(2, 20), (2, 5)]].map(lost => {
    losses = lost.map(((sender, percent)) => Loss {
      route: Route { sender, receiver: (sender + 1) % 3, relays: (0, 0) },
      percent,
    })

    List.filled(1, Finding { losses, outcome: :explained, explanations: [[:relay(0)]] })
  })

  [only] = of_findings(found, 0, names) else panic("there's one episode")
  expect only.senders == ["ann", "bo", "cy"] and only.worst_loss_percent == 30
}
