// Which streams clear a link.
import server/scenarios
import ../main { with_server }
import ./support/calls { Call, from_ann, idle_report, intervals, quartet, trio }
import ./support/replies {
  ann_or_fra, any_of, downlink, expect_episodes, expect_faults, expect_two_downlinks, person,
  relay_fra, row, uplink, uplink_of_ann,
}
import ./support/requests { faults_of, got, report, sent, timeline_of }

with scenarios

test "an interval beside a pause can still clear a link" {
  with_server(() => {
    call = Call("standup", trio)
    call.play_counts([[(0, 30, 1500)], intervals([500, 500], length: 10), [(0, 30, 1050)]])
    call.post("bo", [idle_report(20, 30)])
    tie = any_of([uplink("ann"), relay_fra, downlink("cy")])
    expect_episodes("standup", [(0, 20, any_of([downlink("cy")])), (20, 30, tie)], percent: 30)
  })
}

// Ann sends her mic and her cam in 0-5. `others` is what Bo, Cy and Di send and receive then.
fn play_video(id: Str, others: [(List<Text>, List<Text>)], ann_receives: [Text] = []) {
  call = Call(id, quartet)
  call.post("ann", [report(0, 5, [sent("mic", 250), sent("cam", 750)], ann_receives)])
  for i, (sends, receives) in others { call.post(quartet[i + 1], [report(0, 5, sends, receives)]) }
}

test "someone who takes only audio doesn't clear an uplink that drops video" {
  with_server(() => {
    (stutters, listens) = (from_ann(250, 600), from_ann(250, none))
    play_video("tie", [([], stutters), ([], listens), ([], stutters)])
    expect_episodes("tie", [(0, 5, any_of([uplink("ann"), relay_fra]))], percent: 20)
    for i in [1, 3] {
      expect timeline_of("tie").json_at("participants.{i}.degraded_seconds_by_cause")
        == `{"ambiguous":5}`
    }

    // Someone else's video clears the relay.
    play_video(
      "uplink",
      [([], stutters), ([sent("cam", 750)], listens), ([], stutters)],
      [got("cy", "cam", 750)],
    )
    expect_episodes("uplink", [(0, 5, uplink_of_ann)], percent: 20)
  })
}

test "someone else's audio doesn't clear a downlink that drops video" {
  with_server(() => {
    bo = from_ann(250, 600) + [got("cy", "mic", 250)]
    play_video("tie", [([], bo), ([sent("mic", 250)], [])])
    expect_episodes(
      "tie",
      [(0, 5, any_of([uplink("ann"), relay_fra, downlink("bo")]))],
      percent: 20,
    )

    play_video("downlink", [([], bo), ([sent("mic", 250)], []), ([], from_ann(250, 750))])
    expect_episodes("downlink", [(0, 5, any_of([downlink("bo")]))], percent: 20)
  })
}

test "audio clears a link if audio was lost too" {
  with_server(() => {
    play_video("standup", [([], from_ann(200, 600)), ([], from_ann(250, none))])
    expect_episodes("standup", [(0, 5, any_of([downlink("bo")]))], percent: 20)
  })
}

const all_but_cy: List<Text> = ["ann", "bo", "di"]

// Bo and Di lose 10%. Cy loses nothing, and no relay has said that Cy is attached.
pub fn play_unattached_listener(id: Str) -> Call {
  var call = Call(id, all_but_cy)
  call.add(["cy"], relay: none)
  call.play_counts([1500, 1350, 1500, 1350].map(packets => intervals([packets], 30)))
  call
}

test "a clean stream clears its sender's relay, though its receiver's isn't known" {
  stays: List<(Text, Int, Int)> = each(
    [],
    [("fra", 0, 30), ("iad", 0, 30)],
    [("fra", 0, 13), ("iad", 10, 30)],
    [("fra", 0, 10), ("iad", 13, 30)],
  )

  with_server(() => {
    call = play_unattached_listener("k")
    for (relay, from, to) in stays { call.attach(relay, from, to, ["cy"]) }
    expect_two_downlinks("k", from: 0, percent: 10)
  })
}

// Bo and Di lose 10% of Ann's mic. Cy, who is on no relay, sends 1,500 of `stream`, just to Ann.
fn play_unattached_sender(id: Str, stream: Str, arrived: Int) {
  var call = Call(id, all_but_cy)
  call.add(["cy"], relay: none)
  call.post("cy", [report(0, 30, [sent(stream, 1500)])])
  call.post("ann", [report(0, 30, [sent("mic", 1500)], [got("cy", stream, arrived)])])
  for name in ["bo", "di"] { call.post_counts(name, [(0, 30, 1350)]) }
}

test "a clean stream of the lost name clears its receiver's relay, though its sender's isn't known" {
  with_server(() => {
    play_unattached_sender("mic", "mic", arrived: 1500)
    expect_episodes("mic", [(0, 30, uplink_of_ann)], percent: 10)
    ann = person("ann")
    expect_faults(faults_of("mic"), [60, 0, 0], [row(ann, (60, 0), 0, 30, [uplink("ann")])], [ann])

    play_unattached_sender("cam", "cam", arrived: 1500)
    expect_episodes("cam", [(0, 30, ann_or_fra())], percent: 10)
  })
}

test "a loss with only one known relay has an unknown route, and clears nothing" {
  with_server(() => {
    play_unattached_sender("k", "mic", arrived: 1350)
    expect_episodes("k", [(0, 30, "[]"), (0, 30, ann_or_fra())], percent: 10)
    shown = timeline_of("k")
    expect shown.text_at("episodes.0.outcome") == "route_unknown"
    expect shown.json_at("participants.0.degraded_seconds_by_cause") == `{"unexplained":30}`
  })
}
