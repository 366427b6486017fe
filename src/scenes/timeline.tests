// What support staff read in a call's timeline.
import server/scenarios
import ../main { with_server }
import ./support/calls { Call, intervals, quartet, trio, trio_report }
import ./support/replies {
  downlink, expect_episodes, expect_faults, list_of, person, row, uplink, uplink_of_ann,
}
import ./support/requests { at, caller, faults_of, got, relays, report, sent, timeline_of, totals }

with scenarios

test "the timeline has one episode for a bad uplink that spans two minutes" {
  with_server(() => {
    call = Call("standup", trio)
    for name in trio {
      call.post(name, [trio_report(name, 50), trio_report(name, 60)])
    }

    shown = timeline_of("standup")
    expect shown.int_at("episodes.size") == 1 and shown.json_at("next") == "null"
    expect shown.text_at("episodes.0.start") == at(50) and shown.text_at("episodes.0.end") == at(70)
    expect shown.json_at("episodes.0.explanations") == uplink_of_ann
    expect shown.json_at("episodes.0.senders") == `["ann"]`
    expect shown.json_at("episodes.0.receivers") == `["bo","cy"]`
    expect shown.int_at("episodes.0.worst_loss_percent") == 30
    expect shown.int_at("participants.0.degraded_seconds") == 0
    expect shown.json_at("participants.1")
      == `{"participant":"bo","region":"eu","client_version":"1.0","reported_seconds":20,`
        + `"degraded_seconds":20,"degraded_seconds_by_cause":{"uplink":20}}`
    expect caller("sue").get("/calls/standup/timeline?from={at(60)}").text_at("episodes.0.start")
      == at(60)
    expect caller("sue").get("/calls/retro/timeline").status() == 404
  })
}

test "the timeline shows all five places that fit a loss between two relays" {
  with_server(() => {
    var call = Call("standup", ["ann"])
    call.add(["bo"], relay: "nyc")
    call.post("ann", [report(0, 10, [sent("mic", 500)])])
    call.post("bo", [report(0, 10, [], [got("ann", "mic", 100)])])
    expect timeline_of("standup").json_at("episodes.0.explanations")
      == `[[{"kind":"uplink","participant":"ann"}],[{"kind":"relay","relay":"fra"}],`
        + `[{"kind":"relay","relay":"nyc"}],[{"kind":"relay_link","from":"fra","to":"nyc"}],`
        + `[{"kind":"downlink","participant":"bo"}]]`
  })
}

test "everyone who hears a bad uplink is degraded, and named in its episode" {
  with_server(() => {
    names = List.filled_by(12, i => "p{i + 10}")
    call = Call("town-hall", names + ["ann"])
    call.post("ann", [report(0, 10, [sent("mic", 500)])])
    for i, name in names {
      call.post(name, [report(0, 10, [], [got("ann", "mic", 450 - 5 * i)])])
    }

    shown = timeline_of("town-hall")
    expect shown.int_at("episodes.size") == 1 and shown.int_at("episodes.0.receivers.size") == 12
    expect shown.int_at("episodes.0.worst_loss_percent") == 21
    for i, name in names {
      expect shown.text_at("episodes.0.receivers.{i}") == name
      expect shown.int_at("participants.{i + 1}.degraded_seconds") == 10
    }
  })
}

test "one bad downlink isn't several faults just because a sender's relay is unknown" {
  with_server(() => {
    var call = Call("standup", trio)
    call.add(["di"], relay: none)
    for name in ["ann", "di"] { call.post_round(name, 0) }
    call.post_round("bo", 0, [("ann", 250), ("di", 250)])
    call.post_round("cy", 0, [("ann", 500), ("di", 500)])
    expect timeline_of("standup").json_at("participants.1.degraded_seconds_by_cause")
      == `{"downlink":10}`
  })
}

test "a second is ambiguous if two bad uplinks fit as well as an uplink and a downlink" {
  with_server(() => {
    call = Call("standup", quartet)
    for name in ["ann", "di"] { call.post_round(name, 0) }
    call.post_round("bo", 0, [("ann", 250), ("di", 250)])
    call.post_round("cy", 0, [("ann", 250), ("bo", 500)])
    expect timeline_of("standup").json_at("participants.1.degraded_seconds_by_cause")
      == `{"ambiguous":10}`
  })
}

test "a timeline counts only its own call's pending minutes" {
  with_server(() => {
    (call, _) = (Call("standup", ["ann"], relay: none), Call("retro", ["bo"], relay: none))
    call.post("ann", [report(0, 5)])
    expect caller("sue").get("/calls/standup/timeline").int_at("pending_minutes") == 2
    expect caller("sue").get("/calls/retro/timeline").int_at("pending_minutes") == 0
  })
}

// Each of a ring loses packets from the one before. Ann's all reach Bo, which clears the relay.
fn play_ring(size: Size) {
  ring = List.filled_by(size, i => "p{i}")
  call = Call("ring", ring + ["ann", "bo"])
  for i, name in ring {
    call.post_round(name, 0, [(ring[(i + size - 1) % size], 400)])
  }

  call.post_round("ann", 0)
  call.post_round("bo", 0, [("ann", 500)])
}

test "losses that would take five places to explain are too many faults" {
  with_server(() => {
    play_ring(10)
    expect_episodes("ring", [(0, 10, "[]")], percent: 20)
    expect timeline_of("ring").text_at("episodes.0.outcome") == "too_many_faults"
    expect_faults(faults_of("ring"), [0, 0, 100], [], [])
  })
}

test "two explanations of four places each are both shown" {
  with_server(() => {
    play_ring(8)
    explanations = [["p0", "p2", "p4", "p6"], ["p1", "p3", "p5", "p7"]].map(names => {
      list_of(names.map(name => uplink(name)) + names.map(name => downlink(name)))
    })

    expect_episodes("ring", [(0, 10, list_of(explanations))], percent: 20)
    expect totals("?by=cause").json_at("rows")
      == `[{"cause":"ambiguous","degraded_seconds":80,"degraded_minutes":1.33}]`

    ring = List.filled_by(8, i => "p{i}")
    rows = ring.map(name => row(person(name), (0, 20), 0, 10, [uplink(name), downlink(name)]))
    expect_faults(faults_of("ring"), [0, 80, 0], rows, [])
  })
}

test "a loss whose links were all cleared is degraded time, but counts for no place" {
  with_server(() => {
    Call("standup", trio).play_round(0, (receiver, sender) => receiver == "bo" and sender == "ann")
    expect_episodes("standup", [(0, 10, "[]")], percent: 20)
    shown = timeline_of("standup")
    expect shown.text_at("episodes.0.outcome") == "reports_disagree"
    expect shown.json_at("participants.1.degraded_seconds_by_cause") == `{"unexplained":10}`
    expect totals("?by=cause").json_at("rows")
      == `[{"cause":"unexplained","degraded_seconds":10,"degraded_minutes":0.17}]`
    expect_faults(faults_of("standup"), [0, 0, 10], [], [])
    expect relays().json_at("rows") == "[]"
  })
}

test "a page ends with the minute that takes it to 500 episodes, and the next carries on" {
  with_server(() => {
    call = Call("long", ["ann", "bo"], relay: none)
    call.attach("fra", 0, 1100, ["ann", "bo"])
    heard = List.filled_by(1100, second => if second % 2 == 0 or second == 1019 { 40 } else { 50 })
    for batch in intervals([50; 1100], length: 1).chunks(120) { call.post_counts("ann", batch) }
    for batch in intervals(heard, length: 1).chunks(120) { call.post_counts("bo", batch) }

    first = timeline_of("long")
    expect first.int_at("episodes.size") == 510 and first.text_at("next") == at(1020)
    expect first.text_at("episodes.509.start") == at(1018)
    expect first.text_at("episodes.509.end") == at(1020)

    last = timeline_of("long", "?from={first.text_at("next")}")
    expect last.int_at("episodes.size") == 40 and last.json_at("next") == "null"
    expect last.text_at("episodes.0.start") == at(1020)
    expect last.text_at("episodes.0.end") == at(1021)

    for page in [first, last] {
      expect page.int_at("participants.1.reported_seconds") == 1100
      expect page.int_at("participants.1.degraded_seconds") == 551
    }
  })
}
