// What support staff read in a call's timeline.
import server/scenarios
import ../main { with_server }
import ./support/calls { Call, quartet, trio, trio_report }
import ./support/replies { uplink_of_ann }
import ./support/requests { at, caller, got, report, sent, timeline_of }

with scenarios

test "the timeline has one episode for a bad uplink that spans two minutes" {
  with_server(() => {
    call = Call("standup", trio)
    for name in trio {
      call.post(name, [trio_report(name, 50), trio_report(name, 60)])
    }

    shown = timeline_of("standup")
    expect shown.int_at("episodes.size") == 1 and shown.json_at("next") == "null"
    expect shown.text_at("episodes.0.start") == at(50) and shown.text_at("episodes.0.end") == at(70)
    expect shown.json_at("episodes.0.explanations") == uplink_of_ann
    expect shown.json_at("episodes.0.senders") == `["ann"]`
    expect shown.json_at("episodes.0.receivers") == `["bo","cy"]`
    expect shown.int_at("episodes.0.worst_loss_percent") == 30
    expect shown.int_at("participants.0.degraded_seconds") == 0
    expect shown.json_at("participants.1")
      == `{"participant":"bo","region":"eu","client_version":"1.0","reported_seconds":20,`
        + `"degraded_seconds":20,"degraded_seconds_by_cause":{"uplink":20}}`
    expect caller("sue").get("/calls/standup/timeline?from={at(60)}").text_at("episodes.0.start")
      == at(60)
    expect caller("sue").get("/calls/retro/timeline").status() == 404
  })
}

test "the timeline shows all five places that fit a loss between two relays" {
  with_server(() => {
    var call = Call("standup", ["ann"])
    call.add(["bo"], relay: "nyc")
    call.post("ann", [report(0, 10, [sent("mic", 500)])])
    call.post("bo", [report(0, 10, [], [got("ann", "mic", 100)])])
    expect timeline_of("standup").json_at("episodes.0.explanations")
      == `[[{"kind":"uplink","participant":"ann"}],[{"kind":"relay","relay":"fra"}],`
        + `[{"kind":"relay","relay":"nyc"}],[{"kind":"relay_link","from":"fra","to":"nyc"}],`
        + `[{"kind":"downlink","participant":"bo"}]]`
  })
}

test "everyone who hears a bad uplink is degraded, and named in its episode" {
  with_server(() => {
    names = List.filled_by(12, i => "p{i + 10}")
    call = Call("town-hall", names + ["ann"])
    call.post("ann", [report(0, 10, [sent("mic", 500)])])
    for i, name in names {
      call.post(name, [report(0, 10, [], [got("ann", "mic", 450 - 5 * i)])])
    }

    shown = timeline_of("town-hall")
    expect shown.int_at("episodes.size") == 1 and shown.int_at("episodes.0.receivers.size") == 12
    expect shown.int_at("episodes.0.worst_loss_percent") == 21
    for i, name in names {
      expect shown.text_at("episodes.0.receivers.{i}") == name
      expect shown.int_at("participants.{i + 1}.degraded_seconds") == 10
    }
  })
}

test "one bad downlink isn't several faults just because a sender's relay is unknown" {
  with_server(() => {
    var call = Call("standup", trio)
    call.add(["di"], relay: none)
    for name in ["ann", "di"] { call.post_round(name, 0) }
    call.post_round("bo", 0, [("ann", 250), ("di", 250)])
    call.post_round("cy", 0, [("ann", 500), ("di", 500)])
    expect timeline_of("standup").json_at("participants.1.degraded_seconds_by_cause")
      == `{"downlink":10}`
  })
}

test "a second is ambiguous if two bad uplinks fit as well as an uplink and a downlink" {
  with_server(() => {
    call = Call("standup", quartet)
    for name in ["ann", "di"] { call.post_round(name, 0) }
    call.post_round("bo", 0, [("ann", 250), ("di", 250)])
    call.post_round("cy", 0, [("ann", 250), ("bo", 500)])
    expect timeline_of("standup").json_at("participants.1.degraded_seconds_by_cause")
      == `{"ambiguous":10}`
  })
}

test "a timeline counts only its own call's pending minutes" {
  with_server(() => {
    (call, _) = (Call("standup", ["ann"], relay: none), Call("retro", ["bo"], relay: none))
    call.post("ann", [report(0, 5)])
    expect caller("sue").get("/calls/standup/timeline").int_at("pending_minutes") == 2
    expect caller("sue").get("/calls/retro/timeline").int_at("pending_minutes") == 0
  })
}
