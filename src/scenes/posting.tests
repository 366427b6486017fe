// What the signaling server, clients and relays may post.
import tasks
import server/scenarios { anonymous, kill, start }
import ../main { with_server }
import ./support/calls { Call }
import ./support/requests {
  attach, caller, enroll, got, join, post_reports, report, sent, timeline_of,
}

with scenarios

test "a participant can be enrolled again, but not with other labels, even after a crash" {
  with_server(() => {
    expect enroll("standup", "ann").status() == 201
    kill()
    start([])
    expect enroll("standup", "ann").status() == 201
    expect enroll("standup", "ann", region: "us").text_at("error") == "already_enrolled"
    expect enroll("standup", "ann", version: "2.0").text_at("error") == "already_enrolled"
    expect enroll("retro", "ann", region: "us").status() == 201
  })
}

test "enrolling takes a token and a proper name" {
  with_server(() => {
    expect anonymous().post("/calls/standup/participants", `{}`).status() == 401
    expect caller("stranger").post("/calls/standup/participants", `{}`).status() == 401
    expect enroll("standup", "ann/bo").status() == 400
  })
}

test "a name and a region can each have 64 bytes" {
  with_server(() => {
    expect enroll("standup", "a".repeat(65)).status() == 400
    expect enroll("standup", "ann", region: "é".repeat(33)).status() == 400
    expect enroll("standup", "a".repeat(64)).status() == 201
    expect enroll("standup", "ann", region: "é".repeat(32)).status() == 201
  })
}

test "when two people want the last place in a call, only one gets it" {
  with_server(() => {
    for i in 0..99 { expect enroll("town-hall", "p{i}").status() == 201 }
    replies = tasks.map_index(2, i => enroll("town-hall", "late{i}").status())
    expect replies.sorted() == [201, 409]
    expect enroll("town-hall", "p0").status() == 201
  })
}

test "a repeated report is kept once, and a different one for the same seconds is refused" {
  with_server(() => {
    ann = join("standup", "ann")
    (mic, cam) = (sent("mic", 250), sent("cam", 900))
    expect post_reports(ann, [report(10, 40, [mic, cam])]).int_at("added") == 1
    expect post_reports(ann, [report(10, 40, [cam, mic])]).int_at("repeated") == 1
    for (from, to) in [(10, 40), (5, 11), (39, 45), (20, 21)] {
      expect post_reports(ann, [report(0, 5), report(from, to, [mic])]).status() == 409
    }

    // Nothing was kept of the batches that were refused.
    expect post_reports(ann, [report(40, 45), report(0, 10)]).int_at("added") == 2
  })
}

test "a report that differs only in what was received isn't taken for a repeat" {
  with_server(() => {
    (ann, _) = (join("standup", "ann"), join("standup", "bo"))
    expect post_reports(ann, [report(0, 5, [], [got("bo", "mic", 250)])]).status() == 200
    expect post_reports(ann, [report(0, 5, [], [got("bo", "mic", 249)])]).status() == 409
  })
}

test "a report that makes no sense is refused" {
  with_server(() => {
    (ann, _, _) = (join("standup", "ann"), join("standup", "bo"), join("retro", "cy"))
    for (bad, code) in [
      (report(5, 5), "bad_time"),
      (report(0, 31), "bad_time"),
      (report(4000, 4005), "bad_time"),
      (report(0, 5).replace(":05.000Z", ":05.500Z"), "bad_time"),
      (report(0, 5).replace("2027", "1969"), "bad_time"),
      (report(0, 5, [sent("mic", 1), sent("mic", 2)]), "repeated_stream"),
      (report(0, 5, [], [got("bo", "mic", 1), got("bo", "mic", 1)]), "repeated_stream"),
      (report(0, 5, [], [got("ann", "mic", 1)]), "unknown_sender"),
      (report(0, 5, [], [got("cy", "mic", 1)]), "unknown_sender"),
    ] {
      reply = post_reports(ann, [bad])
      expect reply.status() == 400 and reply.text_at("error") == code
    }

    expect post_reports(ann, [report(0, 5, [sent("mic", -1)])]).status() == 400
    expect post_reports(ann, [report(0, 5, [sent("mic", 1, "asleep")])]).status() == 400
  })
}

// A batch for each of the three counts, at times that don't overlap.
fn batches_of(sends: Size, receives: Size, reports: Size) -> List<List<Text>> {
  [
    [report(0, 10, List.filled_by(sends, i => sent("s{i}", 500)))],
    [report(10, 20, [], List.filled_by(receives, i => got("bo", "s{i}", 500)))],
    List.filled_by(reports, i => report(20 + i, 21 + i)),
  ]
}

test "a report can list 16 sent and 200 received streams, and a batch can have 120 reports" {
  with_server(() => {
    call = Call("standup", ["ann", "bo"])
    for batch in batches_of(sends: 17, receives: 201, reports: 121) {
      expect post_reports(call.clients["ann"], batch).status() == 400
    }

    expect timeline_of("standup").int_at("participants.0.reported_seconds") == 0
    for batch in batches_of(sends: 16, receives: 200, reports: 120) { call.post("ann", batch) }
    expect timeline_of("standup").int_at("participants.0.reported_seconds") == 140
  })
}

test "when two different reports for the same seconds arrive together, only one is kept" {
  with_server(() => {
    ann = join("standup", "ann")
    statuses = simulate(only: [], () => {
      tasks.map_index(2, i => post_reports(ann, [report(i, 5 + i)]).status())
    })

    expect statuses.sorted() == [200, 409]
  })
}

test "a relay says who was attached, and may repeat itself" {
  with_server(() => {
    _ = join("standup", "ann")
    for _ in 0..2 {
      expect attach("fra", "standup", 0, 3600, ["ann"]).status() == 204
    }

    expect attach("fra", "standup", -1, 3600, ["ann"]).text_at("error") == "bad_time"
    expect attach("fra", "standup", 0, 5, ["ann", "bo"]).text_at("error") == "unknown_participant"
    expect attach("fra", "retro", 0, 5, ["ann"]).status() == 404
  })
}
