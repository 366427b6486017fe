// What counts as loss, and what doesn't.
import server/scenarios
import ../main { with_server }
import ./support/calls { Call, Counts, idle_report, intervals, trio }
import ./support/replies { expect_loss_at_bo, expect_no_loss }
import ./support/requests { got, report, sent, timeline_of, totals }

with scenarios

test "muted and paused streams leave no trace" {
  with_server(() => {
    call = Call("standup", ["ann", "bo"], relay: none)
    call.post("ann", [report(0, 10, [sent("mic", 500, "muted"), sent("cam", 900)])])
    call.post("bo", [report(0, 10, [], [got("ann", "mic", 0), got("ann", "cam", 0, "paused")])])
    expect timeline_of("standup").int_at("episodes.size") == 0
    expect totals().int_at("degraded_seconds") == 0
  })
}

test "talking for ten seconds isn't loss" {
  with_server(() => {
    heard = intervals([12, 17, 250, 250, 17, 12])
    Call("standup", trio).play_counts([intervals([12, 22, 250, 250, 12, 12]), heard, heard])
    expect_no_loss("standup")
  })
}

test "short remarks aren't loss to someone who reports at other seconds" {
  with_server(() => {
    ann = intervals([10, 106, 106, 106, 10, 10])
    (edges, packets) = ([0, 3, 8, 13, 18, 23, 28, 30], [6, 10, 106, 106, 106, 10, 4])
    bo = List.filled_by(7, i => (edges[i], edges[i + 1], packets[i]))
    Call("standup", trio).play_counts([ann, bo, ann])
    expect_no_loss("standup")
  })
}

test "a surplus makes up for only as many packets as it has" {
  with_server(() => {
    ann = intervals([250; 6])
    Call("part", trio).play_counts([ann, intervals([250, 200, 250, 250, 270, 250]), ann])
    expect_loss_at_bo("part", 5, 10, percent: 12)
    Call("one-of-two", trio).play_counts([ann, intervals([250, 200, 200, 300, 250, 250]), ann])
    expect_loss_at_bo("one-of-two", 5, 10, percent: 20)
  })
}

test "a surplus counts for 30 seconds each way, and no further" {
  with_server(() => {
    ann = intervals([250; 10])
    for (id, short, over) in [("after", 1, 7), ("before", 7, 1), ("too-far", 1, 8)] {
      var bo = [250; 10]
      bo[short] = 200
      bo[over] = 300
      Call(id, trio).play_counts([ann, intervals(bo), ann])
    }

    expect_no_loss("after")
    expect_no_loss("before")
    expect_loss_at_bo("too-far", 5, 10, percent: 20)
  })
}

test "packets that turn up after a mute has begun aren't lost" {
  with_server(() => {
    (ann, heard) = (intervals([12, 22, 250, 250, 0]), intervals([12, 17, 250, 250, 5]))
    Call("standup", trio).play_counts([ann, heard, heard], muted_at: 20)
    expect_no_loss("standup")
  })
}

test "what may have been sent while Bo wasn't listening isn't loss" {
  with_server(() => {
    (ann, bo) = (intervals([540], length: 30), intervals([20; 3], length: 10))
    absences: List<(Text, Counts, List<Text>)> = [
      ("paused", bo[..2], [idle_report(20, 30)]),
      ("muted", bo[..2], [idle_report(20, 30, "muted")]),
      ("unlisted", bo[..2], [report(20, 30)]),
      ("left", bo[..2], []),
      ("paused-first", bo[1..], [idle_report(0, 10)]),
    ]

    for (id, heard, away) in absences {
      call = Call(id, trio)
      call.play_counts([ann, heard, ann])
      call.post("bo", away)
      expect_no_loss(id)
    }
  })
}

test "a pause excuses only the intervals that share one of the sender's with it" {
  with_server(() => {
    ann = intervals([500; 3], length: 10)
    offset = Call("offset", trio)
    offset.play_counts([ann, [(0, 5, 250), (5, 15, 400), (15, 25, 400)], ann])
    offset.post("bo", [idle_report(25, 30)])
    expect_loss_at_bo("offset", 5, 15, percent: 20)

    lined_up = Call("lined-up", trio)
    lined_up.play_counts([ann, intervals([500, 400], length: 10), ann])
    lined_up.post("bo", [idle_report(20, 30)])
    expect_loss_at_bo("lined-up", 10, 20, percent: 20)
  })
}

test "a stream that the receiver misnames is accepted, and isn't loss" {
  with_server(() => {
    call = Call("standup", ["ann", "bo"])
    call.post_round("ann", 0)
    call.post("bo", [report(0, 10, [sent("mic", 500)], [got("ann", "Mic", 0)])])
    shown = timeline_of("standup")
    expect shown.json_at("episodes") == "[]"
    expect shown.int_at("participants.1.reported_seconds") == 10
    expect shown.int_at("participants.1.degraded_seconds") == 0
  })
}
