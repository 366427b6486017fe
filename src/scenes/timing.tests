// Which of its interval's seconds a loss is put in.
import server/scenarios
import ../main { with_server }
import ./support/calls { Call, Counts, from_ann, intervals, quartet, trio }
import ./support/replies {
  ann_or_fra, any_of, downlink, entry, expect_entries, expect_episodes, expect_loss_at_bo,
  expect_two_downlinks, list_of, person, row,
}
import ./support/requests { at, faults_of, report, sent, timeline_of, totals }

with scenarios

test "half a minute of silence isn't put down to one second's trouble elsewhere" {
  with_server(() => {
    var packets = [50; 30]
    ann = intervals(packets, length: 1)
    packets[10] = 45
    Call("standup", trio).play_counts([ann, [(0, 30, 0)], intervals(packets, length: 1)])
    shown = timeline_of("standup")
    expect shown.int_at("participants.1.degraded_seconds") == 30
    expect shown.json_at("episodes.0.explanations") == `[[{"kind":"downlink","participant":"bo"}]]`
  })
}

test "one missing report doesn't move two bad downlinks' loss to the sender" {
  with_server(() => {
    half = intervals([750], length: 30)
    di: Counts = [(0, 10, 500), (11, 30, 950)]
    Call("standup", quartet).play_counts([[(0, 30, 1500)], half, half, di])
    expect totals("?by=cause").json_at("rows.0")
      == `{"cause":"downlink","degraded_seconds":58,"degraded_minutes":0.97}`
  })
}

// Ann sends `first` in 0-10 and 1,000 in 10-30. Cy gets them all, and Bo and Di each lose 200.
pub fn play_quiet_start(id: Str, first: Int) {
  ann: Counts = [(0, 10, first), (10, 30, 1000)]
  short = intervals([first + 800], 30)
  Call(id, quartet).play_counts([ann, short, ann, short])
}

test "a loss isn't put in seconds when nothing was sent" {
  with_server(() => {
    play_quiet_start("k", first: 0)
    expect_two_downlinks("k", from: 10, percent: 20)
  })
}

test "a second is left out of a loss just when all of the lossy streams were silent" {
  (cam, from) = each((3000, 20), (2400, 0))
  with_server(() => {
    call = Call("k", trio)
    for (start, end, audio, video) in [(0, 20, 0, 2000), (20, 30, 500, 1000)] {
      call.post("ann", [report(start, end, [sent("mic", audio), sent("cam", video)])])
      call.post("cy", [report(start, end, [], from_ann(audio, video))])
    }

    call.post("bo", [report(0, 30, [], from_ann(400, cam))])
    expect_loss_at_bo("k", from, 30, percent: 20)
    expect faults_of("k").json_at("verdict") == list_of([person("bo")])
  })
}

test "silent seconds have no say in which of a loss's suspects are likeliest" {
  with_server(() => {
    // Only while Ann is silent could her uplink be behind both Bo's loss and Di's.
    ann = intervals([0, 500, 500], 10)
    Call("k", quartet).play_counts([ann, [(0, 30, 900)], copy ann[..2], [(0, 20, 400)]])
    expect timeline_of("k").json_at("participants.1.degraded_seconds_by_cause")
      == `{"ambiguous":10,"downlink":10}`
  })
}

test "seconds with only a few packets aren't silent, but can't hold a large loss" {
  with_server(() => {
    play_quiet_start("k", first: 10)
    downlinks = ["bo", "di"].map(name => (10, 30, any_of([downlink(name)])))
    expect_episodes("k", [(0, 10, ann_or_fra())] + downlinks, percent: 19)
    shown = faults_of("k")
    expect shown.int_at("degraded_seconds") == 60 and shown.json_at("verdict") == "[]"
  })
}

// Ann sends 500 in each ten seconds, of which Cy loses 50 in 10-20. Bo gets `arrived` in 0-30.
pub fn play_dip(id: Str, arrived: Int) {
  counts = [intervals([500; 3], 10), intervals([arrived], 30), intervals([500, 450, 500], 10)]
  Call(id, trio).play_counts(counts)
}

test "a loss isn't squeezed into seconds in which fewer packets were sent" {
  arrived = each(950, 999)
  with_server(() => {
    play_dip("k", arrived)
    bo = any_of([downlink("bo")])
    shown = timeline_of("k")
    expect shown.int_at("episodes.size") == 3
    for i, explanations in [bo, ann_or_fra(), bo] {
      expect shown.text_at("episodes.{i}.start") == at(10 * i)
      expect shown.text_at("episodes.{i}.end") == at(10 * i + 10)
      expect shown.json_at("episodes.{i}.explanations") == explanations
    }

    expect shown.int_at("participants.1.degraded_seconds") == 30
  })
}

test "seconds are enough for a loss of just as many packets as were sent in them" {
  with_server(() => {
    play_dip("k", arrived: 1000)
    expect_episodes("k", [(10, 20, ann_or_fra())], percent: 33)
    expect timeline_of("k").int_at("participants.1.degraded_seconds") == 10
  })
}

test "two seconds' packets aren't lost in one" {
  with_server(() => {
    var packets = [50; 30]
    ann = intervals(packets, length: 1)
    packets[10] = 45
    Call("k", trio).play_counts([ann, [(0, 30, 1400)], intervals(packets, length: 1)])
    shown = faults_of("k")
    expect shown.int_at("degraded_seconds") == 31
    expect shown.json_at("rows.0") == row(person("bo"), (29, 0), 0, 30, [downlink("bo")])
    expect shown.json_at("verdict") == list_of([person("bo")])
    expect_entries([entry("k", 31, [], participants: 1)])
  })
}
