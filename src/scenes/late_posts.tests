// Posts that are late, repeated, out of order or hit by a failure give the same answer.
import random
import sim
import tasks
import server/scenarios { Reply, wait }
import ../main { with_server }
import ./support/calls { Call, Counts, intervals, quartet, trio, trio_report }
import ./support/replies {
  downlink, entry, expect_entries, expect_entries_match_support, expect_faults, expect_loss_at_bo,
  expect_no_loss, list_of, pair, person, relay_fra, relay_iad, row, uplink, uplink_of_ann,
  with_calls,
}
import ./support/requests {
  at, faults_of, got, post_reports, relays, report, sent, timeline_of, totals,
}

with scenarios

test "each late report revises the diagnosis" {
  with_server(() => {
    call = Call("standup", trio, relay: none)
    call.post("bo", [trio_report("bo", 0)])
    expect timeline_of("standup").int_at("episodes.size") == 0
    call.post("ann", [trio_report("ann", 0)])
    expect timeline_of("standup").text_at("episodes.0.outcome") == "route_unknown"
    call.attach("fra", 0, 10, trio)
    expect timeline_of("standup").json_at("episodes.0.explanations")
      == `[[{"kind":"uplink","participant":"ann"}],[{"kind":"downlink","participant":"bo"}]]`
    expect totals("?by=cause").json_at("rows")
      == `[{"cause":"ambiguous","degraded_seconds":10,"degraded_minutes":0.17}]`
    call.post("cy", [trio_report("cy", 0)])
    expect totals("?by=cause").json_at("rows")
      == `[{"cause":"uplink","degraded_seconds":20,"degraded_minutes":0.33}]`
    shown = timeline_of("standup")
    expect shown.json_at("episodes.0.explanations") == uplink_of_ann
    expect shown.json_at("participants.1.degraded_seconds_by_cause") == `{"uplink":10}`
  })
}

test "a late report turns tied seconds into located ones" {
  with_server(() => {
    call = Call("standup", trio)
    call.post_round("ann", 0)
    call.post_round("bo", 0, [("ann", 400)])
    (ann, bo) = (person("ann"), person("bo"))
    rows = [
      row(ann, (0, 10), 0, 10, [uplink("ann")]),
      row(bo, (0, 10), 0, 10, [downlink("bo")]),
      row(relay_fra, (0, 10), 0, 10, [relay_fra]),
    ]
    expect_faults(faults_of("standup"), [0, 10, 0], rows, [ann, bo, relay_fra])
    expect relays().json_at("rows") == list_of([with_calls(rows[2], 1, ["standup"])])

    call.post_round("cy", 0, [("ann", 500)])
    expect_faults(
      faults_of("standup"),
      [10, 0, 0],
      [row(bo, (10, 0), 0, 10, [downlink("bo")])],
      [bo],
    )
    expect relays().json_at("rows") == "[]"
  })
}

test "a late report that clears a call's relays takes its entry away" {
  with_server(() => {
    var call = Call("k", ["ann", "bo", "ed"])
    call.add(["cy", "di", "flo"], relay: "iad")
    for name in ["ann", "bo"] { call.post_round(name, 0) }
    for name in ["cy", "di"] { call.post_round(name, 0, [("ann", 400), ("bo", 400)]) }

    expect relays().int_at("rows.size") == 3
    expect_entries([entry("k", 20, [relay_fra, relay_iad, pair])])

    call.post_round("ed", 0)
    call.post_round("flo", 0, [("ed", 500)])
    expect relays().json_at("rows") == "[]"
    expect_entries([])
  })
}

test "a report in one minute can change what was found in the minute before" {
  with_server(() => {
    call = Call("standup", ["ann", "bo"], relay: none)
    call.play_counts([[(50, 60, 500), (60, 70, 500)], [(50, 60, 400)]])
    expect totals().int_at("degraded_seconds") == 10

    // The packets were only late.
    call.post_counts("bo", [(60, 70, 600)])
    expect totals().int_at("rows.size") == 0
    expect timeline_of("standup").int_at("episodes.size") == 0
  })
}

test "a surplus that's reported late takes back a loss 25 seconds before it" {
  with_server(() => {
    var packets = [100; 90]
    ann = intervals(packets, length: 1)
    packets[50] = 80
    packets[75] = 120
    bo = intervals(packets, length: 1)
    call = Call("standup", trio)
    call.play_counts([ann, copy bo[..70], ann])
    expect_loss_at_bo("standup", 50, 51, percent: 20)
    expect totals().int_at("degraded_seconds") == 1

    call.post_counts("bo", bo[70..])
    expect_no_loss("standup")
    expect totals().int_at("degraded_seconds") == 0 and totals().int_at("rows.size") == 0
  })
}

test "a late report that shows Bo was listening reveals a loss in the minute before" {
  with_server(() => {
    call = Call("standup", trio)
    call.play_counts([[(45, 75, 540)], [(45, 55, 20), (55, 65, 20)], [(45, 75, 540)]])
    expect_no_loss("standup")

    call.post_counts("bo", [(65, 75, 20)])
    expect_loss_at_bo("standup", 45, 75, percent: 88)
    expect totals().int_at("degraded_seconds") == 30
  })
}

test "the furthest report that can change a minute does so when it comes late" {
  with_server(() => {
    // Bo loses packets in 59-69. If Cy does too, in 68-78, it's Ann's uplink from second 68. But Cy
    // has a surplus in 107-117, which is seen once Ann has reported second 116.
    ann = List.filled_by(7, i => (56 + 10 * i, 66 + 10 * i, 1000))
    cy: Counts = [
      (58, 68, 1000),
      (68, 78, 800),
      (78, 88, 1000),
      (88, 98, 1000),
      (98, 107, 900),
      (107, 117, 1200),
    ]
    bo: Counts = [(56, 59, 300), (59, 69, 900), (69, 76, 700)]
    call = Call("standup", trio)
    call.play_counts([copy ann[..6], bo, cy])
    expect timeline_of("standup").text_at("episodes.0.start") == at(68)
    call.post_counts("ann", ann[6..])
    expect timeline_of("standup").text_at("episodes.0.start") == at(59)
  })
}

test "episodes that begin together are in the same order, whichever report came first" {
  with_server(() => {
    shown = ["long-first", "long-last"].map(id => {
      call = Call(id, quartet)
      call.attach("fra", 120, 180, quartet)

      // A long interval makes each minute read further back, to when Di heard only Bo.
      long = report(600, 630)
      if id == "long-first" { call.post("ann", [long]) }
      for name in trio { call.post(name, [report(120, 121, [sent("mic", 100)])]) }

      early = report(60, 61, [], [got("bo", "mic", 100)])
      heard = [got("ann", "mic", 50), got("bo", "mic", 50), got("cy", "mic", 100)]
      call.post("di", [early, report(120, 121, [], heard)])
      _ = timeline_of(id)
      call.post("ann", [long])
      timeline_of(id)
    })

    expect shown[0].int_at("episodes.size") == 2
    expect shown[0].json_at("episodes") == shown[1].json_at("episodes")
  })
}

fn expect_one_bad_uplink() {
  shown = timeline_of("standup")
  expect shown.int_at("episodes.size") == 1
  expect shown.json_at("episodes.0.explanations") == uplink_of_ann
  expect totals("?by=cause").json_at("rows")
    == `[{"cause":"uplink","degraded_seconds":20,"degraded_minutes":0.33}]`
  expect faults_of("standup").json_at("rows")
    == list_of([row(person("ann"), (20, 0), 0, 10, [uplink("ann")])])
}

test "whatever fails, an accepted report is kept, and a retry doesn't count it twice" {
  set_time_limit(5m)
  with_server(() => {
    call = Call("standup", trio, relay: none)
    call.attach("fra", 0, 10, trio)
    clients = call.clients.values()
    replies = simulate(() => {
      posted = tasks.map_index(3, i => post_reports(clients[i], [trio_report(trio[i], 0)]))
      wait(10s)  // The faults reach the analysis too.
      posted
    })

    for i, reply in replies {
      retry = post_reports(clients[i], [trio_report(trio[i], 0)])
      expect retry.status() == 200
      if reply.end is :status(200) { expect retry.int_at("repeated") == 1 }
    }

    expect_one_bad_uplink()
  })
}

test "reports give the same answer in any order, even while a minute is being analyzed" {
  set_time_limit(5m)
  with_server(() => {
    call = Call("standup", trio, relay: none)
    simulate(only: [], () => tasks.each_index(4, i => {
      _ = tasks.sleep(5s * Sim.below(3))
      if i == 3 {
        call.attach("fra", 0, 10, trio)
      } else {
        call.post(trio[i], [trio_report(trio[i], 0)])
      }
    }))

    expect_one_bad_uplink()
  })
}

type Post = report(name: Text, body: Text) | attachment(relay: Text, from: Int, to: Int, name: Text)

// About two minutes of the trio's reports, with loss, surplus and pauses, and of attachments that
// overlap.
fn ragged_posts(edit rng: random.Rng) -> List<Post> {
  var posts = List<Post>()
  for name in trio {
    var from = 30
    while from < 150 {
      length = if rng.chance(0.9) { rng.between(5, 10) } else { 30 }
      var heard = List<Text>()
      for other in trio.filter(other => other != name) {
        for stream in ["cam", "mic"] {
          packets = length * [100, 100, 60, 130][rng.below(4)]
          state = if rng.chance(0.05) { "paused" } else { "active" }
          if rng.chance(0.9) { heard.push(got(other, stream, packets, state)) }
        }
      }

      sends = ["cam", "mic"].map(stream => sent(stream, length * 100))
      posts.push(:report(name, report(from, from + length, sends, heard)))
      from += length
    }

    handover = rng.between(40, 170)
    for (relay, start, end) in [
      ("fra", 30, 35),
      ("fra", 30, handover + 3),
      ("nyc", handover, 180),
    ] {
      posts.push(:attachment(relay, start, end, name))
    }
  }

  posts
}

// Returns the call's timeline and faults. With `is_slow`, each post is analyzed before the next.
fn play_posts(id: Str, posts: [Post], is_slow: Bool) -> Text {
  call = Call(id, trio, relay: none)
  for post in posts {
    match post {
      :report(name, body) => call.post(name, [body])
      :attachment(relay, from, to, name) => call.attach(relay, from, to, [name])
    }

    if is_slow { wait(6s) }
  }

  shown = timeline_of(id)
  degraded = List.filled_by(3, i => shown.int_at("participants.{i}.degraded_seconds"))
  expect faults_of(id).int_at("degraded_seconds") == degraded.sum()
  for i, name in trio {
    expect faults_of(id, "?participant={name}").int_at("degraded_seconds") == degraded[i]
  }

  shown.body + faults_of(id).body
}

// The sum of each relay's and each pair's figures, over all of these replies.
fn relay_seconds(replies: [Reply]) -> Map<(Text, Text), Int> {
  var sums = Map<(Text, Text), Int>()
  for shown in replies {
    for i in 0..shown.int_at("rows.size") {
      if shown.text_at("rows.{i}.place.kind") == "participant" { continue }
      place = shown.json_at("rows.{i}.place")
      for figure in ["certain_seconds", "possible_seconds"] {
        sums.get_or_insert((place, figure), 0) += shown.int_at("rows.{i}.{figure}")
      }
    }
  }

  sums
}

test "a whole call gives the same timeline when its posts are late, shuffled and repeated" (
  seed: u64,
) {
  set_time_limit(5m)
  var rng = random.new(seed)
  posts = ragged_posts(edit rng)
  var shuffled = posts + posts[..5]
  rng.shuffle(edit shuffled)
  with_server(() => {
    expect play_posts("late", shuffled, is_slow: true)
      == play_posts("prompt", posts, is_slow: false)
    expect relay_seconds([relays()]) == relay_seconds([faults_of("late"), faults_of("prompt")])
    expect_entries_match_support()
  })
}
