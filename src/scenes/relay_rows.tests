// The rows that engineers read for the relays, over all calls.
import server/scenarios
import ../main { with_server }
import ./support/calls { Call, trio }
import ./support/replies {
  expect_entries_match_support, expect_faults, list_of, pair, person, places_in, relay_fra,
  relay_iad, row, with_calls,
}
import ./support/requests { at, caller, faults_of, relays }

with scenarios

pub const both_ways: List<Text> = [
  `{"kind":"relay_link","from":"fra","to":"iad"}`,
  `{"kind":"relay_link","from":"iad","to":"fra"}`,
]

// The link from fra to iad fails just before the hour, and the one back ten seconds later.
fn play_split() {
  on_fra: List<Text> = ["ann", "bo"]
  var call = Call("split", on_fra, start: 3540)
  call.add(["cy", "di"], relay: "iad")
  call.play_round(3595, (receiver, sender) => on_fra.has(sender) and not on_fra.has(receiver))
  call.play_round(3605, (receiver, sender) => on_fra.has(sender) != on_fra.has(receiver))
}

test "a pair of relays has one row, which counts only the hours that are asked for" {
  with_server(() => {
    play_split()
    whole = row(pair, (60, 0), 3595, 3615, both_ways)
    expect_faults(faults_of("split"), [60, 0, 0], [whole], [pair])
    for (query, expected) in [
      ("", whole),
      ("?to={at(3600)}", row(pair, (10, 0), 3595, 3600, both_ways[..1])),
      ("?from={at(3600)}", row(pair, (50, 0), 3600, 3615, both_ways)),
    ] {
      expect relays(query).json_at("rows") == list_of([with_calls(expected, 1, ["split"])])
    }
  })
}

pub const eight_calls: List<Text> = List.filled_by(7, i => "k{i + 1}") + ["split"]

// Six calls in which fra is one of three suspects, one in which it's certain, and `split`.
pub fn play_eight_calls() {
  play_split()
  for id in reverse eight_calls[..7] {
    call = Call(id, if id == "k7" { trio } else { trio[..2] })
    call.play_round(0, (_, _) => true)
    if id == "k6" { call.play_round(10, (_, _) => true) }
  }
}

pub fn expect_eight_calls() {
  between = with_calls(row(pair, (60, 0), 3595, 3615, both_ways), 1, ["split"])
  fra = with_calls(row(relay_fra, (30, 140), 0, 20, [relay_fra]), 7, ["k7", "k6", "k1", "k2", "k3"])
  expect relays().json_at("rows") == list_of([between, fra])
  expect relays("?to={at(3600)}").json_at("rows.0") == fra
  expect_entries_match_support()
}

test "engineers see the most certain seconds first, and each place's five worst calls" {
  with_server(() => {
    play_eight_calls()
    expect_eight_calls()
  })
}

test "rows that rank equally go by kind and name, and engineers' then go by possible seconds" {
  with_server(() => {
    for (id, near, far) in [("standup", "nyc", "iad"), ("retro", "nyc", "fra")] {
      var call = Call(id, ["zed"], near)
      call.add(["bo"], far)
      call.post_round("zed", 0)
      call.post_round("bo", 0, [("zed", 400)])
    }

    nyc = relay_fra.replace("fra", "nyc")
    fra_nyc = `{"kind":"relay_pair","relays":["fra","nyc"]}`
    iad_nyc = `{"kind":"relay_pair","relays":["iad","nyc"]}`
    expect places_in(faults_of("standup")) == [person("bo"), person("zed"), relay_iad, nyc, iad_nyc]
    expect places_in(relays()) == [nyc, relay_fra, relay_iad, fra_nyc, iad_nyc]
    expect not relays().contains("zed")
  })
}

test "the relays' faults are by whole hours, but count every pending minute" {
  with_server(() => {
    for query in ["from={at(60)}", "to={at(60)}", "from={at(0)}&to={at(0)}"] {
      expect caller("eve").get("/relay-faults?{query}").text_at("error") == "bad_time"
    }

    Call("standup", ["ann"], relay: none).post_round("ann", 0)
    expect caller("eve").get("/relay-faults?from={at(3600)}").int_at("pending_minutes") == 3
  })
}
