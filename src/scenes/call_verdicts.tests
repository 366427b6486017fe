// The verdicts that engineers read for the relays' worst calls.
import random
import server/scenarios { Reply, send_sigterm, set_disk_fault, start }
import ../main { with_server }
import ./support/calls { Call, quartet, trio }
import ./support/replies {
  entry, expect_entries, expect_entries_match_support, list_of, pair, person, places_in, relay_fra,
  relay_iad,
}
import ./support/requests { at, caller, faults_of, relays, totals }

with scenarios

test "a worst call has its verdict beside the rows" {
  with_server(() => {
    expect_entries([])
    Call("k", trio).play_round(0, (_, _) => true)
    expect_entries([entry("k", 30, [relay_fra])])
    expect relays().json_at("rows.0.worst_calls") == `["k"]`
  })
}

test "a relay is in a call's verdict only while it has half of the call's degraded seconds" {
  with_server(() => {
    call = Call("k", trio)
    call.play_round(0, (_, _) => true)
    call.play_round(10, (_, sender) => sender == "ann")
    call.play_round(20, (receiver, _) => receiver == "bo")
    expect_entries([entry("k", 60, [relay_fra])])
    expect relays().int_at("rows.0.certain_seconds") == 30

    call.play_round(30, (receiver, _) => receiver == "cy")
    expect_entries([entry("k", 70, [])])
    expect relays().int_at("rows.0.certain_seconds") == 30
  })
}

test "an entry counts unexplained seconds, and follows a late attachment" {
  with_server(() => {
    call = Call("k", trio, relay: none)
    call.attach("fra", 0, 10, trio)
    for from in [0, 10, 20] { call.play_round(from, (_, _) => true) }
    expect_entries([entry("k", 90, [])])

    call.attach("fra", 10, 30, trio)
    expect_entries([entry("k", 90, [relay_fra])])
  })
}

test "a call in two rows has one entry, which counts only the hours that are asked for" {
  with_server(() => {
    on_fra: List<Text> = ["ann", "bo"]
    var call = Call("k", on_fra, start: 3540)
    call.add(["cy", "di"], relay: "iad")
    for from in [3585, 3595] {
      call.play_round(from, (receiver, sender) => on_fra.has(sender) and not on_fra.has(receiver))
    }

    call.play_round(3605, (receiver, sender) => not (on_fra.has(sender) and on_fra.has(receiver)))
    expect_entries([entry("k", 80, [relay_iad, pair])])
    expect_entries([entry("k", 30, [pair])], "?to={at(3600)}")
    expect_entries([entry("k", 50, [relay_iad])], "?from={at(3600)}")
    expect_entries([], "?from={at(7200)}")
    expect places_in(relays()) == [relay_iad, pair]
    expect places_in(relays("?from={at(3600)}")) == [relay_iad, pair]
  })
}

// Seven calls on a bad relay, of which the last suffers for twice as long.
fn play_seven_calls() {
  for number in reverse 1..8 {
    call = Call("k{number}", trio)
    call.play_round(0, (_, _) => true)
    if number == 7 { call.play_round(10, (_, _) => true) }
  }
}

fn expect_five_of_seven(shown: Reply) {
  expect shown.json_at("rows.0.worst_calls") == `["k7","k1","k2","k3","k4"]`
  shorter = ["k1", "k2", "k3", "k4"].map(id => entry(id, 30, [relay_fra]))
  expect shown.json_at("call_verdicts") == list_of(shorter + [entry("k7", 60, [relay_fra])])
}

test "only the worst calls have entries, in order of id" {
  with_server(() => {
    play_seven_calls()
    expect_five_of_seven(relays())
  })
}

test "calls that are already analyzed have their entries in the first reply after a start" {
  with_server(() => {
    play_seven_calls()
    _ = totals()
    send_sigterm()

    set_disk_fault(:slow(100ms))  // so that work that was begun again would still be pending
    start([])
    first = caller("eve").get("/relay-faults")
    expect first.int_at("pending_minutes") == 0
    expect_five_of_seven(first)
  })
}

test "engineers aren't shown the participants in a call's verdict" {
  with_server(() => {
    Call("k", ["yan", "zed"]).play_round(0, (_, _) => true)
    expect faults_of("k").json_at("verdict") == list_of([person("yan"), person("zed"), relay_fra])
    expect_entries([entry("k", 20, [relay_fra], participants: 2)])
    for word in ["yan", "zed", `"participant"`] { expect not relays().contains(word) }
  })
}

// Everything is lossy for three people just before the hour, and then for two, which is a tie.
pub fn play_shrinking_call(id: Str) {
  call = Call(id, trio, start: 3540)
  call.play_round(3590, (_, _) => true)
  call.post_round("ann", 3600, [("bo", 400)])
  call.post_round("bo", 3600, [("ann", 400)])
}

test "an entry says how many participants are in its verdict, for the hours that are asked for" {
  with_server(() => {
    play_shrinking_call("k")
    for (query, seconds, people) in [
      ("", 50, 0),
      ("?to={at(3600)}", 30, 0),
      ("?from={at(3600)}", 20, 2),
    ] {
      shown = relays(query)
      expect shown.int_at("call_verdicts.0.degraded_seconds") == seconds
      expect shown.json_at("call_verdicts.0.verdict") == list_of([relay_fra])
      expect shown.int_at("call_verdicts.0.participants_in_verdict") == people
      for name in trio { expect not (shown.body + totals(query).body).contains(name) }
    }
  })
}

// Four people on any of three relays, with a new fault every ten seconds as the hour turns.
fn play_changing_faults(id: Str, edit rng: random.Rng) {
  relay_of = Map.of(quartet, name => (copy name, ["fra", "iad", "nyc"][rng.below(3)]))
  var call = Call(id, quartet, relay: none)
  for name, relay in relay_of { call.attach(relay, 3540, 3660, [name]) }
  for from in [3585, 3595, 3605] {
    (kind, who) = (rng.below(4), quartet[rng.below(4)])
    relay = relay_of[who]
    call.play_round(from, (receiver, sender) => match kind {
      0 => sender == who
      1 => receiver == who
      2 => relay_of[sender] == relay or relay_of[receiver] == relay
      else => relay_of[sender] == relay and relay_of[receiver] != relay
    })
  }
}

test "whatever the faults, engineers and support agree on each of the worst calls" (seed: u64) {
  set_time_limit(5m)
  with_server(() => {
    var rng = random.new(seed)

    // Each id begins with the one before it.
    for size in 1..=7 { play_changing_faults("k".repeat(size), edit rng) }
    expect_entries_match_support()
  })
}
