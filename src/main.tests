// These tests run the real server on a simulated network, disk and clock.
import random
import server/rules
import server/scenarios {
  Reply, TestClient, becomes_true, power_loss, run_command, send_sigterm, set_disk_fault, start,
  wait,
}
import ./episodes
import ./reports
import ./scenes/clearing { play_unattached_listener }
import ./scenes/support/calls { Call, quartet, trio }
import ./scenes/support/replies {
  entry, expect_entries, expect_entries_match_support, expect_faults, list_of, pair, person,
  places_in, relay_fra, relay_iad, row, with_calls,
}
import ./scenes/support/requests {
  at, attach, caller, faults_of, got, join, post_reports, relays, report, sent, timeline_of, totals,
}
import ./scenes/timing { play_dip, play_quiet_start }
import ./summaries

with scenarios

pub fn with_server(scenario: fn()) { scenarios.run(main, settings: all_tokens(), scenario) }

fn all_tokens() -> List<Text> {
  [
    listed("SIGNALING", ["hub"]),
    listed("RELAY", ["fra", "iad", "nyc"]),
    listed("SUPPORT", ["sue"]),
    listed("ENGINEER", ["eve"]),
  ]
}

fn listed(role: Str, names: [Str]) -> Text {
  "{role}_TOKENS={names.map(name => "{name}:token-of-the-caller-{name}").join(",")}"
}

// A call's clients, by name.
type Party = Map<Text, TestClient>

// Enrolls them, and attaches them to `relay` for two minutes.
fn gather(call: Str, names: [Text], relay: Str = "fra", from: Int = 0) -> Party {
  party = Map.of(names, name => (copy name, join(call, name)))
  expect attach(relay, call, from, from + 120, names).status() == 204
  party
}

fn report_mic(client: TestClient, from: Int, receives: [Text]) {
  expect post_reports(client, [report(from, from + 10, [sent("mic", 500)], receives)]).status()
    == 200
}

// Everyone reports ten seconds of everyone else. `loses` is given a receiver and a sender.
fn play_round(party: Party, from: Int, loses: fn(Str, Str) -> Bool) {
  for name, client in party {
    others = party.keys().filter(other => other != name)
    receives = others.map(other => got(other, "mic", if loses(name, other) { 400 } else { 500 }))
    report_mic(client, from, receives)
  }
}

test "the relays' faults are by whole hours, but count every pending minute" {
  with_server(() => {
    for query in ["from={at(60)}", "to={at(60)}", "from={at(0)}&to={at(0)}"] {
      expect caller("eve").get("/relay-faults?{query}").text_at("error") == "bad_time"
    }

    Call("standup", ["ann"], relay: none).post_round("ann", 0)
    expect caller("eve").get("/relay-faults?from={at(3600)}").int_at("pending_minutes") == 3
  })
}

const both_ways: List<Text> = [
  `{"kind":"relay_link","from":"fra","to":"iad"}`,
  `{"kind":"relay_link","from":"iad","to":"fra"}`,
]

// The link from fra to iad fails just before the hour, and the one back ten seconds later.
fn play_split() {
  on_fra = gather("split", ["ann", "bo"], from: 3540)
  var party = gather("split", ["cy", "di"], relay: "iad", from: 3540)
  for name, client in on_fra { party[name] = client }
  play_round(party, 3595, (receiver, sender) => on_fra.has(sender) and not on_fra.has(receiver))
  play_round(party, 3605, (receiver, sender) => on_fra.has(sender) != on_fra.has(receiver))
}

test "a pair of relays has one row, which counts only the hours that are asked for" {
  with_server(() => {
    play_split()
    whole = row(pair, (60, 0), 3595, 3615, both_ways)
    expect_faults(faults_of("split"), [60, 0, 0], [whole], [pair])
    for (query, expected) in [
      ("", whole),
      ("?to={at(3600)}", row(pair, (10, 0), 3595, 3600, both_ways[..1])),
      ("?from={at(3600)}", row(pair, (50, 0), 3600, 3615, both_ways)),
    ] {
      expect relays(query).json_at("rows") == list_of([with_calls(expected, 1, ["split"])])
    }
  })
}

const eight_calls: List<Text> = List.filled_by(7, i => "k{i + 1}") + ["split"]

// Six calls in which fra is one of three suspects, one in which it's certain, and `split`.
fn play_eight_calls() {
  play_split()
  for call in reverse eight_calls[..7] {
    party = gather(call, if call == "k7" { trio } else { trio[..2] })
    play_round(party, 0, (_, _) => true)
    if call == "k6" { play_round(party, 10, (_, _) => true) }
  }
}

fn expect_eight_calls() {
  between = with_calls(row(pair, (60, 0), 3595, 3615, both_ways), 1, ["split"])
  fra = with_calls(row(relay_fra, (30, 140), 0, 20, [relay_fra]), 7, ["k7", "k6", "k1", "k2", "k3"])
  expect relays().json_at("rows") == list_of([between, fra])
  expect relays("?to={at(3600)}").json_at("rows.0") == fra
  expect_entries_match_support()
}

test "engineers see the most certain seconds first, and each place's five worst calls" {
  with_server(() => {
    play_eight_calls()
    expect_eight_calls()
  })
}

test "rows that rank equally go by kind and name, and engineers' then go by possible seconds" {
  with_server(() => {
    for (call, near, far) in [("standup", "nyc", "iad"), ("retro", "nyc", "fra")] {
      report_mic(gather(call, ["zed"], near)["zed"], 0, [])
      report_mic(gather(call, ["bo"], far)["bo"], 0, [got("zed", "mic", 400)])
    }

    (iad, nyc) = (relay_fra.replace("fra", "iad"), relay_fra.replace("fra", "nyc"))
    fra_nyc = `{"kind":"relay_pair","relays":["fra","nyc"]}`
    iad_nyc = `{"kind":"relay_pair","relays":["iad","nyc"]}`
    expect places_in(faults_of("standup")) == [person("bo"), person("zed"), iad, nyc, iad_nyc]
    expect places_in(relays()) == [nyc, relay_fra, iad, fra_nyc, iad_nyc]
    expect not relays().contains("zed")
  })
}

fn drop_summaries(edit stored: state.State) {
  _ = stored.summaries.remove_range(:all)
  _ = stored.relay_faults.remove_range(:all)
  stored.backfill_after = state.State {}.backfill_after
}

// Puts all of the saved trouble down to fra, and leaves nothing pending or to be queued.
fn blame_fra(edit stored: state.State) {
  fra = episodes.OfRelay { relay: "fra" }
  link = episodes.Suspect.relay(fra)
  for key in stored.episodes.all().keys() {
    _ = stored.episodes.update(key, episode => episode.explanations = [[link]])
  }

  for (call, minute, name) in stored.summaries.all().keys() {
    span = reports.Span { start: minute, end: minute + 3 }
    fault = summaries.Fault { certain_seconds: 3, possible_seconds: 0, span, links: Set.of([link]) }
    faults = Map.of_pairs([(summaries.NamedPlace.relay(fra), fault)])
    stored.summaries.put((call, minute, name), summaries.Summary { located_seconds: 3, faults })
    stored.relay_faults.put((minute, call), state.RelayFaults { faults })
  }
}

// Given an argument, this leaves the data as an earlier release might have: with the wrong place
// blamed if it's `misjudge`, and otherwise without summaries.
fn main_or_downgrade() -> u8 {
  [command] = Env.args() else return main()
  {
    with saved_state.Store = saved_state_disk.open(database) {
      database.change(rules.no_caller(), (stored, _) => {
        stored.analysis_version = state.State {}.analysis_version
        if command == "misjudge" { blame_fra(edit stored) } else { drop_summaries(edit stored) }
      })
    }
  } catch _ {
    return 1
  }

  0
}

// What the routes that came before summaries say about the eight calls.
fn older_replies() -> List<Text> {
  eight_calls.map(call => timeline_of(call).body) + [totals().body]
}

// Stores the eight calls without summaries, and stops. `upgrade` has to start the server again.
fn expect_upgrade(upgrade: fn()) {
  scenarios.run(main_or_downgrade, settings: all_tokens(), () => {
    play_eight_calls()
    before = older_replies()
    send_sigterm()
    expect run_command("downgrade").exit_code == 0

    upgrade()
    expect_eight_calls()
    expect_faults(
      faults_of("split"),
      [60, 0, 0],
      [row(pair, (60, 0), 3595, 3615, both_ways)],
      [pair],
    )
    expect older_replies() == before

    set_disk_fault(:slow(100ms))  // so that work that was begun again would still be pending
    start([])
    expect all_pending() == 0
  })
}

fn all_pending() -> Int { caller("eve").get("/relay-faults").int_at("pending_minutes") }

test "calls that were stored without summaries get them, once" {
  expect_upgrade(() => {
    set_disk_fault(:slow(100ms))  // so that the work is still under way when it's asked about
    start([])
    expect caller("sue").get("/calls/split/faults").int_at("pending_minutes") == 4
    expect becomes_true(1m, () => all_pending() < 20) and all_pending() > 0
    power_loss()
    start([])
    expect 0 < all_pending() < 20
    set_disk_fault(:ok)
  })
}

test "a new call doesn't wait for the old ones to be analyzed" {
  expect_upgrade(() => {
    set_disk_fault(:slow(100ms))  // A scene waits only 10 s for a start.
    start([])
    set_disk_fault(:slow(1s))
    _ = gather("new", ["ann"])
    _ = faults_of("new")
    expect all_pending() > 0
    set_disk_fault(:ok)
  })
}

test "whatever fails during an upgrade, old calls get their summaries" {
  set_time_limit(5m)
  expect_upgrade(() => simulate(() => {
    start([])
    wait(2s)
  }))
}

test "a worst call has its verdict beside the rows" {
  with_server(() => {
    expect_entries([])
    play_round(gather("k", trio), 0, (_, _) => true)
    expect_entries([entry("k", 30, [relay_fra])])
    expect relays().json_at("rows.0.worst_calls") == `["k"]`
  })
}

test "a relay is in a call's verdict only while it has half of the call's degraded seconds" {
  with_server(() => {
    party = gather("k", trio)
    play_round(party, 0, (_, _) => true)
    play_round(party, 10, (_, sender) => sender == "ann")
    play_round(party, 20, (receiver, _) => receiver == "bo")
    expect_entries([entry("k", 60, [relay_fra])])
    expect relays().int_at("rows.0.certain_seconds") == 30

    play_round(party, 30, (receiver, _) => receiver == "cy")
    expect_entries([entry("k", 70, [])])
    expect relays().int_at("rows.0.certain_seconds") == 30
  })
}

test "an entry counts unexplained seconds, and follows a late attachment" {
  with_server(() => {
    party = Map.of(trio, name => (copy name, join("k", name)))
    expect attach("fra", "k", 0, 10, trio).status() == 204
    for from in [0, 10, 20] { play_round(party, from, (_, _) => true) }
    expect_entries([entry("k", 90, [])])

    expect attach("fra", "k", 10, 30, trio).status() == 204
    expect_entries([entry("k", 90, [relay_fra])])
  })
}

test "a call in two rows has one entry, which counts only the hours that are asked for" {
  with_server(() => {
    on_fra = gather("k", ["ann", "bo"], from: 3540)
    var party = gather("k", ["cy", "di"], relay: "iad", from: 3540)
    for name, client in on_fra { party[name] = client }
    for from in [3585, 3595] {
      play_round(party, from, (receiver, sender) => on_fra.has(sender) and not on_fra.has(receiver))
    }

    play_round(party, 3605, (receiver, sender) => not (on_fra.has(sender) and on_fra.has(receiver)))
    expect_entries([entry("k", 80, [relay_iad, pair])])
    expect_entries([entry("k", 30, [pair])], "?to={at(3600)}")
    expect_entries([entry("k", 50, [relay_iad])], "?from={at(3600)}")
    expect_entries([], "?from={at(7200)}")
    expect places_in(relays()) == [relay_iad, pair]
    expect places_in(relays("?from={at(3600)}")) == [relay_iad, pair]
  })
}

// Seven calls on a bad relay, of which the last suffers for twice as long.
fn play_seven_calls() {
  for call in reverse eight_calls[..7] {
    party = gather(call, trio)
    play_round(party, 0, (_, _) => true)
    if call == "k7" { play_round(party, 10, (_, _) => true) }
  }
}

fn expect_five_of_seven(shown: Reply) {
  expect shown.json_at("rows.0.worst_calls") == `["k7","k1","k2","k3","k4"]`
  shorter = eight_calls[..4].map(call => entry(call, 30, [relay_fra]))
  expect shown.json_at("call_verdicts") == list_of(shorter + [entry("k7", 60, [relay_fra])])
}

test "only the worst calls have entries, in order of id" {
  with_server(() => {
    play_seven_calls()
    expect_five_of_seven(relays())
  })
}

test "calls that are already analyzed have their entries in the first reply after a start" {
  with_server(() => {
    play_seven_calls()
    _ = totals()
    send_sigterm()

    set_disk_fault(:slow(100ms))  // so that work that was begun again would still be pending
    start([])
    first = caller("eve").get("/relay-faults")
    expect first.int_at("pending_minutes") == 0
    expect_five_of_seven(first)
  })
}

test "engineers aren't shown the participants in a call's verdict" {
  with_server(() => {
    play_round(gather("k", ["yan", "zed"]), 0, (_, _) => true)
    expect faults_of("k").json_at("verdict") == list_of([person("yan"), person("zed"), relay_fra])
    expect_entries([entry("k", 20, [relay_fra], participants: 2)])
    for word in ["yan", "zed", `"participant"`] { expect not relays().contains(word) }
  })
}

// Four people on any of three relays, with a new fault every ten seconds as the hour turns.
fn play_changing_faults(call: Str, edit rng: random.Rng) {
  relay_of = Map.of(quartet, name => (copy name, ["fra", "iad", "nyc"][rng.below(3)]))
  var party: Party = Map()
  for name, relay in relay_of { party[name] = gather(call, [name], relay, from: 3540)[name] }
  for from in [3585, 3595, 3605] {
    (kind, who) = (rng.below(4), quartet[rng.below(4)])
    relay = relay_of[who]
    play_round(party, from, (receiver, sender) => match kind {
      0 => sender == who
      1 => receiver == who
      2 => relay_of[sender] == relay or relay_of[receiver] == relay
      else => relay_of[sender] == relay and relay_of[receiver] != relay
    })
  }
}

test "whatever the faults, engineers and support agree on each of the worst calls" (seed: u64) {
  set_time_limit(5m)
  with_server(() => {
    var rng = random.new(seed)

    // Each id begins with the one before it.
    for size in 1..=7 { play_changing_faults("k".repeat(size), edit rng) }
    expect_entries_match_support()
  })
}

// Everything is lossy for three people just before the hour, and then for two, which is a tie.
fn play_shrinking_call(call: Str) {
  var party = gather(call, trio, from: 3540)
  play_round(party, 3590, (_, _) => true)
  party.retain((name, _) => name != "cy")
  play_round(party, 3600, (_, _) => true)
}

test "an entry says how many participants are in its verdict, for the hours that are asked for" {
  with_server(() => {
    play_shrinking_call("k")
    for (query, seconds, people) in [
      ("", 50, 0),
      ("?to={at(3600)}", 30, 0),
      ("?from={at(3600)}", 20, 2),
    ] {
      shown = relays(query)
      expect shown.int_at("call_verdicts.0.degraded_seconds") == seconds
      expect shown.json_at("call_verdicts.0.verdict") == list_of([relay_fra])
      expect shown.int_at("call_verdicts.0.participants_in_verdict") == people
      for name in trio { expect not (shown.body + totals(query).body).contains(name) }
    }
  })
}

fn all_replies(calls: [Text]) -> List<Text> {
  calls.map(call => timeline_of(call).body + faults_of(call).body) + [totals().body, relays().body]
}

test "calls that an earlier version analyzed get today's answers, with nothing more posted" {
  scenarios.run(main_or_downgrade, settings: all_tokens(), () => {
    calls: List<Text> = ["unattached", "quiet", "dip", "shrinking"]
    _ = play_unattached_listener(calls[0])
    play_quiet_start(calls[1], first: 0)
    play_dip(calls[2], arrived: 950)
    play_shrinking_call(calls[3])
    fresh = all_replies(calls)
    send_sigterm()
    expect run_command("misjudge").exit_code == 0

    set_disk_fault(:slow(100ms))  // so that the work is still under way when it's asked about
    start([])
    expect all_pending() > 0
    power_loss()
    set_disk_fault(:ok)
    start([])
    expect all_replies(calls) == fresh
  })
}
