// A scene runs the real server on a simulated network, disk and clock. The ones here start it on an
// earlier release's data, and scenes/ has a file for each other subject.
import server/rules
import server/scenarios {
  becomes_true, power_loss, run_command, send_sigterm, set_disk_fault, start, wait,
}
import ./named { NamedLink, NamedPlace, OfRelay }
import ./reports
import ./scenes/call_verdicts { play_shrinking_call }
import ./scenes/clearing { play_unattached_listener }
import ./scenes/relay_rows { both_ways, eight_calls, expect_eight_calls, play_eight_calls }
import ./scenes/support/calls { Call }
import ./scenes/support/replies { expect_faults, pair, row }
import ./scenes/support/requests { caller, faults_of, relays, timeline_of, totals }
import ./scenes/timing { play_dip, play_quiet_start }
import ./summaries

with scenarios

pub fn with_server(scenario: fn()) { scenarios.run(main, settings: all_tokens(), scenario) }

fn all_tokens() -> List<Text> {
  [
    listed("SIGNALING", ["hub"]),
    listed("RELAY", ["fra", "iad", "nyc"]),
    listed("SUPPORT", ["sue"]),
    listed("ENGINEER", ["eve"]),
  ]
}

fn listed(role: Str, names: [Str]) -> Text {
  "{role}_TOKENS={names.map(name => "{name}:token-of-the-caller-{name}").join(",")}"
}

fn drop_summaries(edit stored: state.State) {
  _ = stored.summaries.remove_range(:all)
  _ = stored.relay_faults.remove_range(:all)
  stored.backfill_after = state.State {}.backfill_after
}

// Puts all of the saved trouble down to fra, and leaves nothing pending or to be queued.
fn blame_fra(edit stored: state.State) {
  fra = OfRelay { relay: "fra" }
  link = NamedLink.relay(fra)
  for key in stored.episodes.all().keys() {
    _ = stored.episodes.update(key, episode => episode.explanations = [[link]])
  }

  for (call, minute, name) in stored.summaries.all().keys() {
    span = reports.Span { start: minute, end: minute + 3 }
    fault = summaries.Fault { certain_seconds: 3, possible_seconds: 0, span, links: Set.of([link]) }
    faults = Map.of_pairs([(NamedPlace.relay(fra), fault)])
    stored.summaries.put((call, minute, name), summaries.Summary { located_seconds: 3, faults })
    stored.relay_faults.put((minute, call), state.RelayFaults { faults })
  }
}

// Given an argument, this leaves the data as an earlier release might have: with the wrong place
// blamed if it's `misjudge`, and otherwise without summaries.
fn main_or_downgrade() -> u8 {
  [command] = Env.args() else return main()
  {
    with saved_state.Store = saved_state_disk.open(database) {
      database.change(rules.no_caller(), (stored, _) => {
        stored.analysis_version = state.State {}.analysis_version
        if command == "misjudge" { blame_fra(edit stored) } else { drop_summaries(edit stored) }
      })
    }
  } catch _ {
    return 1
  }

  0
}

// What the routes that came before summaries say about the eight calls.
fn older_replies() -> List<Text> {
  eight_calls.map(call => timeline_of(call).body) + [totals().body]
}

// Stores the eight calls without summaries, and stops. `upgrade` has to start the server again.
fn expect_upgrade(upgrade: fn()) {
  scenarios.run(main_or_downgrade, settings: all_tokens(), () => {
    play_eight_calls()
    before = older_replies()
    send_sigterm()
    expect run_command("downgrade").exit_code == 0

    upgrade()
    expect_eight_calls()
    expect_faults(
      faults_of("split"),
      [60, 0, 0],
      [row(pair, (60, 0), 3595, 3615, both_ways)],
      [pair],
    )
    expect older_replies() == before

    set_disk_fault(:slow(100ms))  // so that work that was begun again would still be pending
    start([])
    expect all_pending() == 0
  })
}

fn all_pending() -> Int { caller("eve").get("/relay-faults").int_at("pending_minutes") }

test "calls that were stored without summaries get them, once" {
  expect_upgrade(() => {
    set_disk_fault(:slow(100ms))  // so that the work is still under way when it's asked about
    start([])
    expect caller("sue").get("/calls/split/faults").int_at("pending_minutes") == 4
    expect becomes_true(1m, () => all_pending() < 20) and all_pending() > 0
    power_loss()
    start([])
    expect 0 < all_pending() < 20
    set_disk_fault(:ok)
  })
}

test "a new call doesn't wait for the old ones to be analyzed" {
  expect_upgrade(() => {
    set_disk_fault(:slow(100ms))  // A scene waits only 10 s for a start.
    start([])
    set_disk_fault(:slow(1s))
    _ = Call("new", ["ann"])
    _ = faults_of("new")
    expect all_pending() > 0
    set_disk_fault(:ok)
  })
}

test "whatever fails during an upgrade, old calls get their summaries" {
  set_time_limit(5m)
  expect_upgrade(() => simulate(() => {
    start([])
    wait(2s)
  }))
}

fn all_replies(calls: [Text]) -> List<Text> {
  calls.map(call => timeline_of(call).body + faults_of(call).body) + [totals().body, relays().body]
}

test "calls that an earlier version analyzed get today's answers, with nothing more posted" {
  scenarios.run(main_or_downgrade, settings: all_tokens(), () => {
    calls: List<Text> = ["unattached", "quiet", "dip", "shrinking"]
    _ = play_unattached_listener(calls[0])
    play_quiet_start(calls[1], first: 0)
    play_dip(calls[2], arrived: 950)
    play_shrinking_call(calls[3])
    fresh = all_replies(calls)
    send_sigterm()
    expect run_command("misjudge").exit_code == 0

    set_disk_fault(:slow(100ms))  // so that the work is still under way when it's asked about
    start([])
    expect all_pending() > 0
    power_loss()
    set_disk_fault(:ok)
    start([])
    expect all_replies(calls) == fresh
  })
}
