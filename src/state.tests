// These tests break each rule in `State.rules` on purpose. The routes never do, so nothing else
// would notice if a rule were weakened or removed.
import ./named { NamedLink, NamedPlace, OfParticipant, OfRelay }
import ./reports { Span }
import ./summaries { Fault }

const report = Report { span: Span { start: 0, end: 5 }, sent: [], received: [] }
const ann = "client:standup/ann"

// Whether the rules let `user_id` make this edit to a call in which Ann has made one report.
fn is_allowed(user_id: Str, make_edit: fn(edit State)) -> Bool {
  var before = State {}
  before.participants.put(("standup", "ann"), Participant { region: "eu", client_version: "1" })
  before.reports.put(("standup", "ann", 0), report)
  var after = copy before, tx = saved_state.fake_tx(user_id, Moment.epoch())
  make_edit(edit after)
  saved_state.run_rules(before, after, edit tx)
  tx.broken_rule is none
}

test "a participant keeps their region and client version" {
  key = ("standup", "ann")
  expect is_allowed(ann, s => _ = s.participants.update(key, p => p.reported_seconds = 5))
  expect not is_allowed(ann, s => _ = s.participants.update(key, p => p.region = "us"))
  expect not is_allowed(ann, s => _ = s.participants.update(key, p => p.client_version = "2"))
}

test "a report is never changed or removed" {
  expect not is_allowed(ann, s => s.reports.remove(("standup", "ann", 0)))
  longer = Report { ..report, span: Span { start: 0, end: 6 } }
  expect not is_allowed(ann, s => s.reports.put(("standup", "ann", 0), longer))
}

test "clients and relays report only as themselves" {
  expect is_allowed(ann, s => s.reports.put(("standup", "ann", 5), report))
  expect not is_allowed(ann, s => s.reports.put(("standup", "bo", 5), report))
  expect not is_allowed(ann, s => s.reports.put(("retro", "ann", 5), report))
  expect is_allowed("relay:fra", s => s.attachments.put(("standup", 0, "ann", "fra"), 5))
  expect not is_allowed("relay:nyc", s => s.attachments.put(("standup", 0, "ann", "fra"), 5))
}

// Gives Ann these seconds in one minute, each under a cause of its own, and adds `extra` to a
// total.
fn tally(edit state: State, seconds: [Int], extra: Int = 0) {
  for cause, count in seconds {
    group: Group = (0, "{cause}", "eu", "1")
    state.tallies.put(("standup", 0, "ann", "{cause}"), Tally { group, seconds: count })
    state.totals.put(group, count + extra)
  }
}

test "a participant has at most 60 degraded seconds in a minute" {
  expect is_allowed("", s => tally(edit s, [40, 20]))
  expect not is_allowed("", s => tally(edit s, [40, 21]))
}

test "the engineers' totals are the sum of the calls' tallies" {
  expect not is_allowed("", s => tally(edit s, [40], extra: 1))
  expect not is_allowed("", s => s.totals.put((0, "uplink", "eu", "1"), 1))
}

fn save_relay_fault(edit state: State, place: NamedPlace, link: NamedLink) {
  fault = Fault {
    certain_seconds: 5,
    possible_seconds: 0,
    span: report.span,
    links: Set.of([link]),
  }

  state.relay_faults.put((0, "standup"), RelayFaults { faults: Map.of_pairs([(place, fault)]) })
}

test "the relays' faults name no participant" {
  (relay, person) = (OfRelay { relay: "fra" }, OfParticipant { participant: "ann" })
  expect is_allowed("", s => save_relay_fault(edit s, :relay(relay), :relay(relay)))
  expect not is_allowed("", s => save_relay_fault(edit s, :participant(person), :relay(relay)))
  expect not is_allowed("", s => save_relay_fault(edit s, :relay(relay), :uplink(person)))
}

test "a key stops working when it expires, even if it hasn't been removed yet" {
  var state = State {}
  expires = Moment.epoch() + 1h
  state.keys.put(("standup", "ann"), ClientKey { hash: "abc", expires })
  expect state.key_holder("abc", expires - 1ms) is not none
  expect state.key_holder("abc", expires) is none
}
