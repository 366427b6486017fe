// The JSON that scenes expect in replies, and the checks that several subjects share.
import json
import server/scenarios { Reply }
import ./requests { at, faults_of, relays, timeline_of }

pub fn list_of(items: [Text]) -> Text { "[{items.join(",")}]" }

pub fn uplink(name: Str) -> Text {
  json.object().put("kind", "uplink").put("participant", name).finish()
}

pub fn downlink(name: Str) -> Text {
  json.object().put("kind", "downlink").put("participant", name).finish()
}

pub fn person(name: Str) -> Text {
  json.object().put("kind", "participant").put("participant", name).finish()
}

// A relay is written the same way as a link and as a place.
pub const relay_fra = `{"kind":"relay","relay":"fra"}`
pub const relay_iad = `{"kind":"relay","relay":"iad"}`

pub const pair = `{"kind":"relay_pair","relays":["fra","iad"]}`

// The explanations of a loss that any one of these links accounts for.
pub fn any_of(links: [Text]) -> Text { "[{links.map(link => "[{link}]").join(",")}]" }

pub const uplink_of_ann = `[[{"kind":"uplink","participant":"ann"}]]`

pub fn ann_or_fra() -> Text { any_of([uplink("ann"), relay_fra]) }

// `seconds` is the certain and the possible ones.
pub fn row(place: Str, seconds: (Int, Int), from: Int, to: Int, links: [Text]) -> Text {
  "\{\"place\":{place},\"certain_seconds\":{seconds.0},\"possible_seconds\":{seconds.1},"
    + "\"start\":\"{at(from)}\",\"end\":\"{at(to)}\",\"links\":{list_of(links)}}"
}

// A `row` as engineers read it.
pub fn with_calls(plain_row: Str, calls: Int, worst: [Text]) -> Text {
  "{plain_row.trim_suffix("}")},\"calls\":{calls},\"worst_calls\":{json.encode(copy worst)}}"
}

// One of the `call_verdicts`.
pub fn entry(call: Str, seconds: Int, verdict: [Text], participants: Int = 0) -> Text {
  "\{\"call\":\"{call}\",\"degraded_seconds\":{seconds},\"verdict\":{list_of(verdict)},"
    + "\"participants_in_verdict\":{participants}}"
}

pub fn places_in(shown: Reply) -> List<Text> {
  List.filled_by(shown.int_at("rows.size"), i => shown.json_at("rows.{i}.place"))
}

// Each of `expected` is an episode's start, end and explanations.
pub fn expect_episodes(call: Str, expected: [(Int, Int, Text)], percent: Int) {
  shown = timeline_of(call)
  expect shown.int_at("episodes.size") == expected.size
  for i, (from, to, explanations) in expected {
    expect shown.text_at("episodes.{i}.start") == at(from)
    expect shown.text_at("episodes.{i}.end") == at(to)
    expect shown.json_at("episodes.{i}.explanations") == explanations
    expect shown.int_at("episodes.{i}.worst_loss_percent") == percent
  }
}

pub fn expect_no_loss(call: Str) {
  shown = timeline_of(call)
  expect shown.json_at("episodes") == "[]"
  for i in 0..3 {
    expect shown.int_at("participants.{i}.degraded_seconds") == 0
  }
}

pub fn expect_loss_at_bo(call: Str, from: Int, to: Int, percent: Int) {
  expect_episodes(call, [(from, to, any_of([downlink("bo")]))], percent)
  expect timeline_of(call).int_at("participants.1.degraded_seconds") == to - from
}

// `seconds` is the located, the tied and the unexplained ones.
pub fn expect_faults(shown: Reply, seconds: [Int; 3], rows: [Text], verdict: [Text]) {
  for i, part in ["located", "tied", "unexplained"] {
    expect shown.int_at("{part}_seconds") == seconds[i]
  }

  expect shown.int_at("degraded_seconds") == seconds.sum()
  expect shown.json_at("rows") == list_of(rows)
  expect shown.json_at("verdict") == list_of(verdict)
}

// Bo's and Di's downlinks are to blame from `from` to 30, and nothing else is.
pub fn expect_two_downlinks(call: Str, from: Int, percent: Int) {
  (names, seconds) = (["bo", "di"], 30 - from)
  expect_episodes(call, names.map(name => (from, 30, any_of([downlink(name)]))), percent)
  rows = names.map(name => row(person(name), (seconds, 0), from, 30, [downlink(name)]))
  expect_faults(faults_of(call), [2 * seconds, 0, 0], rows, names.map(name => person(name)))
  expect relays().json_at("rows") == "[]"
}

pub fn expect_entries(entries: [Text], query: Str = "") {
  expect relays(query).json_at("call_verdicts") == list_of(entries)
}

// Each of the worst calls has one entry, with what support reads of it apart from people's names.
pub fn expect_entries_match_support() {
  shown = relays()
  var calls = List<Text>()
  for i in 0..shown.int_at("rows.size") {
    for j in 0..shown.int_at("rows.{i}.worst_calls.size") {
      calls.push_unique(shown.text_at("rows.{i}.worst_calls.{j}"))
    }
  }

  expect_entries(calls.sorted().map(call => {
    theirs = faults_of(call)
    verdict = List.filled_by(theirs.int_at("verdict.size"), i => theirs.json_at("verdict.{i}"))
    at_relays = verdict.filter(place => not place.contains(`"kind":"participant"`))
    entry(call, theirs.int_at("degraded_seconds"), at_relays, verdict.size - at_relays.size)
  }))
}
