// These tests play out a call second by second, and let each client count it in its own intervals.
import random
import ./episodes { Timeline }
import ./named { Between, NamedLink, OfParticipant, OfRelay }
import ./reports { Received, Sent, StreamState }
import ./state { Call, Participant }

type Person = Int where 0 <= it < 4
type Length = Int where 1 <= it <= 30
type Offset = Int where 0 <= it < 30
type Time = Int where 60 <= it < 240

// When each of the four clients starts to report, and how long its intervals are.
type Clocks { of: [(Offset, Length); 4] }

type Event =
  | bad_uplink(Person)
  | bad_downlink(Person)
  | mutes(Person)
  | pauses(Person)
  | busy(Person)

type Spell { event: Event, start: Time, length: Length }

const whole_call = Span { start: 0, end: 360 }

fn during(spells: [Spell], event: Event, second: Int) -> Bool {
  spells.any(spell => spell.event == event and spell.start <= second < spell.start + spell.length)
}

fn sent_at(spells: [Spell], sender: Person, second: Int) -> Int {
  if during(spells, :mutes(sender), second) { return 0 }
  if during(spells, :busy(sender), second) { 300 } else { 100 }
}

fn received_at(spells: [Spell], sender: Person, receiver: Person, second: Int) -> Int {
  if during(spells, :pauses(receiver), second) { return 0 }
  is_cut =
    during(spells, :bad_uplink(sender), second) or during(spells, :bad_downlink(receiver), second)
  if is_cut { 0 } else { sent_at(spells, sender, second) }
}

fn report_of(spells: [Spell], who: Person, span: Span) -> Report {
  ticks = List.filled_by(span.seconds(), at => span.start + at)
  is_muted = ticks.any(second => during(spells, :mutes(who), second))
  is_paused = ticks.any(second => during(spells, :pauses(who), second))
  var received = List<Received>()
  for sender in 0..4 {
    if sender == who { continue }
    packets = ticks.sum(second => received_at(spells, sender, who, second))
    state: StreamState = if is_paused { :paused } else { :active }
    for stream in ["cam", "mic"] {
      received.push(Received { sender: "p{sender}", stream, packets, state })
    }
  }

  packets = ticks.sum(second => sent_at(spells, who, second))
  state: StreamState = if is_muted { :muted } else { :active }
  Report { span, sent: ["cam", "mic"].map(stream => Sent { stream, packets, state }), received }
}

fn played(clocks: Clocks, spells: [Spell]) -> State {
  var state = State {}
  state.calls.put("c", Call { longest_interval: clocks.of.map(clock => clock.1).max() else 0 })
  for who, (offset, length) in clocks.of {
    state.participants.put(("c", "p{who}"), Participant { region: "eu", client_version: "1" })
    for minute in whole_call.minutes() {
      state.attachments.put(("c", minute.start, "p{who}", "fra"), minute.end)
    }

    for start in offset..330 by length {
      span = Span { start, end: start + length }
      state.reports.put(("c", "p{who}", start), report_of(spells, who, span))
    }
  }

  state
}

test "muting and pausing are never loss, however the intervals fall" (
  clocks: Clocks,
  idle: [(Person, Bool, Time, Length); 4],
) {
  spells = idle.map(((who, mutes, start, length)) => {
    Spell { event: if mutes { :mutes(who) } else { :pauses(who) }, start, length }
  })

  expect analyze(played(clocks, spells), "c", whole_call)
    == Analysis { episodes: [], degraded: [], summaries: Map() }
}

test "a bad uplink is found, and nothing else is blamed, however the intervals fall" (
  clocks: Clocks,
  who: Person,
  start: Time,
) {
  spells = [Spell { event: :bad_uplink(who), start, length: 30 }]
  found = analyze(played(clocks, spells), "c", whole_call)
  uplink = NamedLink.uplink(OfParticipant { participant: "p{who}" })
  expect found.episodes.any(episode => episode.span.has(start + 15))
  expect found.episodes.all(episode => episode.explanations == [[uplink]])
  expect found.degraded.size == 3 and found.degraded.all(one => one.cause == :uplink)
}

test "a bad downlink degrades one participant, once for each second" (clocks: Clocks, who: Person) {
  found = analyze(
    played(clocks, [Spell { event: :bad_downlink(who), start: 100, length: 30 }]),
    "c",
    whole_call,
  )
  [degraded] = found.degraded else panic("one participant has one cause")
  expect degraded.participant == "p{who}" and degraded.cause == :downlink

  // It's exact to within an interval at each end.
  length = clocks.of[who].1
  expect 30 - 2 * (length - 1) <= degraded.seconds <= 30 + 2 * (length - 1)
}

// The same call, in which only the first `speakers` are heard.
fn with_speakers(take state: State, speakers: Int) -> State {
  heard = List.filled_by(speakers, who => "p{who}")
  for key in state.reports.all().keys() {
    _ = state.reports.update(key, report => report.received.retain(got => heard.has(got.sender)))
  }

  state
}

test "someone who was cut off is degraded for that long, whatever else went wrong" (seed: u64) {
  var rng = random.new(seed)
  var clocks = Clocks { of: [(0, 1); 4] }
  for who in 0..4 {
    clocks.of[who] = (rng.below(30), [1, 5, 10, 30][rng.below(4)])
  }

  speakers = rng.between(1, 4)
  spells = List.filled_by(4, _ => {
    (event, longest) = if rng.chance(0.5) {
      (Event.bad_uplink(rng.below(speakers)), 5)
    } else {
      (Event.bad_downlink(rng.below(4)), 30)
    }

    Spell { event, start: rng.between(100, 130), length: rng.between(1, longest) }
  })

  state = with_speakers(played(clocks, spells), speakers)
  for who in 0..4 {
    for report in read_reports(state, "c", "p{who}", Span { start: 100, end: 160 }) {
      fewest_packets = report.received.map(got => got.packets).min() else continue
      cut_off = report.span.seconds() - fewest_packets / 100
      if cut_off < 2 { continue }
      theirs = analyze(state, "c", report.span).degraded.filter(one => one.participant == "p{who}")
      expect theirs.sum(one => one.seconds) >= cut_off
    }
  }
}

const stream_names: List<Text> = ["cam", "mic", "screen"]

// The links from one person to another, given each person's relay.
fn links_between(relays: [Text], sender: Int, receiver: Int) -> List<NamedLink> {
  (from, to) = (relays[sender], relays[receiver])
  var links: List<NamedLink> = [
    :uplink(OfParticipant { participant: "p{sender}" }),
    :relay(OfRelay { relay: from }),
    :downlink(OfParticipant { participant: "p{receiver}" }),
  ]

  if from != to {
    links += [:relay_link(Between { from, to }), :relay(OfRelay { relay: to })]
  }

  links
}

type Subscription { sender: Int, receiver: Int, stream: Text, state: StreamState }

// Each person takes some of the others' streams, and has paused a few of those.
fn drawn_subscriptions(edit rng: random.Rng) -> List<Subscription> {
  var all = List<Subscription>()
  for sender in 0..4 {
    for receiver in 0..4 {
      for stream in stream_names {
        if sender == receiver or rng.chance(0.5) { continue }
        state: StreamState = if rng.chance(0.2) { :paused } else { :active }
        all.push(Subscription { sender, receiver, stream, state })
      }
    }
  }

  all
}

// A call with one report each, for 0-5, in which every stream has 500 packets.
fn brief_call(relays: [Text], taken: [Subscription], arrived: fn(Subscription) -> Int) -> State {
  var state = State {}
  state.calls.put("c", Call { longest_interval: 5 })
  sent = stream_names.map(stream => Sent { stream, packets: 500, state: :active })
  for who, relay in relays {
    received = taken.filter(one => one.receiver == who).map(one => {
      Received {
        sender: "p{one.sender}",
        stream: one.stream,
        packets: arrived(one),
        state: one.state,
      }
    })

    state.participants.put(("c", "p{who}"), Participant { region: "eu", client_version: "1" })
    state.attachments.put(("c", 0, "p{who}", relay), 5)
    state.reports.put(("c", "p{who}", 0), Report {
      span: Span { start: 0, end: 5 },
      sent,
      received,
    })
  }

  state
}

test "a link that drops only some kinds of stream is named, whoever takes which" (seed: u64) {
  var rng = random.new(seed)
  relays: List<Text> = List.filled_by(4, _ => if rng.chance(0.7) { "fra" } else { "nyc" })
  taken = drawn_subscriptions(edit rng)
  victim = rng.choice(taken.filter(one => one.state == :active)) else return
  dropped = stream_names.filter(name => name == victim.stream or rng.chance(0.2))
  for broken in links_between(relays, victim.sender, victim.receiver) {
    state = brief_call(relays, taken, one => {
      crosses = links_between(relays, one.sender, one.receiver).has(broken)
      if one.state != :active { 0 } else if crosses and dropped.has(one.stream) { 400 } else { 500 }
    })

    found = analyze(state, "c", Span { start: 0, end: 5 }).episodes
    expect found.size == 1 and found[0].explanations.any(links => links.has(broken))
  }
}

test "a minute at a time finds just what the whole call at once does" (
  clocks: Clocks,
  spells: [Spell; 6],
) {
  state = played(clocks, spells)
  var timeline = Timeline(), by_minute = Map<(Text, Cause), Int>()
  var added_up = Map<Text, Summary>()
  for minute in whole_call.minutes() {
    found = analyze(state, "c", minute)
    for name, summary in found.summaries { added_up.get_or_insert(name, Summary {}).add(summary) }
    for episode in found.episodes { timeline.add(episode) }
    for one in found.degraded {
      by_minute.get_or_insert((one.participant, one.cause), 0) += one.seconds
    }
  }

  whole = analyze(state, "c", whole_call)
  expect timeline.episodes == whole.episodes
  expect added_up == whole.summaries
  expect by_minute
    == Map.of(whole.degraded, one => ((copy one.participant, one.cause), one.seconds))
}

// Six minutes of a call in which intervals vary up to `longest`, and counts are short, over, idle,
// unlisted or unreported. People change relays, and are sometimes on two or on none.
fn ragged_call(edit rng: random.Rng, longest: Length) -> State {
  var state = State {}
  state.calls.put("c", Call { longest_interval: longest })
  for who in 0..4 {
    state.participants.put(("c", "p{who}"), Participant { region: "eu", client_version: "1" })
    for start in 0..360 by 30 {
      for (relay, chance) in [("fra", 0.8), ("nyc", 0.2)] {
        if rng.chance(chance) {
          state.attachments.put(("c", start, "p{who}", relay), start + 30)
        }
      }
    }

    var start = 0
    while start < 360 {
      length = if rng.chance(0.7) { longest } else { rng.between(1, longest) }
      report = ragged_report(edit rng, who, Span { start, end: start + length })
      if rng.chance(0.98) { state.reports.put(("c", "p{who}", start), report) }
      start += length
    }
  }

  state
}

fn ragged_report(edit rng: random.Rng, who: Int, span: Span) -> Report {
  packets = 100 * span.seconds()
  var received = List<Received>()
  for sender in 0..4 {
    for (stream, uneven) in [("cam", 0.2), ("mic", 0.4)] {
      if sender == who or rng.chance(0.05) { continue }
      extra = if rng.chance(uneven) { rng.between(-packets / 2, packets / 4) } else { 0 }
      state: StreamState = if rng.chance(0.03) { :paused } else { :active }
      received.push(Received { sender: "p{sender}", stream, packets: packets + extra, state })
    }
  }

  sent = ["cam", "mic"].map(stream => {
    Sent { stream, packets, state: if rng.chance(0.03) { :muted } else { :active } }
  })

  Report { span, sent, received }
}

test "the reports within a minute's reach give just what the whole call does" (
  seed: u64,
  longest: Length,
) {
  var rng = random.new(seed)
  var whole = ragged_call(edit rng, longest), near = copy whole
  minute = Span { start: 180, end: 240 }
  for (key, report) in whole.reports.all().to_list() {
    if report.span.overlap(reach(whole, "c", minute)) == 0 { near.reports.remove(key) }
  }

  // With intervals this long, an analysis reads every report.
  whole.calls.put("c", Call { longest_interval: 300 })
  expect analyze(near, "c", minute) == analyze(whole, "c", minute)
}

// A proof doesn't know the order of a table's keys, so it can't say this.
test "reading a span misses no report that overlaps it" (seed: u64, longest: Length, start: Time) {
  var rng = random.new(seed)
  (state, span) = (ragged_call(edit rng, longest), Span { start, end: start + 60 })
  expect read_reports(state, "c", "p1", span).filter(report => report.span.overlap(span) > 0)
    == state.reports.all()
      .under(("c", "p1"))
      .values()
      .filter(report => report.span.overlap(span) > 0)
}

const talk_span = Span { start: 0, end: 60 }

// What a receiver lost of one stream in one interval. `sent` has each second's packets.
type Dropped { receiver: Text, span: Span, sent: List<Int>, lost: Int }

fn drawn_intervals(edit rng: random.Rng) -> List<Span> {
  longest = [3, 10, 30][rng.below(3)]
  var spans = List<Span>(), start = 0
  while start < talk_span.end {
    end = min(start + rng.between(1, longest), talk_span.end)
    spans.push(Span { start, end })
    start = end
  }

  spans
}

// Saves p0's reports of two streams that start and stop, and returns each second's packets.
fn add_speaker(edit state: State, edit rng: random.Rng) -> Map<Text, List<Int>> {
  var by_stream = Map<Text, List<Int>>()
  for span in drawn_intervals(edit rng) {
    var sent = List<Sent>()
    for stream in ["cam", "mic"] {
      rate = [0, 0, 1, 50, 300][rng.below(5)]
      by_stream.get_or_insert(stream, []).grow_by(span.seconds(), rate)
      sent.push(Sent { stream, packets: rate * span.seconds(), state: :active })
    }

    state.reports.put(("c", "p0", span.start), Report { span, sent, received: [] })
  }

  by_stream
}

// Three people listen to p0, and lose either nothing or enough to count. Now and then someone has
// no relay. Returns what they lost, and who is found to be degraded in each second.
fn drawn_talk(seed: u64) -> (List<Dropped>, List<List<Text>>) {
  var rng = random.new(seed), state = State {}, dropped = List<Dropped>()
  state.calls.put("c", Call { longest_interval: 30 })
  for who in 0..4 {
    state.participants.put(("c", "p{who}"), Participant { region: "eu", client_version: "1" })
    for start in 0..talk_span.end by 5 {
      if rng.chance(0.95) {
        state.attachments.put(("c", start, "p{who}", "fra"), start + 5)
      }
    }
  }

  by_stream = add_speaker(edit state, edit rng)
  for receiver in ["p1", "p2", "p3"] {
    for span in drawn_intervals(edit rng) {
      var received = List<Received>()
      for stream, sent in by_stream {
        all = sent[span.start..span.end].sum()
        lost = if all >= 3 and rng.chance(0.3) { rng.between(max(all / 10, 3), all) } else { 0 }
        if lost > 0 { dropped.push(Dropped { receiver, span, sent, lost }) }
        received.push(Received { sender: "p0", stream, packets: all - lost, state: :active })
      }

      state.reports.put(("c", receiver, span.start), Report { span, sent: [], received })
    }
  }

  degraded = List.filled_by(talk_span.end, second => {
    found = analyze(state, "c", Span { start: second, end: second + 1 })
    found.degraded.map(one => copy one.participant)
  })

  (dropped, degraded)
}

test "nobody is degraded in a second when none of the packets that they lost was sent" (seed: u64) {
  (dropped, degraded) = drawn_talk(seed)
  for second, names in degraded {
    for name in names {
      expect dropped.any(
        one => one.receiver == name and one.span.has(second) and one.sent[second] > 0
      )
    }
  }
}

test "someone's degraded seconds had at least as many packets as they lost" (seed: u64) {
  (dropped, degraded) = drawn_talk(seed)
  for one in dropped {
    var sent = 0
    for second in one.span.start..one.span.end {
      if degraded[second].has(one.receiver) { sent += one.sent[second] }
    }

    expect sent >= one.lost
  }
}
