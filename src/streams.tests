import random

// Builds a track from (start, end, packets), which is active except in the interval at `idle_at`.
fn track(counts: [(Int, Int, Int)], idle_at: Int = -1, idle: StreamState = :muted) -> Track {
  var built = Track()
  for (start, end, packets) in counts {
    state: StreamState = if start == idle_at { idle } else { :active }
    built.push(Count { span: Span { start, end }, packets, state })
  }

  built
}

fn ratings(sent: Track, received: Track) -> List<Rating> {
  comparison = Comparison(sent, received)
  List.filled_by(received.counts.size, at => comparison.judge(at))
}

fn rating(sent: Int, received: Int) -> Rating {
  ratings(track([(0, 5, sent)]), track([(0, 5, received)]))[0]
}

test "the thresholds" {
  expect rating(1000, 1010) == :clean and rating(1000, 990) == :clean
  expect rating(1000, 989) == :doubtful and rating(1000, 951) == :doubtful
  expect rating(1000, 950) == :lossy(5, 50) and rating(1000, 0) == :lossy(100, 1000)
  expect rating(1_000_000_000, 0) == :lossy(100, 1_000_000_000)
}

test "a few packets prove little" {
  expect rating(0, 0) == :unknown and rating(19, 19) == :unknown and rating(20, 20) == :clean
  expect rating(10, 8) == :unknown and rating(10, 7) == :lossy(30, 3)
}

test "intervals that don't line up are compared by their overlap" {
  sent = track([(0, 5, 500), (5, 10, 1000), (10, 15, 1000)])
  expect ratings(sent, track([(2, 7, 700), (7, 12, 500), (12, 15, 600)]))
    == [:clean, :lossy(50, 500), :clean]
}

test "seconds that the sender hasn't reported aren't loss" {
  sent = track([(0, 5, 500), (6, 10, 400)])
  received = track([(0, 4, 0), (4, 8, 0), (8, 11, 0), (11, 15, 0)])
  expect ratings(sent, received) == [:lossy(100, 400), :unknown, :unknown, :unknown]
}

test "an interval that overlaps a mute or a pause at either end isn't judged" {
  idle = each(StreamState.muted, StreamState.paused)
  sent = [(0, 5, 500), (5, 10, 500), (10, 15, 500)]
  received = [(0, 5, 0), (5, 6, 0), (9, 11, 0), (11, 15, 0)]
  expect ratings(track(sent, 5, idle), track(received))
    == [:lossy(100, 500), :unknown, :unknown, :lossy(100, 400)]
  expect ratings(track(sent), track(received, 5, idle))
    == [:lossy(100, 500), :unknown, :doubtful, :lossy(100, 400)]
}

test "a mute that the two ends see up to a second apart isn't loss" {
  sent = [(0, 5, 500), (5, 10, 0), (10, 15, 500), (15, 20, 500)]
  received = [(0, 5, 400), (5, 10, 0), (10, 15, 400), (15, 20, 400)]
  expected: List<Rating> = [:doubtful, :unknown, :doubtful, :lossy(20, 100)]
  expect ratings(track(sent, 5), track(received)) == expected
  expect ratings(track(sent), track(received, 5, :paused)) == expected

  // More than that second's worth is still loss.
  expect ratings(track(sent, 5), track([(0, 5, 375)])) == [:lossy(25, 125)]
}

test "packets that are counted one interval late aren't lost" {
  sent = track([(0, 1, 100), (1, 2, 100), (2, 3, 100)])
  expect ratings(sent, track([(0, 1, 80), (1, 2, 120), (2, 3, 100)])) == [:doubtful, :clean, :clean]
  expect ratings(sent, track([(0, 1, 100), (1, 2, 120), (2, 3, 50)]))[2] == :lossy(30, 30)
  expect ratings(sent, track([(0, 1, 120), (1, 2, 100), (2, 3, 80)]))[2] == :doubtful
}

test "a run stops at a second that either end hasn't reported" {
  (sent, received) =
    ([(0, 5, 500), (5, 6, 100), (6, 11, 500)], [(0, 5, 400), (5, 6, 100), (6, 11, 600)])
  expect ratings(track(sent), track(received))[0] == :doubtful
  expect ratings(track([sent[0], sent[2]]), track(received))[0] == :lossy(20, 100)
  expect ratings(track(sent), track([received[0], received[2]]))[0] == :lossy(20, 100)
}

test "an idle interval's surplus counts in a run, and its shortfall doesn't" {
  idle = each(StreamState.muted, StreamState.paused)
  sent = [(0, 5, 500), (5, 10, 500), (10, 15, 500), (15, 20, 500)]
  over = [(0, 5, 400), (5, 10, 500), (10, 15, 560), (15, 20, 500)]
  short = [(0, 5, 400), (5, 10, 500), (10, 15, 0), (15, 20, 560)]
  received = each(over, short)
  expect ratings(track(sent, 10, idle), track(received))[0] == :lossy(8, 40)
  expect ratings(track(sent), track(received, 10, idle))[0] == :lossy(8, 40)
}

test "some seconds' packets are their even shares, which aren't rounded" {
  sent = track([(0, 4, 0), (4, 6, 801), (6, 10, 202), (10, 13, 100)])
  (seconds, most): (List<Int>, Int) =
    each(([0, 3], 0), ([4], 400), ([6, 7], 101), ([5, 9], 451), ([10, 11], 66), ([10, 11, 12], 100))
  expect sent.can_hold_loss(seconds, most) and not sent.can_hold_loss(seconds, most + 1)
}

test "the packets lost leave out a surplus, but not what's forgiven beside a mute" {
  sent = track([(0, 5, 0), (5, 10, 500), (10, 15, 500)], idle_at: 0)
  received = track([(0, 5, 0), (5, 10, 99), (10, 15, 530)])
  expect ratings(sent, received)[1] == :lossy(percent: 74, lost: 371)
}

test "rounding doesn't build up along a run" {
  // 50.5 packets are sent in each second. Taking that as 50 would make up 30 of the 40 lost.
  var packets = List.filled_by(90, second => 50 + second % 2)
  sent = counted(packets, 0, 30)
  packets[44] -= 40
  expect ratings(sent, counted(packets, 0, 1))[44] == :lossy(78, 39)

  // Nor do the fractions of a muted stream's shortfalls add up to a loss.
  muted = track([(0, 1, 100), (1, 2, 100), (2, 29, 26), (29, 30, 100)], idle_at: 2)
  arrived = [80, 100] + List.filled(27, 0) + [120]
  expect ratings(muted, counted(arrived, 0, 1))[0] == :doubtful
}

type Length = Int where 1 <= it <= 30
type Offset = Int where 0 <= it < 30
type Rate = Int where 0 <= it <= 2000

// Counts the packets of each second in intervals of `length`.
fn counted(packets: [Int], offset: Int, length: Int) -> Track {
  var counts = List<(Int, Int, Int)>()
  for start in offset..=packets.size - length by length {
    counts.push((start, start + length, packets[start..start + length].sum()))
  }

  track(counts)
}

test "a change of bitrate or a burst is never loss, however the intervals fall" (
  sender: (Offset, Length),
  receiver: (Offset, Length),
  rates: (Rate, Rate, Rate),
  change_at: Offset,
) {
  change = 120 + change_at
  packets = List.filled_by(300, second => {
    Int(if second < change { rates.0 } else if second == change { rates.1 } else { rates.2 })
  })

  found = ratings(counted(packets, sender.0, sender.1), counted(packets, receiver.0, receiver.1))
  expect not found.any(one => one is :lossy(_, _))
}

type Delay = Int where 0 <= it <= 1000  // milliseconds

test "half a minute of speech is never loss, whatever the delay and however the intervals fall" (
  sender_length: Length,
  receiver: (Offset, Length),
  quiet: Rate,
  speech: [Rate; 30],
  delay: Delay,
) {
  // The speech fills as many of the sender's intervals as fit in 30 seconds.
  start = 120 / sender_length * sender_length
  var packets = List.filled(300, Int(quiet))
  for at in 0..30 / sender_length * sender_length { packets[start + at] = speech[at] }

  late = packets.map(count => count * delay / 1000)
  arrived = List.filled_by(300, second => packets[second] - late[second] + late[max(second - 1, 0)])
  found = ratings(counted(packets, 0, sender_length), counted(arrived, receiver.0, receiver.1))
  expect not found.any(one => one is :lossy(_, _))
}

test "packets that are held up for 30 seconds or less are never loss" (
  sender: (Offset, Length),
  receiver: (Offset, Length),
  rate: Rate,
  held_for: Length,
) {
  packets = List.filled(300, Int(rate))
  var arrived = copy packets
  for second in 120..120 + held_for {
    arrived[second] = 0
    arrived[120 + held_for] += rate
  }

  found = ratings(counted(packets, sender.0, sender.1), counted(arrived, receiver.0, receiver.1))
  expect not found.any(one => one is :lossy(_, _))
}

test "steady loss is found, however the intervals fall" (
  sender: (Offset, Length),
  receiver: (Offset, Length),
) {
  sent = counted(List.filled(300, 100), sender.0, sender.1)
  received = counted(List.filled(300, 80), receiver.0, receiver.1)
  for at, found in ratings(sent, received) {
    // Both ends report from second 30 to 270, and this keeps a sender's interval inside that.
    span = received.counts[at].span
    if span.start >= 60 and span.end <= 240 { expect found == :lossy(20, 20 * span.seconds()) }
  }
}

// What a receiver counts at a steady `rate`, if they're away for the intervals that meet `absence`.
// They report those as `idle`, or not at all if that's none.
fn counted_with_absence(
  rate: Int,
  clock: (Offset, Length),
  absence: Span,
  idle: StreamState?,
) -> Track {
  var built = Track()
  for got in counted(List.filled(300, rate), clock.0, clock.1).counts {
    if got.span.overlap(absence) == 0 {
      built.push(got)
    } else if idle is some(state) {
      built.push(Count { span: got.span, packets: 0, state })
    }
  }

  built
}

test "however much is sent while the receiver isn't listening, none of it is loss" (
  sender: (Offset, Length),
  receiver: (Offset, Length),
  away_for: Length,
  rates: (Rate, Rate),
) {
  absence = Span { start: 120, end: 120 + away_for }
  packets = List.filled_by(300, second => Int(if absence.has(second) { rates.1 } else { rates.0 }))
  sent = counted(packets, sender.0, sender.1)
  for idle in [some(StreamState.muted), some(StreamState.paused), none] {
    found = ratings(sent, counted_with_absence(rates.0, receiver, absence, idle))
    expect not found.any(one => one is :lossy(_, _))
  }
}

test "steady loss is found from one of the sender's intervals beyond an absence" (
  sender: (Offset, Length),
  receiver: (Offset, Length),
  idle: StreamState?,
) {
  absence = Span { start: 150, end: 151 }
  sent = counted(List.filled(330, 100), sender.0, sender.1)
  received = counted_with_absence(0, receiver, absence, idle)

  // The receiver's whole interval is away, and the second beside a pause is forgiven.
  left_at = 150 - (150 - receiver.0) % receiver.1
  near = Span { start: left_at, end: left_at + receiver.1 }.widened(max(sender.1 - 1, 1))
  for at, found in ratings(sent, received) {
    span = received.counts[at].span
    if span.start >= 60 and span.end <= 240 and span.overlap(near) == 0 {
      expect found == :lossy(100, 100 * span.seconds())
    }
  }
}

// A slow model of the rule in README.md, which goes second by second and tries every run. It counts
// in shares of a packet, so that an interval of any length can be spread evenly.
const shares: i128 = 16 * 27 * 25 * 7 * 11 * 13 * 17 * 19 * 23 * 29

fn seconds_of(span: Span) -> List<Int> { List.filled_by(span.seconds(), at => span.start + at) }

fn model_is_idle(counts: Track, second: Int) -> Bool {
  counts.counts.any(count => count.span.has(second) and count.state != :active)
}

fn model_is_skipped(sent: Track, got: Count) -> Bool {
  got.state != :active or seconds_of(got.span).any(second => model_is_idle(sent, second))
}

fn model_can_be_lossy(sent: Track, received: Track, got: Count) -> Bool {
  sent.counts
    .filter(count => count.span.overlap(got.span) > 0)
    .flat_map(count => seconds_of(count.span))
    .all(second => received.counts.any(one => one.span.has(second) and one.state == :active))
}

// What `got` adds to a run's shortfall, or none if no run may use it.
fn model_shortfall(sent: Track, got: Count) -> i128? {
  var short = -shares * got.packets
  for second in seconds_of(got.span) {
    source = try sent.counts.first_where(count => count.span.has(second))
    short += shares * source.packets / source.span.seconds()
  }

  if short > 0 and model_is_skipped(sent, got) { 0 } else { short }
}

fn model_sent(sent: Track, start: Int, end: Int) -> Int {
  sent.counts.sum(count => {
    count.packets * seconds_of(count.span).count(at => start <= at < end) / count.span.seconds()
  })
}

fn model_ratings(sent: Track, received: Track) -> List<Rating> {
  counts = received.counts
  shortfalls = counts.map(got => model_shortfall(sent, got))
  List.filled_by(counts.size, at => {
    (got, start, end) = (counts[at], counts[at].span.start, counts[at].span.end)
    if shortfalls[at] is none or model_is_skipped(sent, got) { return Rating.unknown }
    expected = model_sent(sent, start, end)
    var lost = expected - got.packets
    for first in 0..=at {
      var run: i128 = 0
      for last in first..counts.size {
        span = counts[last].span
        if span.end <= start - 30 or span.start >= end + 30 { break }
        if last > first and counts[last - 1].span.end != span.start { break }
        run += shortfalls[last] else break
        if last >= at { lost = min(lost, Int(run / shares)) }
      }
    }

    var blamed = lost
    for (beside, edge) in [(start - 1, Int(start)), (Int(end), end - 1)] {
      if model_is_idle(sent, beside) or model_is_idle(received, beside) {
        blamed -= model_sent(sent, edge, edge + 1)
      }
    }

    if blamed >= 3 and blamed * 20 >= expected and model_can_be_lossy(sent, received, got) {
      return :lossy(lost * 100 / expected, lost)
    }

    if expected < 20 { return :unknown }
    if (expected - got.packets) * 100 <= expected { :clean } else { :doubtful }
  })
}

// Two minutes at about 50 packets a second, with some intervals short, over, idle or unreported.
fn uneven_track(edit rng: random.Rng) -> Track {
  longest = [1, 2, 5, 10, 30][rng.below(5)]
  var built = Track(), start = 0
  while start < 120 {
    span = Span { start, end: start + rng.between(1, longest) }
    packets = 50 * span.seconds() + if rng.chance(0.2) { rng.between(-50, 50) } else { 0 }
    state: StreamState = if rng.chance(0.9) {
      :active
    } else if rng.chance(0.5) {
      :muted
    } else {
      :paused
    }

    if rng.chance(0.97) { built.push(Count { span, packets, state }) }
    start = span.end
  }

  built
}

test "every rating is what trying every run gives" (seed: u64) {
  var rng = random.new(seed)
  (sent, received) = (uneven_track(edit rng), uneven_track(edit rng))
  expect ratings(sent, received) == model_ratings(sent, received)
}

test "any sign of loss outweighs a clean stream" {
  order: List<Rating> = [:unknown, :clean, :doubtful, :lossy(5, 80), :lossy(9, 9)]
  (a, b) = (each(0..5), each(0..5))
  expect worse(order[a], order[b]) == order[max(a, b)]
}
