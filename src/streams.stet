// Lines up a receiver's intervals with a sender's, and decides whether one stream lost packets.
part proofs/streams

import ./loss_rule { has_second, is_run, run_shortfall, sending_seconds }
import ./reports { max_interval, Packets, Span, StreamState }

// A stream is lossy if it lost at least this share, and at least this many packets.
const lossy_percent = 5
const min_lost = 3

// It's clean if no more than this share is missing, of at least this many packets. The gap between
// the two shares keeps a link near the threshold from being cleared by its luckiest stream.
const clean_percent = 1
const min_expected = 20

// A surplus can make up for an interval's shortfall from this many seconds before it or after it.
pub const surplus_reach = 30

// Shortfalls are added up in parts of a packet, which any interval's length divides exactly, so
// that rounding doesn't build up.
const parts_per_packet = 2_329_089_562_800
expect parts_per_packet % each(1..=max_interval) == 0

pub data Count { span: Span, packets: Packets, state: StreamState }

// One stream, as one participant counted it.
pub type Track { pub readonly counts: List<Count> = [] }
  claim is_in_order(@counts)

pub fn Track.new() -> Track { Track {} }

pub fn Track.push(edit self, count: Count) {
  require @counts.is_empty() or @counts[@counts.size - 1].span.end <= count.span.start

  @counts.push(count)
}

// The counts that have any of the seconds from `start` up to `end`.
fn Track.during(self, start: Int, end: Int) -> [Count] {
  claim result == loss_rule.during(@counts, start, end)
  claim every second in start..end { has_second(result, second) == has_second(@counts, second) }
  claim is_in_order(result)

  first = @counts.partition_point(count => count.span.end <= start)
  after = @counts.partition_point(count => count.span.start < end)
  if first < after { @counts[first..after] } else { [] }
}

// The packets that were sent in `span`, taking each interval's as evenly spread. It's none unless
// the sender has reported every second.
fn Track.packets_in(self, span: Span) -> Int? {
  claim (result is not none) == every second in span.start..span.end { has_second(@counts, second) }
  claim if result is some(packets) { packets == loss_rule.sent_in(@counts, span.start, span.end) }

  counts = @during(span.start, span.end)
  if not covers(counts, span) { return none }
  counts.sum(count => count.packets * count.span.overlap(span) / count.span.seconds())
}

// Whether this second is in an interval that had any packets.
pub fn Track.has_packets_at(self, second: Int) -> Bool {
  claim result == loss_rule.has_packets(@counts, second)

  @during(second, second + 1).any(count => count.packets > 0)
}

// Whether these seconds had at least `lost` packets, taking each interval's as evenly spread.
pub fn Track.can_hold_loss(self, seconds: [Int], lost: Int) -> Bool {
  claim result == loss_rule.can_hold_loss(seconds, @counts, lost)

  var parts: i128 = 0
  for at, second in seconds {
    invariant parts == loss_rule.parts_in(@counts, seconds[..at])

    parts += @parts_at(second)
  }

  parts >= i128(lost) * parts_per_packet
}

fn Track.parts_at(self, second: Int) -> i128 {
  claim result == loss_rule.parts_at(@counts, second)

  count = @during(second, second + 1).first() else return 0
  i128(count.packets) * (parts_per_packet / count.span.seconds())
}

fn Track.is_active_throughout(self, span: Span) -> Bool {
  claim result == loss_rule.is_active_in(@counts, span.start, span.end)

  counts = @during(span.start, span.end)
  covers(counts, span) and counts.all(count => count.state == :active)
}

// Whether `counts`, which are a track's during `span`, leave none of its seconds out.
fn covers(counts: [Count], span: Span) -> Bool {
  proved require is_in_order(counts)
  proved require every count in counts { count.span.meets(span.start, span.end) }
  claim result == every second in span.start..span.end { has_second(counts, second) }

  var next = span.start
  for count in counts {
    if count.span.start > next { return false }
    next = count.span.end
  }

  next >= span.end
}

pub spec fn is_in_order(counts: [Count]) -> Bool {
  every later in 0..counts.size {
    every earlier in 0..later { counts[earlier].span.end <= counts[later].span.start }
  }
}

// What `got` adds to a run's shortfall, or none if no run may use it. A surplus is negative.
fn shortfall_of(sent: Track, got: Count) -> i128? {
  claim is_shortfall(sent.counts, got, result)

  sources = sent.during(got.span.start, got.span.end)
  if not covers(sources, got.span) { return none }
  var parts = -i128(got.packets) * parts_per_packet
  for at, count in sources {
    invariant parts
      == sources[..at].sum(one => loss_rule.parts_sent(one, got)) - got.packets * loss_rule.parts

    parts += i128(count.packets * count.span.overlap(got.span))
      * (parts_per_packet / count.span.seconds())
  }

  if is_idle(sources, got) { min(parts, 0) } else { parts }
}

spec fn is_shortfall(sent: [Count], got: Count, shortfall: i128?) -> Bool {
  (shortfall is not none) == loss_rule.is_reported(sent, got)
    and if shortfall is some(parts) { parts == loss_rule.shortfall(sent, got) }
}

// Whether either end muted or paused the stream. `sources` are the sender's counts during `got`.
fn is_idle(sources: [Count], got: Count) -> Bool {
  got.state != :active or sources.any(count => count.state != :active)
}

// One stream as its sender and a receiver counted it. The shortfall of each of the receiver's
// intervals is worked out once, for all the runs that use it.
pub type Comparison {
  pub readonly sent: read Track,
  pub readonly received: read Track,
  shortfalls: List<i128?>,
}
  claim @shortfalls.size == @received.counts.size
  claim every at, got in @received.counts { is_shortfall(@sent.counts, got, @shortfalls[at]) }

pub fn Comparison.new(sent: Track, received: Track) -> Comparison {
  claim result.sent.counts == sent.counts and result.received.counts == received.counts

  Comparison { sent, received, shortfalls: received.counts.map(got => shortfall_of(sent, got)) }
}

// `unknown` says nothing either way. `doubtful` is short of packets, but not enough to be loss.
// `lost` is in packets, and `percent` is their share of those that were sent.
pub type Rating = unknown | clean | doubtful | lossy(percent: Int, lost: Int)

// Judges the receiver's interval `at`.
pub fn Comparison.judge(self, at: Size) -> Rating {
  require at < @received.counts.size
  claim loss_rule.is_rating(@sent.counts, @received.counts, at, result)

  // Whatever that rule says, nothing is made of these seconds if either end muted or paused the
  // stream for any of them, or if the sender has left one unreported.
  claim if result != :unknown { was_active(@sent.counts, @received.counts[at]) }

  // No packet that's counted as lost can have been sent while the receiver wasn't listening.
  claim every count in @sent.counts {
    if result is :lossy(_, _) and count.span.overlap(@received.counts[at].span) > 0 {
      was_listening(@received.counts, count.span)
    }
  }

  got = @received.counts[at]
  sources = @sent.during(got.span.start, got.span.end)
  if is_idle(sources, got) { return :unknown }
  expected = @sent.packets_in(got.span) else return :unknown
  missing = expected - got.packets

  // The missing packets may have been sent in any second of the sender's intervals.
  if is_loss(missing, expected)
      and sources.all(count => @received.is_active_throughout(count.span)) {
    lost = @lost(at)
    excused = @beside_idle(got.span.start - 1, got.span.start)
      + @beside_idle(got.span.end, got.span.end - 1)
    prove excused == loss_rule.forgiven(@sent.counts, @received.counts, got)
    if is_loss(lost - excused, expected) { return :lossy(lost * 100 / expected, lost) }
  }

  if expected < min_expected { return :unknown }
  if missing * 100 <= expected * clean_percent { :clean } else { :doubtful }
}

// The packets that the receiver's interval `at` lost. The sender has to have reported all of it.
fn Comparison.lost(self, at: Size) -> Int {
  require at < @received.counts.size
  claim result == loss_rule.lost_in(@sent.counts, @received.counts, at)

  // The seconds that weren't silent are always enough for it.
  claim loss_rule.can_hold_loss(
    sending_seconds(@sent.counts, @received.counts[at].span),
    @sent.counts,
    result,
  ) by {
    interval_holds_its_loss(@sent.counts, @received.counts, at)
  }

  got = @received.counts[at]
  missing = (@sent.packets_in(got.span) else panic("the interval was reported")) - got.packets

  // The exact figure can be a packet over `missing`, which rounds each sender's interval down.
  min(missing, Int(@smallest_run(at).floor_div(parts_per_packet)))
}

// Whether both ends say that the stream was active in every second of `got`.
pub spec fn was_active(sent: [Count], got: Count) -> Bool {
  got.state == :active
    and every count in sent {
      if count.span.meets(got.span.start, got.span.end) { count.state == :active }
    }
    and every second in got.span.start..got.span.end { has_second(sent, second) }
}

// Whether the receiver says that the stream was active in every second of `span`.
pub spec fn was_listening(received: [Count], span: Span) -> Bool {
  every second in span.start..span.end {
    any got in received { got.span.meets(second, second + 1) and got.state == :active }
  }
}

fn is_loss(lost: Int, expected: Int) -> Bool {
  lost >= min_lost and lost * 100 >= expected * lossy_percent
}

// Packets aren't really spread evenly, and some arrive after their interval has ended. Either way
// they turn up as a surplus in another interval, and weren't lost. So an interval lost only the
// smallest shortfall of any unbroken run around it. A run's two ends can be chosen separately.
fn Comparison.smallest_run(self, at: Size) -> i128 {
  require at < @received.counts.size

  // No surplus in reach is overlooked, and no loss is forgiven that a run doesn't make up for.
  claim result == loss_rule.smallest_shortfall(@sent.counts, @received.counts, at)

  counts = @received.counts
  spec sent = @sent.counts
  span = counts[at].span
  var least = @shortfalls[at] else panic("the interval was reported")
  var run = least
  spec var best_first = at
  for i in reverse 0..at {
    invariant is_run(sent, counts, at, i, at) and run == run_shortfall(sent, counts, i, at)
    invariant i <= best_first <= at and least == run_shortfall(sent, counts, best_first, at)
    invariant every first in i..=at { least <= run_shortfall(sent, counts, first, at) }

    end = counts[i].span.end
    if end != counts[i + 1].span.start or end <= span.start - surplus_reach { break }
    run += @shortfalls[i] else break
    spec best_first = if run < least { i } else { best_first }
    least = min(least, run)
  }

  run = least
  spec var best_last = at
  for i in at + 1..counts.size {
    invariant is_run(sent, counts, at, best_first, i - 1)
      and run == run_shortfall(sent, counts, best_first, i - 1)
    invariant at <= best_last < i and least == run_shortfall(sent, counts, best_first, best_last)
    invariant every last in at..i { least <= run_shortfall(sent, counts, best_first, last) }

    start = counts[i].span.start
    if start != counts[i - 1].span.end or start >= span.end + surplus_reach { break }
    run += @shortfalls[i] else break
    spec best_last = if run < least { i } else { best_last }
    least = min(least, run)
  }

  prove is_run(sent, counts, at, best_first, best_last)
  prove loss_rule.is_smallest(sent, counts, at, least)
  least
}

// Delay and clock skew make the two ends see a mute at slightly different times. So if one has the
// second just `outside` an interval, the packets of the one `inside` may be missing and not lost.
fn Comparison.beside_idle(self, outside: Int, inside: Int) -> Int {
  claim result == loss_rule.forgiven_at(@sent.counts, @received.counts, outside, inside)

  if not @sent.is_idle_at(outside) and not @received.is_idle_at(outside) { return 0 }
  @sent.packets_in(Span { start: inside, end: inside + 1 }) else panic("the span was reported")
}

fn Track.is_idle_at(self, second: Int) -> Bool {
  claim result == loss_rule.is_idle_in(@counts, second, second + 1)

  @during(second, second + 1).any(count => count.state != :active)
}

// The rating of two streams that took the same path. Any sign of loss outweighs a clean stream.
pub table worse(a: Rating, b: Rating) -> Rating {
  :lossy(x, _) | :lossy(y, _) => if x < y { b } else { a }
  :lossy(_, _) | _            => a
  _            | :lossy(_, _) => b
  :doubtful    | _            => :doubtful
  _            | :doubtful    => :doubtful
  :clean       | _            => :clean
  _            | :clean       => :clean
  _            | _            => :unknown
}

pub spec fn is_as_bad(rating: Rating, other: Rating) -> Bool {
  match other {
    :unknown => true
    :clean => rating != :unknown
    :doubtful => rating is :doubtful | :lossy(_, _)
    :lossy(least, _) => rating is :lossy(percent, _) and percent >= least
  }
}
