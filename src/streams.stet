// Lines up a receiver's intervals with a sender's, and decides whether one stream lost packets.
import ./reports { max_interval, Packets, Span, StreamState }

// A stream is lossy if it lost at least this share, and at least this many packets.
const lossy_percent = 5
const min_lost = 3

// It's clean if no more than this share is missing, of at least this many packets. The gap between
// the two shares keeps a link near the threshold from being cleared by its luckiest stream.
const clean_percent = 1
const min_expected = 20

// A surplus can make up for an interval's shortfall from this many seconds before it or after it.
pub const surplus_reach = 30

// Shortfalls are added up in parts of a packet, which any interval's length divides exactly, so
// that rounding doesn't build up.
const parts_per_packet = 2_329_089_562_800
expect parts_per_packet % each(1..=max_interval) == 0

pub data Count { span: Span, packets: Packets, state: StreamState }

// One stream, as one participant counted it.
pub type Track { pub readonly counts: List<Count> = [] }
  claim is_in_order(@counts)

pub fn Track.new() -> Track { Track {} }

pub fn Track.push(edit self, count: Count) {
  require @counts.is_empty() or @counts[@counts.size - 1].span.end <= count.span.start

  @counts.push(count)
}

// The counts that have any of the seconds from `start` up to `end`.
fn Track.during(self, start: Int, end: Int) -> [Count] {
  claim every count in @counts {
    if count.span.start < end and start < count.span.end { result.has(count) }
  }

  claim every count in result { @counts.has(count) and count.span.meets(start, end) }
  claim is_in_order(result)

  first = @counts.partition_point(count => count.span.end <= start)
  after = @counts.partition_point(count => count.span.start < end)
  if first < after { @counts[first..after] } else { [] }
}

// The packets that were sent in `span`, taking each interval's as evenly spread. It's none unless
// the sender has reported every second.
fn Track.packets_in(self, span: Span) -> Int? {
  counts = @during(span.start, span.end)
  if not covers(counts, span) { return none }
  counts.sum(count => count.packets * count.span.overlap(span) / count.span.seconds())
}

// Whether `counts`, which are a track's during `span`, leave none of its seconds out.
fn covers(counts: [Count], span: Span) -> Bool {
  proved require is_in_order(counts)
  proved require every count in counts { count.span.meets(span.start, span.end) }
  claim result == is_reported(counts, span)

  var next = span.start
  for at, count in counts {
    invariant next == if at == 0 { span.start } else { counts[at - 1].span.end }
    invariant every second in span.start..next { has_second(counts, second) }

    if count.span.start > next {
      prove not has_second(counts, next)
      return false
    }

    next = count.span.end
  }

  prove not has_second(counts, next)
  next >= span.end
}

pub spec fn is_in_order(counts: [Count]) -> Bool {
  every later in 0..counts.size {
    every earlier in 0..later { counts[earlier].span.end <= counts[later].span.start }
  }
}

pub spec fn has_second(counts: [Count], second: Int) -> Bool {
  any count in counts { count.span.start <= second < count.span.end }
}

pub spec fn is_reported(counts: [Count], span: Span) -> Bool {
  every second in span.start..span.end { has_second(counts, second) }
}

// What one of a receiver's intervals adds to a run's shortfall. A surplus is negative.
pub data Shortfall { span: Span, parts: i128 }

// The shortfall of each interval that a run may use, in order of time.
pub fn shortfalls_of(sent: Track, received: Track) -> List<Shortfall> {
  received.counts.filter_map(got => {
    sources = sent.during(got.span.start, got.span.end)
    if not covers(sources, got.span) { return none }
    var parts = -i128(got.packets) * parts_per_packet
    for count in sources {
      parts += i128(count.packets * count.span.overlap(got.span))
        * (parts_per_packet / count.span.seconds())
    }

    Shortfall { span: got.span, parts: if is_idle(sources, got) { min(parts, 0) } else { parts } }
  })
}

// Whether either end muted or paused the stream. `sources` are the sender's counts during `got`.
fn is_idle(sources: [Count], got: Count) -> Bool {
  got.state != :active or sources.any(count => count.state != :active)
}

// `unknown` says nothing either way. `doubtful` is short of packets, but not enough to be loss.
pub type Verdict = unknown | clean | doubtful | lossy(percent: Int)

// Judges `got`, which is one of the counts in `received`. `shortfalls` is `shortfalls_of` the two
// tracks, which is worked out once for all of their counts.
pub fn judge(sent: Track, received: Track, shortfalls: [Shortfall], got: Count) -> Verdict {
  // If either end muted or paused the stream for any of these seconds, nothing is made of them.
  claim if got.state != :active { result == :unknown }
  claim every count in sent.counts {
    if count.state != :active
        and count.span.start < got.span.end
        and got.span.start < count.span.end {
      result == :unknown
    }
  }

  // Nor is anything made of them if the sender has left one unreported.
  claim if not is_reported(sent.counts, got.span) { result == :unknown }

  if is_idle(sent.during(got.span.start, got.span.end), got) { return :unknown }
  expected = sent.packets_in(got.span) else return :unknown
  missing = expected - got.packets
  if is_loss(missing, expected) {
    at = shortfalls.partition_point(one => one.span.start < got.span.start)

    // The exact figure can be a packet over `missing`, which rounds each sender's interval down.
    lost = min(missing, Int(smallest_run(shortfalls, at).floor_div(parts_per_packet)))
    excused = beside_idle(sent, received, got.span)
    if is_loss(lost - excused, expected) { return :lossy(lost * 100 / expected) }
  }

  if expected < min_expected { return :unknown }
  if missing * 100 <= expected * clean_percent { :clean } else { :doubtful }
}

fn is_loss(lost: Int, expected: Int) -> Bool {
  lost >= min_lost and lost * 100 >= expected * lossy_percent
}

// Packets aren't really spread evenly, and some arrive after their interval has ended. Either way
// they turn up as a surplus in another interval, and weren't lost. So an interval lost only the
// smallest shortfall of any unbroken run around it. A run's two ends can be chosen separately.
fn smallest_run(shortfalls: [Shortfall], at: Int) -> i128 {
  // No surplus in reach is overlooked, and no loss is forgiven that a run doesn't make up for.
  claim every first in 0..=at {
    every last in at..shortfalls.size {
      if is_run(shortfalls, at, first, last) { result <= total(shortfalls, first, last) }
    }
  }

  claim any first in 0..=at {
    any last in at..shortfalls.size {
      is_run(shortfalls, at, first, last) and result == total(shortfalls, first, last)
    }
  }

  span = shortfalls[at].span
  var least = shortfalls[at].parts, run = least
  spec var best_first = at
  for i in reverse 0..at {
    invariant is_run(shortfalls, at, i, at) and run == total(shortfalls, i, at)
    invariant i <= best_first <= at and least == total(shortfalls, best_first, at)
    invariant every first in i..=at { least <= total(shortfalls, first, at) }

    end = shortfalls[i].span.end
    if end != shortfalls[i + 1].span.start or end <= span.start - surplus_reach { break }
    run += shortfalls[i].parts
    spec best_first = if run < least { i } else { best_first }
    least = min(least, run)
  }

  run = least
  spec var best_last = at
  for i in at + 1..shortfalls.size {
    invariant is_run(shortfalls, at, best_first, i - 1)
      and run == total(shortfalls, best_first, i - 1)
    invariant at <= best_last < i and least == total(shortfalls, best_first, best_last)

    start = shortfalls[i].span.start
    if start != shortfalls[i - 1].span.end or start >= span.end + surplus_reach { break }
    run += shortfalls[i].parts
    spec best_last = if run < least { i } else { best_last }
    least = min(least, run)
  }

  least
}

// Whether the intervals from `first` to `last` are unbroken, and within 30 seconds of the one `at`.
spec fn is_run(shortfalls: [Shortfall], at: Int, first: Int, last: Int) -> Bool {
  0 <= first <= at <= last < shortfalls.size
    and every i in first..last { shortfalls[i].span.end == shortfalls[i + 1].span.start }
    and every i in first..at { shortfalls[i].span.end > shortfalls[at].span.start - 30 }
    and every i in at + 1..=last { shortfalls[i].span.start < shortfalls[at].span.end + 30 }
}

spec fn total(shortfalls: [Shortfall], first: Int, last: Int) -> Int {
  shortfalls[..last + 1].sum(one => one.parts) - shortfalls[..first].sum(one => one.parts)
}

// Delay and clock skew make the two ends see a mute at slightly different times. So if one touches
// either end of `span`, the packets of the second next to it may be missing without being lost.
fn beside_idle(sent: Track, received: Track, span: Span) -> Int {
  [(span.start - 1, span.start), (span.end, span.end - 1)].sum(((outside, inside)) => {
    if not sent.is_idle_at(outside) and not received.is_idle_at(outside) { return 0 }
    sent.packets_in(Span { start: inside, end: inside + 1 }) else panic("the span was reported")
  })
}

fn Track.is_idle_at(self, second: Int) -> Bool {
  @during(second, second + 1).any(count => count.state != :active)
}

// The verdict on two streams that took the same path. Any sign of loss outweighs a clean stream.
pub table worse(a: Verdict, b: Verdict) -> Verdict {
  :lossy(x) | :lossy(y) => :lossy(max(x, y))
  :lossy(x) | _         => :lossy(x)
  _         | :lossy(y) => :lossy(y)
  :doubtful | _         => :doubtful
  _         | :doubtful => :doubtful
  :clean    | _         => :clean
  _         | :clean    => :clean
  _         | _         => :unknown
}
