// Lines up a receiver's intervals with a sender's, and decides whether one stream lost packets.
import ./reports { Packets, Span, StreamState }

// A stream is lossy if it lost at least this share, and at least this many packets.
const lossy_percent = 5
const min_lost = 3

// It's clean if no more than this share is missing, of at least this many packets. The gap between
// the two shares keeps a link near the threshold from being cleared by its luckiest stream.
const clean_percent = 1
const min_expected = 20

pub data Count { span: Span, packets: Packets, state: StreamState }

// One stream, as one participant counted it.
pub type Track { pub readonly counts: List<Count> = [] }
  claim every later in 0..@counts.size {
    every earlier in 0..later { @counts[earlier].span.end <= @counts[later].span.start }
  }

pub fn Track.new() -> Track { Track {} }

pub fn Track.push(edit self, count: Count) {
  require @counts.is_empty() or @counts[@counts.size - 1].span.end <= count.span.start

  @counts.push(count)
}

// The counts that have any of the seconds from `start` up to `end`.
fn Track.during(self, start: Int, end: Int) -> [Count] {
  claim every count in @counts {
    if count.span.start < end and start < count.span.end { result.has(count) }
  }

  first = @counts.partition_point(count => count.span.end <= start)
  after = @counts.partition_point(count => count.span.start < end)
  if first < after { @counts[first..after] } else { [] }
}

// The packets that were sent in `span`, taking each interval's as evenly spread. It's none unless
// the sender has reported every second.
fn Track.packets_in(self, span: Span) -> Int? {
  counts = @during(span.start, span.end)
  if counts.sum(count => count.span.overlap(span)) < span.seconds() { return none }
  counts.sum(count => count.packets * count.span.overlap(span) / count.span.seconds())
}

// `unknown` says nothing either way. `doubtful` is short of packets, but not enough to be loss.
pub type Verdict = unknown | clean | doubtful | lossy(percent: Int)

// Judges `got`, which is one of the counts in `received`.
pub fn judge(sent: Track, received: Track, got: Count) -> Verdict {
  // If either end muted or paused the stream for any of these seconds, nothing is made of them.
  claim if got.state != :active { result == :unknown }
  claim every count in sent.counts {
    if count.state != :active
        and count.span.start < got.span.end
        and got.span.start < count.span.end {
      result == :unknown
    }
  }

  sources = sent.during(got.span.start, got.span.end)
  if got.state != :active or sources.any(count => count.state != :active) { return :unknown }
  expected = sent.packets_in(got.span) else return :unknown
  missing = expected - got.packets
  if is_loss(missing, expected) {
    lost = missing - surplus_around(sent, received, sources)
    excused = beside_idle(sent, received, got.span)
    if is_loss(lost - excused, expected) { return :lossy(lost * 100 / expected) }
  }

  if expected < min_expected { return :unknown }
  if missing * 100 <= expected * clean_percent { :clean } else { :doubtful }
}

fn is_loss(lost: Int, expected: Int) -> Bool {
  lost >= min_lost and lost * 100 >= expected * lossy_percent
}

// Packets aren't really spread evenly, and some arrive just after an interval ends. Either way they
// turn up as a surplus in a neighboring interval, and weren't lost. This adds up the surplus in the
// receiver's intervals that overlap or touch the sender's `sources`.
fn surplus_around(sent: Track, received: Track, sources: [Count]) -> Int {
  (start, end) = (sources[0].span.start, sources[sources.size - 1].span.end)
  received.during(start - 1, end + 1).sum(neighbor => {
    match sent.packets_in(neighbor.span) {
      some(expected) => max(neighbor.packets - expected, 0)
      none => 0
    }
  })
}

// Delay and clock skew make the two ends see a mute at slightly different times. So if one touches
// either end of `span`, the packets of the second next to it may be missing without being lost.
fn beside_idle(sent: Track, received: Track, span: Span) -> Int {
  [(span.start - 1, span.start), (span.end, span.end - 1)].sum(((outside, inside)) => {
    if not sent.is_idle_at(outside) and not received.is_idle_at(outside) { return 0 }
    sent.packets_in(Span { start: inside, end: inside + 1 }) else panic("the span was reported")
  })
}

fn Track.is_idle_at(self, second: Int) -> Bool {
  @during(second, second + 1).any(count => count.state != :active)
}

// The verdict on two streams that took the same path. Any sign of loss outweighs a clean stream.
pub table worse(a: Verdict, b: Verdict) -> Verdict {
  :lossy(x) | :lossy(y) => :lossy(max(x, y))
  :lossy(x) | _         => :lossy(x)
  _         | :lossy(y) => :lossy(y)
  :doubtful | _         => :doubtful
  _         | :doubtful => :doubtful
  :clean    | _         => :clean
  _         | :clean    => :clean
  _         | _         => :unknown
}
