// The rule in README.md for one stream, written as plainly as it can be. None of this runs.
// streams.stet is proved to give these ratings, so share no helper or threshold with it.
import ./reports { Span }
import ./streams { Count, Rating }

// The rating of the receiver's interval `at`.
pub spec fn is_rating(sent: [Count], received: [Count], at: Int, rating: Rating) -> Bool {
  opaque
  got = received.get(at) else return false
  if is_idle(sent, got) or not is_reported(sent, got) { return rating == :unknown }
  expected = sent_in(sent, got.span.start, got.span.end)
  missing = expected - got.packets
  lost = lost_in(sent, received, at)
  blamed = lost - forgiven(sent, received, got)
  if blamed >= 3 and blamed * 100 >= expected * 5 and can_be_lossy(sent, received, got) {
    return rating is :lossy(percent, packets)
      and packets == lost
      and expected > 0
      and percent == lost * 100 / expected
  }

  if expected < 20 { return rating == :unknown }
  if missing * 100 <= expected { rating == :clean } else { rating == :doubtful }
}

// The packets that the receiver's interval `at` lost.
pub spec fn lost_in(sent: [Count], received: [Count], at: Int) -> Int {
  got = received.get(at) else return 0
  missing = sent_in(sent, got.span.start, got.span.end) - got.packets
  min(missing, smallest_shortfall(sent, received, at).floor_div(parts))
}

// Whether the receiver reported the stream as active for every second of each of the sender's
// intervals that overlaps `got`.
pub spec fn can_be_lossy(sent: [Count], received: [Count], got: Count) -> Bool {
  every count in sent {
    if count.span.meets(got.span.start, got.span.end) {
      is_active_in(received, count.span.start, count.span.end)
    }
  }
}

pub spec fn is_active_in(counts: [Count], start: Int, end: Int) -> Bool {
  not is_idle_in(counts, start, end) and every second in start..end { has_second(counts, second) }
}

// Whether either end muted or paused the stream for any of the seconds of `got`.
pub spec fn is_idle(sent: [Count], got: Count) -> Bool {
  got.state != :active or is_idle_in(sent, got.span.start, got.span.end)
}

pub spec fn is_idle_in(counts: [Count], start: Int, end: Int) -> Bool {
  any count in counts { count.span.meets(start, end) and count.state != :active }
}

// Whether the sender has reported every second of `got`.
pub spec fn is_reported(sent: [Count], got: Count) -> Bool {
  every second in got.span.start..got.span.end { has_second(sent, second) }
}

pub spec fn has_second(counts: [Count], second: Int) -> Bool {
  any count in counts { count.span.start <= second < count.span.end }
}

pub spec fn has_packets(counts: [Count], second: Int) -> Bool {
  any count in counts {
    count.span.start <= second < count.span.end and count.packets > 0
  }
}

pub spec fn sending_seconds(sent: [Count], span: Span) -> [Int] {
  range_list(span.start, span.end).filter(second => has_packets(sent, second))
}

// The packets that were sent from `start` up to `end`, with each interval's share rounded down.
pub spec fn sent_in(sent: [Count], start: Int, end: Int) -> Int {
  opaque

  claim result >= 0

  during(sent, start, end).sum(count => share(count, start, end))
}

pub spec fn share(count: Count, start: Int, end: Int) -> Int {
  claim result >= 0

  count.packets * seconds_in(count, start, end) / (count.span.end - count.span.start)
}

pub spec fn during(counts: [Count], start: Int, end: Int) -> [Count] {
  counts.filter(count => count.span.meets(start, end))
}

pub spec fn seconds_in(count: Count, start: Int, end: Int) -> Int {
  max(min(count.span.end, end) - max(count.span.start, start), 0)
}

// One second's packets, for each end of `got` that touches a mute or a pause.
pub spec fn forgiven(sent: [Count], received: [Count], got: Count) -> Int {
  opaque

  claim result >= 0

  forgiven_at(sent, received, got.span.start - 1, got.span.start)
    + forgiven_at(sent, received, got.span.end, got.span.end - 1)
}

pub spec fn forgiven_at(sent: [Count], received: [Count], outside: Int, inside: Int) -> Int {
  touches = is_idle_in(sent, outside, outside + 1) or is_idle_in(received, outside, outside + 1)
  if touches { sent_in(sent, inside, inside + 1) } else { 0 }
}

// Shortfalls are exact, since a packet has this many parts, which every length up to 30 divides.
pub const parts = 16 * 27 * 25 * 7 * 11 * 13 * 17 * 19 * 23 * 29

// Whether as many packets as were `lost` were sent in these seconds, without rounding.
pub spec fn can_hold_loss(seconds: [Int], sent: [Count], lost: Int) -> Bool {
  parts_in(sent, seconds) >= lost * parts
}

pub spec fn parts_in(sent: [Count], seconds: [Int]) -> Int {
  seconds.sum(second => parts_at(sent, second))
}

pub spec fn parts_at(sent: [Count], second: Int) -> Int {
  during(sent, second, second + 1).sum(count => parts_per_second(count))
}

pub spec fn parts_per_second(count: Count) -> Int {
  count.packets * (parts / (count.span.end - count.span.start))
}

// What `got` adds to a run. A muted or paused interval's surplus counts, and its shortfall doesn't.
pub spec fn shortfall(sent: [Count], got: Count) -> Int {
  opaque
  sources = during(sent, got.span.start, got.span.end)
  short = sources.sum(count => parts_sent(count, got)) - got.packets * parts
  if is_idle(sent, got) { min(short, 0) } else { short }
}

pub spec fn parts_sent(count: Count, got: Count) -> Int {
  count.packets * seconds_in(count, got.span.start, got.span.end)
    * (parts / (count.span.end - count.span.start))
}

// Whether the intervals from `first` to `last` are unbroken, were reported by the sender, and are
// within 30 seconds of the one `at`.
pub spec fn is_run(sent: [Count], received: [Count], at: Int, first: Int, last: Int) -> Bool {
  0 <= first <= at <= last < received.size
    and every i in first..last { received[i].span.end == received[i + 1].span.start }
    and every i in first..at { received[i].span.end > received[at].span.start - 30 }
    and every i in at + 1..=last { received[i].span.start < received[at].span.end + 30 }
    and every i in first..=last { i == at or is_reported(sent, received[i]) }
}

pub spec fn run_shortfall(sent: [Count], received: [Count], first: Int, last: Int) -> Int {
  received[..last + 1].sum(got => shortfall(sent, got))
    - received[..first].sum(got => shortfall(sent, got))
}

// Tries every run.
pub spec fn smallest_shortfall(sent: [Count], received: [Count], at: Int) -> Int {
  opaque

  require 0 <= at < received.size
  claim is_smallest(sent, received, at, result)

  var least = run_shortfall(sent, received, at, at), best = (at, at)
  for first in 0..at + 1 {
    invariant is_run(sent, received, at, best.0, best.1)
    invariant least == run_shortfall(sent, received, best.0, best.1)
    invariant every a in 0..first {
      every b in at..received.size {
        if is_run(sent, received, at, a, b) { least <= run_shortfall(sent, received, a, b) }
      }
    }

    spec before = least
    for last in at..received.size {
      invariant is_run(sent, received, at, best.0, best.1) and least <= before
      invariant least == run_shortfall(sent, received, best.0, best.1)
      invariant every b in at..last {
        if is_run(sent, received, at, first, b) { least <= run_shortfall(sent, received, first, b) }
      }

      if is_run(sent, received, at, first, last)
          and run_shortfall(sent, received, first, last) < least {
        least = run_shortfall(sent, received, first, last)
        best = (first, last)
      }
    }
  }

  least
}

// No run has a smaller shortfall than `least`, and one has just that.
pub spec fn is_smallest(sent: [Count], received: [Count], at: Int, least: Int) -> Bool {
  every first in 0..=at {
    every last in at..received.size {
      if is_run(sent, received, at, first, last) {
        least <= run_shortfall(sent, received, first, last)
      }
    }
  }
    and any first in 0..=at {
      any last in at..received.size {
        is_run(sent, received, at, first, last)
          and least == run_shortfall(sent, received, first, last)
      }
    }
}
