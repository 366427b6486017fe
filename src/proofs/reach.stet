// Why a rating depends only on the counts near its interval.
part of reach_rule

// One of a receiver's intervals, with the two tracks that it's judged by.
spec data Site { sent: List<Count>, received: List<Count>, at: Int }

// Whether the two are the same interval, with the same counts as far as a run could go.
spec fn are_alike(a: Site, b: Site, longest: Int) -> Bool {
  got = a.received.get(a.at) else return false
  (start, end) = (got.span.start - 30 - longest, got.span.end + 30 + longest)
  b.received.get(b.at) == got
    and agree(a.sent, b.sent, start, end)
    and agree(a.received, b.received, start, end)
    and last_at_most(a.sent, longest)
    and last_at_most(b.sent, longest)
    and last_at_most(a.received, longest)
    and last_at_most(b.received, longest)
}

spec fn agree(a: [Count], b: [Count], start: Int, end: Int) -> Bool {
  is_in_order(a) and is_in_order(b) and are_kept(a, b, start, end) and are_kept(b, a, start, end)
}

spec fn are_kept(a: [Count], b: [Count], start: Int, end: Int) -> Bool {
  every count in a {
    if count.span.meets(start, end) { b.has(count) }
  }
}

proof fn counts_are_kept(a: History, b: History, id: StreamId, start: Int, end: Int) {
  require every report in a.heard {
    if report.span.meets(start, end) { b.heard.has(report) }
  }

  require every output in a.outputs {
    if output.report.span.meets(start, end) { b.outputs.has(output) }
  }

  claim are_kept(heard_counts(a.heard, id), heard_counts(b.heard, id), start, end)
  claim are_kept(sent_counts(a.outputs, id), sent_counts(b.outputs, id), start, end)
}

proof fn same_during(a: [Count], b: [Count], start: Int, end: Int) {
  require agree(a, b, start, end)
  claim during(a, start, end) == during(b, start, end)
  claim loss_rule.sent_in(a, start, end) == loss_rule.sent_in(b, start, end)
  claim loss_rule.is_idle_in(a, start, end) == loss_rule.is_idle_in(b, start, end)

  same_members_sorted(
    during(a, start, end),
    during(b, start, end),
    (x, y) => x.span.start < y.span.start,
  )
}

proof fn same_shortfall(a: [Count], b: [Count], got: Count) {
  require agree(a, b, got.span.start, got.span.end)
  claim shortfall(a, got) == shortfall(b, got)
  claim loss_rule.is_reported(a, got) == loss_rule.is_reported(b, got)

  same_during(a, b, got.span.start, got.span.end)
}

proof fn same_interval(a: Site, b: Site, longest: Int, first: Int, last: Int, i: Int) {
  require are_alike(a, b, longest),
    is_run(a.sent, a.received, a.at, first, last),
    first <= i <= last
  decreases max(i - a.at, a.at - i)
  claim b.received.get(i - a.at + b.at) == a.received[i]

  if i == a.at { return }
  spec nearer = if i < a.at { i + 1 } else { i - 1 }
  same_interval(a, b, longest, first, last, nearer)
}

proof fn same_run(a: Site, b: Site, longest: Int, first: Int, last: Int) {
  require are_alike(a, b, longest), is_run(a.sent, a.received, a.at, first, last)
  claim is_run(b.sent, b.received, b.at, first - a.at + b.at, last - a.at + b.at)
  claim run_shortfall(a.sent, a.received, first, last)
    == run_shortfall(b.sent, b.received, first - a.at + b.at, last - a.at + b.at)

  spec shift = b.at - a.at
  prove every i in first..=last {
    b.received.get(i + shift) == a.received[i]
      and shortfall(a.sent, a.received[i]) == shortfall(b.sent, a.received[i])
      and loss_rule.is_reported(a.sent, a.received[i])
        == loss_rule.is_reported(b.sent, a.received[i])
  } by {
    same_interval(a, b, longest, first, last, i)
    same_shortfall(a.sent, b.sent, a.received[i])
  }

  prove b.received.get(first + shift) == a.received[first]
    and b.received.get(last + shift) == a.received[last]
  prove every i in first..=last {
    run_shortfall(a.sent, a.received, first, i)
      == run_shortfall(b.sent, b.received, first + shift, i + shift)
  }
}

proof fn no_larger(a: Site, b: Site, longest: Int) {
  require are_alike(a, b, longest)
  claim smallest_shortfall(b.sent, b.received, b.at) <= smallest_shortfall(a.sent, a.received, a.at)

  prove every first in 0..=a.at {
    every last in a.at..a.received.size {
      if is_run(a.sent, a.received, a.at, first, last) {
        smallest_shortfall(b.sent, b.received, b.at)
          <= run_shortfall(a.sent, a.received, first, last)
      }
    }
  } by {
    same_run(a, b, longest, first, last)
  }
}

proof fn same_listening(a: Site, b: Site, longest: Int) {
  require are_alike(a, b, longest)
  claim loss_rule.can_be_lossy(a.sent, a.received, a.received[a.at])
    == loss_rule.can_be_lossy(b.sent, b.received, a.received[a.at])
}

proof fn rating_is_local(a: Site, b: Site, longest: Int, rating: Rating) {
  require are_alike(a, b, longest)
  claim is_rating(a.sent, a.received, a.at, rating) == is_rating(b.sent, b.received, b.at, rating)

  spec got = a.received[a.at]
  no_larger(b, a, longest)
  same_listening(a, b, longest)
  same_shortfall(a.sent, b.sent, got)
  same_during(a.sent, b.sent, got.span.start, got.span.end)
  prove loss_rule.forgiven(a.sent, a.received, got)
      == loss_rule.forgiven(b.sent, b.received, got) by {
    same_during(a.sent, b.sent, got.span.start, got.span.start + 1)
    same_during(a.sent, b.sent, got.span.end - 1, got.span.end)
  }
}
