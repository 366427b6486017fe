// Why an interval never loses more packets than were sent in its seconds.
part of streams

proof fn interval_holds_its_loss(sent: [Count], received: [Count], at: Int) {
  require 0 <= at < received.size
  claim loss_rule.can_hold_loss(
    sending_seconds(sent, received[at].span),
    sent,
    loss_rule.lost_in(sent, received, at),
  )

  spec got = received[at]
  spec all = range_list(got.span.start, got.span.end)
  seconds_add_up(sent, got)
  silence_adds_nothing(sent, all)
  prove loss_rule.shortfall(sent, got) <= loss_rule.parts_in(sent, all)
  prove run_shortfall(sent, received, at, at) == loss_rule.shortfall(sent, got)
}

proof fn silence_adds_nothing(sent: [Count], seconds: [Int]) {
  claim loss_rule.parts_in(sent, seconds.filter(second => loss_rule.has_packets(sent, second)))
    == loss_rule.parts_in(sent, seconds)

  prove every second in seconds {
    if not loss_rule.has_packets(sent, second) { loss_rule.parts_at(sent, second) == 0 }
  }
}

// Adding up by seconds gives what adding up by the sender's intervals does.
proof fn seconds_add_up(sent: [Count], got: Count) {
  claim loss_rule.parts_in(sent, range_list(got.span.start, got.span.end))
    == loss_rule.during(sent, got.span.start, got.span.end)
      .sum(count => loss_rule.parts_sent(count, got))

  range_adds_up(sent, got.span.start, got.span.end)
}

spec fn parts_between(count: Count, start: Int, end: Int) -> Int {
  loss_rule.seconds_in(count, start, end) * loss_rule.parts_per_second(count)
}

proof fn range_adds_up(sent: [Count], start: Int, end: Int) {
  require start <= end
  claim loss_rule.parts_in(sent, range_list(start, end))
    == sent.sum(count => parts_between(count, start, end))
  decreases end - start

  if start < end {
    range_adds_up(sent, start, end - 1)
    second_adds_on(sent, start, end - 1)
  }
}

proof fn second_adds_on(sent: [Count], start: Int, second: Int) {
  require start <= second
  claim sent.sum(count => parts_between(count, start, second + 1))
    == sent.sum(count => parts_between(count, start, second)) + loss_rule.parts_at(sent, second)

  prove every count in sent {
    parts_between(count, start, second + 1)
      == parts_between(count, start, second)
        + if count.span.meets(second, second + 1) { loss_rule.parts_per_second(count) } else { 0 }
  }
}
