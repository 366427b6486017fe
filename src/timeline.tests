import ./reports { Span }

test "following `next` gives every episode once" {
  var state = State {}
  for (call, start, position) in [
    ("a", 10, 0),
    ("a", 70, 0),
    ("a", 80, 1),
    ("a", 250, 0),
    ("b", 130, 0),
  ] {
    episode = Episode {
      span: Span { start, end: start + 5 },
      outcome: :route_unknown,
      explanations: [],
      senders: ["ann"],
      receivers: ["bo"],
      worst_loss_percent: 9,
    }

    state.episodes.put((call, start / 60 * 60, position), episode)
  }

  (first, next) = page(state, "a", 0, 2)
  expect first.map(episode => episode.span.start) == [10, 70, 80] and next == 240
  (second, end) = page(state, "a", 240, 2)
  expect second.map(episode => episode.span.start) == [250] and end is none
  expect page(state, "a", 60, 9).0.size == 3 and page(state, "a", 59, 9).0.size == 4
}
