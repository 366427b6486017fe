test "attachments that start together cover the longer one's seconds, in either order" {
  var state = State {}
  for end in each([20, 70], [70, 20]) {
    attach(edit state, "c", "ann", "fra", Span { start: 10, end })
  }

  expect state.attachments.all().to_list().map(((key, end)) => (key.1, end)) == [(10, 60), (60, 70)]
}
