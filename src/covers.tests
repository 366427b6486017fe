expect smallest([], 4) == [[]]
expect smallest([[1, 2], [1, 3]], 4) == [[1]]
expect smallest([[1, 2], [2, 1]], 4) == [[1], [2]]
expect smallest([[1, 2], [2, 3], [3, 1]], 4).sorted() == [[1, 2], [1, 3], [2, 3]]
expect smallest([[1], [2], [3]], 2).is_empty()
expect smallest([[1], []], 4).is_empty()

type Place = Int where 0 <= it < 7

test "it agrees with trying every set of places" (drawn: List<(Place, Place, Place)>) {
  losses = drawn.map(((a, b, c)) => [Int(a), Int(b), Int(c)].map(place => place))
  var fitting = List<List<Int>>()
  for bits in 0..128 {
    var places = List<Int>()
    for place in 0..7 {
      if ((bits >> place) & 1) == 1 { places.push(place) }
    }

    if places.size <= 3 and losses.all(loss => loss.any(place => places.has(place))) {
      fitting.push(places)
    }
  }

  best = fitting.filter(places => fitting.all(other => places.size <= other.size))
  expect smallest(losses, 3).sorted() == best.sorted()
}
