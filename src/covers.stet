// Finds the smallest sets of places that explain some losses. A place is just a number here, and a
// loss is the list of the places that could have caused it.

pub spec fn explains(places: [Int], losses: [List<Int>]) -> Bool {
  every loss in losses {
    any place in loss { places.has(place) }
  }
}

pub spec fn is_subset(some_places: [Int], all_places: [Int]) -> Bool {
  every place in some_places { all_places.has(place) }
}

// Every smallest set of up to `limit` places that explains all of the losses, each one sorted.
pub fn smallest(losses: [List<Int>], limit: u8) -> List<List<Int>> {
  claim every found in result { explains(found, losses) and found.size <= limit }
  claim every found in result {
    every place in found {
      any loss in losses { loss.has(place) }
    }
  }

  // If there's an explanation within the limit, one is found, and none that's found is larger.
  claim every rival: List<Int> {
    if explains(rival, losses) and rival.size <= limit {
      not result.is_empty() and every found in result { found.size <= rival.size }
    }
  }

  // An explanation that's as small as one that was found is found too.
  claim every rival: List<Int> {
    if explains(rival, losses) and any found in result { rival.size <= found.size } {
      any found in result { is_subset(found, rival) }
    }
  }

  for size in 0..Int(limit) + 1 {
    // Each smaller size found nothing, so there's no smaller explanation.
    invariant every rival: List<Int> {
      if explains(rival, losses) { rival.size >= size }
    }

    found = completions(losses, [], size)
    if not found.is_empty() { return found }
  }

  []
}

// The ways to explain the losses by adding up to `room` places to `chosen`. Some place has to
// explain the first loss that's left, so trying each of its places misses nothing.
fn completions(losses: [List<Int>], chosen: [Int], room: Size) -> List<List<Int>> {
  decreases room
  claim every found in result { explains(found, losses) and found.size <= chosen.size + room }
  claim every found in result {
    every place in found {
      chosen.has(place) or any loss in losses { loss.has(place) }
    }
  }

  claim every more: List<Int> {
    if more.size <= room and explains_together(chosen, more, losses) {
      any found in result { is_within(found, chosen, more) }
    }
  }

  left = losses.first_where(loss => not loss.any(place => chosen.has(place)))
    else return [chosen.sorted()]
  var all = List<List<Int>>()
  if room == 0 { return all }
  for at, place in left {
    invariant every more: List<Int> {
      if more.size <= room
          and explains_together(chosen, more, losses)
          and any tried in left[..at] { more.has(tried) } {
        any found in all { is_within(found, chosen, more) }
      }
    }

    // allow(deep-input): it goes `room` levels deep, which is at most 255.
    deeper = completions(losses, chosen + [place], room - 1)
    prove every more: List<Int> {
      if more.size <= room and explains_together(chosen, more, losses) and more.has(place) {
        any found in deeper { is_within(found, chosen, more) }
      }
    } by {
      spec rest = without(more, place)
      prove any found in deeper { is_within(found, chosen + [place], rest) }
    }

    add_new(edit all, deeper)
  }

  all
}

fn add_new(edit all: List<List<Int>>, more: [List<Int>]) {
  claim every one in all { (old all).has(one) or more.has(one) }
  claim every one in old all { all.has(one) }
  claim every one in more { all.has(one) }

  for one in more { all.push_unique(one) }
}

spec fn explains_together(chosen: [Int], more: [Int], losses: [List<Int>]) -> Bool {
  every loss in losses {
    any place in loss { chosen.has(place) or more.has(place) }
  }
}

spec fn is_within(found: [Int], chosen: [Int], more: [Int]) -> Bool {
  every place in found { chosen.has(place) or more.has(place) }
}

spec fn without(places: [Int], gone: Int) -> [Int] {
  claim if places.has(gone) { result.size < places.size }
  claim every place in places { place == gone or result.has(place) }
  claim is_subset(result, places)

  places.filter(place => place != gone)
}
