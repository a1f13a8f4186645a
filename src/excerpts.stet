// Tells whether one list is another with some of its lines left out.

// Taking the lines at `places` from `whole`, in order, gives `part`.
pub spec fn picks<T: Exact>(places: [Size], part: [T], whole: [T]) -> Bool {
  places.size == part.size
    and (every at, place in places { place < whole.size and whole[place] == part[at] })
    and every b in 0..places.size {
      every a in 0..b { places[a] < places[b] }
    }
}

pub spec fn is_excerpt<T: Exact>(part: [T], whole: [T]) -> Bool {
  part.size <= whole.size and any places: List<Size> { picks(places, part, whole) }
}

pub proof fn is_its_own_excerpt(whole: [Text]) {
  claim is_excerpt(whole, whole)

  prove picks(range_list(0, whole.size), whole, whole)
}

// An excerpt that's as long as the whole is all of it.
pub proof fn leaves_nothing_out(places: [Size], part: [Text], whole: [Text]) {
  require picks(places, part, whole)

  claim part.size <= whole.size and (part.size < whole.size or part == whole)

  if places.last() is some(last) {
    leaves_nothing_out(places[..places.size - 1], part[..places.size - 1], whole[..last])
  }
}

// Takes each line of `part` from the earliest place that it can, but not before its `likely` one.
fn pick<T: Equal>(part: [T], whole: [T], likely: Map<Size, Size>) -> List<Size>? {
  claim if result is some(places) { picks(places, part, whole) }
  claim if likely.is_empty() and is_excerpt(part, whole) { result is not none }

  var places = List<Size>()
  for at, line in whole {
    // What's been found is right so far, and no other way of picking is further along.
    invariant places.size <= min(at, part.size) and picks(places, part[..places.size], whole[..at])
    invariant every other: List<Size> {
      if likely.is_empty() and picks(other, part, whole) and places.size < part.size {
        at <= other[places.size]
      }
    }

    if places.size < part.size
        and part[places.size] == line
        and (likely.get(places.size) else 0) <= at {
      places.push(at)
    }
  }

  if places.size == part.size { places } else { none }
}

// Returns places in `whole` that give `part`, or none if it isn't an excerpt. They're the `likely`
// ones if those fit, and otherwise the earliest.
pub fn find<T: Equal>(part: [T], whole: [T], likely: Map<Size, Size> = Map()) -> List<Size>? {
  claim if result is some(places) { picks(places, part, whole) }
  claim (result is not none) == is_excerpt(part, whole)

  pick(part, whole, likely) else pick(part, whole, Map())
}

expect find(["a", "c"], ["a", "b", "a", "c"]) == [0, 3]
expect find(["c", "a"], ["a", "b", "a", "c"]) is none
expect find(["a", "c"], ["a", "b", "a", "c"], Map.of_pairs([(0, 2)])) == [2, 3]
expect find(["a", "b"], ["a", "b", "a", "c"], Map.of_pairs([(0, 2)])) == [0, 1]
expect find<Text>([], []) == [] and find(["a", "a"], ["a"]) is none
