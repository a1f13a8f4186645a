// Tells whether one list is another with some of its lines left out.

// Taking the lines at `places` from `whole`, in order, gives `part`.
pub spec fn picks(places: [Size], part: [Text], whole: [Text]) -> Bool {
  places.size == part.size
    and (every at, place in places { place < whole.size and whole[place] == part[at] })
    and every b in 0..places.size {
      every a in 0..b { places[a] < places[b] }
    }
}

pub spec fn is_excerpt(part: [Text], whole: [Text]) -> Bool {
  part.size <= whole.size and any places: List<Size> { picks(places, part, whole) }
}

pub proof fn is_its_own_excerpt(whole: [Text]) {
  claim is_excerpt(whole, whole)

  prove picks(range_list(0, whole.size), whole, whole)
}

// Takes each line of `part` from the earliest place that it can, but not before its `likely` one.
fn pick(part: [Text], whole: [Text], likely: Map<Size, Size>) -> List<Size>? {
  claim if result is some(places) { picks(places, part, whole) }
  claim if likely.is_empty() and is_excerpt(part, whole) { result is not none }

  var places = List<Size>()
  for at, text in whole {
    // What's been found is right so far, and no other way of picking is further along.
    invariant places.size <= min(at, part.size) and picks(places, part[..places.size], whole[..at])
    invariant every other: List<Size> {
      if likely.is_empty() and picks(other, part, whole) and places.size < part.size {
        at <= other[places.size]
      }
    }

    if part.get(places.size) == text and (likely.get(places.size) else 0) <= at { places.push(at) }
  }

  if places.size == part.size { places } else { none }
}

// Returns places in `whole` that give `part`, or none if it isn't an excerpt. They're the `likely`
// ones if those fit, and otherwise the earliest.
pub fn find(part: [Text], whole: [Text], likely: Map<Size, Size> = Map()) -> List<Size>? {
  claim if result is some(places) { picks(places, part, whole) }
  claim (result is not none) == is_excerpt(part, whole)

  pick(part, whole, likely) else pick(part, whole, Map())
}

expect find(["a", "c"], ["a", "b", "a", "c"]) == [0, 3]
expect find(["c", "a"], ["a", "b", "a", "c"]) is none
expect find(["a", "c"], ["a", "b", "a", "c"], Map.of_pairs([(0, 2)])) == [2, 3]
expect find(["a", "b"], ["a", "b", "a", "c"], Map.of_pairs([(0, 2)])) == [0, 1]
expect find([], []) == [] and find(["a", "a"], ["a"]) is none
