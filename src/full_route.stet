// A floor's full route is the one that it would have if nothing were put away. The copies of a
// repeated line have the same text, so their places in it are all that tells them apart.
import ./item { Items }
import ./landmarks { Landmark }

pub spec fn is_route(route: [Landmark], items: Items, floor: Size) -> Bool {
  route.all_distinct(landmark => landmark)
    and every landmark in route { items.get(landmark)?.floor == floor }
}

pub spec fn is_full(full: [Landmark], items: Items, floor: Size) -> Bool {
  is_route(full, items, floor)
    and every landmark, item in items { item.floor != floor or full.has(landmark) }
}

pub proof fn same_size(a: [Landmark], b: [Landmark], items: Items, floor: Size) {
  claim if is_full(a, items, floor) and is_full(b, items, floor) { a.size == b.size }

  if is_full(a, items, floor) and is_full(b, items, floor) {
    pigeonhole(a, landmark => landmark, b)
    pigeonhole(b, landmark => landmark, a)
  }
}

// The same test, for a house that's being read. It sorts because a Set isn't proved to fit.
pub fn check(full: [Landmark], items: Items, floor: Size) -> Bool {
  claim result == is_full(full, items, floor)
  claim never panics
  claim terminates

  sorted = full.sorted()
  landmarks.has_no_repeats(full)
    and (full.all(landmark => items.get(landmark)?.floor == floor))
    and every landmark, item in items { item.floor != floor or sorted_has(sorted, landmark) }
}

fn sorted_has(sorted: [Landmark], landmark: Landmark) -> Bool {
  claim if sorted.is_sorted() { result == sorted.has(landmark) }

  sorted.get(sorted.partition_point(other => other < landmark)) == landmark
}

// Returns `route` with the rest of `full` put in, each after the landmark that it followed there.
pub fn weave(full: [Landmark], route: [Landmark]) -> List<Landmark> {
  proved require route.all_distinct(landmark => landmark)

  claim result.all_distinct(landmark => landmark)
  claim every landmark: Landmark {
    result.has(landmark) == (full.has(landmark) or route.has(landmark))
  }

  claim if full.is_empty() { result == route }

  if full.is_empty() { return copy route }

  // Each landmark sorts by the last one at or before it that's on the route.
  var ranks = Map<Landmark, (Int, Int)>(), leader = -1
  for at, landmark in route { ranks[landmark] = (at, -1) }
  for at, landmark in full { leader = ranks.get_or_insert(landmark, (leader, at)).0 }
  Set.of(route).union(Set.of(full)).keys().sorted_by(landmark => ranks[landmark])
}

// A house that was saved without its full routes has only the order of its landmarks to go by.
pub fn guess(items: Items, floor: Size, route: [Landmark]) -> List<Landmark> {
  proved require is_route(route, items, floor)

  claim is_full(result, items, floor)

  weave(items.keys().filter(landmark => items[landmark].floor == floor).sorted(), route)
}

test weave {
  [], [3, 1]              => [3, 1]
  [1, 3, 5, 7], [3]       => [1, 3, 5, 7]
  [1, 3, 5, 7], [1, 2, 7] => [1, 3, 5, 2, 7]
  [1, 3, 5, 7, 9], [7, 3] => [1, 7, 9, 3, 5]
}
