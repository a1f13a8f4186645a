// Gives a list's lines their landmarks, building new ones where they're needed.
import ./excerpts { is_excerpt }
import ./full_route { is_full, is_route }
import ./item { Item, Items, texts_at, wording }
import ./landmarks { Landmark, Room, room_of, spots_per_room }
import ./matching { holds }
import ./material { Line, texts_of }
import ./neighbors
import ./numbering { has_number, only_adds }

// Rooms are furnished at every other spot, starting from this one. That leaves a gap for a line
// that's added later.
const first_spot = 1

// A free spot on the way from `previous` to `next`, in a room that one of them is in.
fn spot_on_the_way(items: Items, previous: Landmark?, next: Landmark?) -> Landmark? {
  claim if result is some(spot) { not items.has(spot) }
  claim never panics

  if previous is some(after) {
    // The numbers run out partway through the very last room.
    var end = min((room_of(after) + 1) * spots_per_room, Size.largest() + 1)
    if next is some(before) and after < before < end { end = before }
    for spot in after + 1..end {
      if spot % 2 == first_spot and not items.has(spot) { return spot }
    }

    if after + 1 < end and not items.has(after + 1) { return after + 1 }
  }

  before = try next
  is_free = before % spots_per_room > 0 and not items.has(before - 1)
  if is_free { before - 1 } else { none }
}

// Every room before `unbuilt` is known to be in use.
fn spot_in_new_room(items: Items, edit unbuilt: Room) -> Landmark {
  claim not items.has(result)

  while items.has(unbuilt * spots_per_room + first_spot) { unbuilt += 1 }
  unbuilt * spots_per_room + first_spot
}

// For each line, the first landmark that was found for it or for a later line.
fn next_found(found: [Landmark?]) -> List<Landmark?> {
  claim result.size == found.size

  var next = copy found
  for at in reverse 1..next.size { next[at - 1] = next[at - 1] else next[at] }
  next
}

pub spec fn keeps_every_item(before: Items, after: Items) -> Bool {
  every landmark, item in before { after.get(landmark) == item }
}

// An item that has just been built has no reminder, reviews or weak words, so it's on the next
// walk.
pub spec fn builds_afresh(before: Items, after: Items) -> Bool {
  every landmark, item in after {
    before.has(landmark)
      or (item.schedule is none and item.reminder == "" and item.weak_words.is_empty())
  }
}

// Walking `route` gives just these lines, in order, each at a different landmark.
pub spec fn spells_out(items: Items, floor: Size, route: [Landmark], lines: [Line]) -> Bool {
  route.size == lines.size
    and (every at, landmark in route { holds(items, landmark, floor, lines[at].text) })
    and every a in 0..route.size {
      every b in 0..a { route[a] != route[b] }
    }
}

// No line was sent to a new landmark while an item with its text was left off the route.
pub spec fn reuses_landmarks(before: Items, floor: Size, route: [Landmark], lines: [Line]) -> Bool {
  every at, line in lines {
    every landmark, item in before {
      if item.floor == floor and item.text == line.text {
        at < route.size and (before.has(route[at]) or route.has(landmark))
      }
    }
  }
}

// `part` has only landmarks of `whole`, and passes them in the same order.
spec fn is_shortcut(part: [Landmark], whole: [Landmark]) -> Bool {
  (every landmark in part { whole.has(landmark) }) and every b in 0..part.size {
    every a in 0..b {
      every i, first in whole {
        every j, second in whole { first != part[a] or second != part[b] or i < j }
      }
    }
  }
}

// If lines were only added, no item was put away. If they were only removed, the rest are at the
// same landmarks, in the same order.
pub spec fn stays_put(was: [Line], route: [Landmark], now: [Line], next: [Landmark]) -> Bool {
  if now.size < was.size {
    not only_adds(now, was) or is_shortcut(next, route)
  } else {
    not only_adds(was, now) or every landmark in route { next.has(landmark) }
  }
}

// If lines were only added, and none was renumbered, each numbered line still has its landmark.
pub spec fn keeps_numbers(was: [Line], route: [Landmark], now: [Line], next: [Landmark]) -> Bool {
  not is_excerpt(was, now) or every at, line in was {
    not has_number(line)
      or any place, landmark in next { route.get(at) == landmark and now.get(place) == line }
  }
}

// If there was already a way to spell out the lines, as `spare` does, none needs a new landmark.
pub proof fn builds_nothing(
  before: Items,
  after: Items,
  floor: Size,
  route: [Landmark],
  spare: [Landmark],
  lines: [Line],
) {
  require keeps_every_item(before, after) and spells_out(after, floor, route, lines)
  require reuses_landmarks(before, floor, route, lines) and spells_out(before, floor, spare, lines)

  claim every at in 0..route.size { before.has(route[at]) } by {
    // Otherwise the route would have all of that line's spare copies, and a new one as well.
    if not before.has(route[at]) {
      mixed = range_list(0, lines.size).map(line => {
        if lines[line].text == lines[at].text { spare[line] } else { route[line] }
      })

      prove mixed.all_distinct(landmark => landmark)
      prove every line in 0..lines.size { route.has(mixed[line]) and mixed[line] != route[at] }
      pigeonhole(mixed, landmark => landmark, route)
    }
  }
}

// Returns the floor's new route. `old_lines` are the lines of `route`, and both versions are as
// `numbering.numbered` gives them.
pub fn furnish(
  edit items: Items,
  floor: Size,
  route: [Landmark],
  old_lines: [Line],
  full: [Landmark],
  lines: [Line],
) -> List<Landmark> {
  proved require is_route(route, items, floor) and is_full(full, items, floor)
  proved require texts_of(old_lines) == wording(items, route)

  claim keeps_every_item(old items, items) and builds_afresh(old items, items)
  claim spells_out(items, floor, result, lines)
  claim reuses_landmarks(old items, floor, result, lines)
  claim every landmark, _ in items { (old items).has(landmark) or result.has(landmark) }
  claim if texts_of(lines) == wording(old items, full) and not lines.any(line => has_number(line)) {
    result == full
  }

  claim stays_put(old_lines, route, lines, result)
    and keeps_numbers(old_lines, route, lines, result)

  (was, now) = numbering.comparable(old_lines, lines)
  proof pigeonhole(route, landmark => landmark, full)
  if texts_of(lines) == texts_at(items, full) and not now.any(line => has_number(line)) {
    return copy full
  }

  links = neighbors.follow(was, now)
  if lines.size < route.size and excerpts.find(now, was, links.to_old) is some(places) {
    return places.map(place => route[place])
  }

  found = matching.find_landmarks(items, floor, route, full, was, now, links)
  next = next_found(found)
  var built = List<Landmark>(), unbuilt: Room = 0
  for at, line in lines {
    invariant keeps_every_item(old items, items) and builds_afresh(old items, items)
    invariant spells_out(items, floor, built, lines[..at])
    invariant every done in 0..at { found[done] == built[done] or found[done] is none }
    invariant every done in 0..at { found[done] is not none or not (old items).has(built[done]) }

    if found[at] is some(landmark) {
      built.push(landmark)
      continue
    }

    landmark =
      spot_on_the_way(items, built.last(), next[at]) else spot_in_new_room(items, edit unbuilt)
    items[landmark] = Item { floor, text: line.text }
    built.push(landmark)
  }

  built
}
