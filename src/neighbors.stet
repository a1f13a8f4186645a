// Follows the lines of a list through an edit. A line that occurs once in each version is known by
// its text and number. Any other is known by the unchanged run that joins it to a line that's
// known.
import ./material { Line }

// The lines that were followed, from their places in each version to their places in the other.
pub type Links {
  pub readonly to_new: Map<Size, Size> = Map(),
  pub readonly to_old: Map<Size, Size> = Map(),
}

// Returns false, and does nothing, if the lines differ or either is missing or spoken for.
fn Links.join(edit self, was: [Line], now: [Line], old_place: Int, new_place: Int) -> Bool {
  if not (0 <= old_place < was.size and 0 <= new_place < now.size) { return false }
  if @to_new.has(old_place) or @to_old.has(new_place) { return false }
  if was[old_place] != now[new_place] { return false }
  @to_new[old_place] = new_place
  @to_old[new_place] = old_place
  true
}

// Joins the unchanged run that goes forward or back from a pair of places.
fn Links.spread(edit self, was: [Line], now: [Line], from: (Int, Int), step: Int) {
  var offset = step
  while @join(was, now, from.0 + offset, from.1 + offset) { offset += step }
}

// The place of each line, or none for one that's repeated.
fn only_places(lines: [Line]) -> Map<Line, Size?> {
  var places = Map<Line, Size?>()
  for at, line in lines {
    places[line] = if places.has(line) { none } else { at }
  }

  places
}

// The old and new places of the lines that occur once in each.
fn single_pairs(was: [Line], now: [Line]) -> List<(Size, Size)> {
  old_places = only_places(was)
  only_places(now).filter_map((line, new_place) => (try try old_places.get(line), try new_place))
}

// A refrain goes with the line before it, or else the one after it, or else an end of the list.
pub fn follow(was: [Line], now: [Line]) -> Links {
  known = single_pairs(was, now)
  var links = Links {}
  for (old_place, new_place) in known { _ = links.join(was, now, old_place, new_place) }
  for step in [1, -1] {
    for pair in known { links.spread(was, now, pair, step) }
  }

  links.spread(was, now, (-1, -1), 1)
  links.spread(was, now, (was.size, now.size), -1)
  links
}
