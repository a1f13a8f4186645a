// Follows the lines of a list through an edit. A line that occurs once in each version is known by
// its text. A copy of a repeated line is known by its number, or else by the unchanged run that
// joins it to a line that's known.
import ./material { Line, texts_of }

// The lines that were followed, from their places in each version to their places in the other.
pub type Links {
  pub readonly to_new: Map<Size, Size> = Map(),
  pub readonly to_old: Map<Size, Size> = Map(),
  pub readonly numbered: Set<Size> = Set(),  // the new places of those known by their numbers
}

// Returns false, and does nothing, if the lines differ or either is missing or spoken for.
fn Links.join(edit self, was: [Text], now: [Text], old_place: Int, new_place: Int) -> Bool {
  if not (0 <= old_place < was.size and 0 <= new_place < now.size) { return false }
  if @to_new.has(old_place) or @to_old.has(new_place) { return false }
  if was[old_place] != now[new_place] { return false }
  @to_new[old_place] = new_place
  @to_old[new_place] = old_place
  true
}

// Joins the unchanged run that goes forward or back from a pair of places.
fn Links.spread(edit self, was: [Text], now: [Text], from: (Int, Int), step: Int) {
  var offset = step
  while @join(was, now, from.0 + offset, from.1 + offset) { offset += step }
}

// The place of each line, or none for one that's repeated.
fn only_places<T: Key + Copy>(lines: [T]) -> Map<T, Size?> {
  var places = Map<T, Size?>()
  for at, line in lines {
    places[line] = if places.has(line) { none } else { at }
  }

  places
}

// The old and new places of the lines that occur once in each.
fn single_pairs<T: Key + Copy>(was: [T], now: [T]) -> List<(Size, Size)> {
  old_places = only_places(was)
  only_places(now).filter_map((line, new_place) => (try try old_places.get(line), try new_place))
}

// The texts that have a label in `lines` which they don't have in `others`.
fn relabeled(lines: [Line], others: [Line]) -> Set<Text> {
  known = Set.of(others)
  Set.of(lines.filter(line => not known.has(line)).map(line => line.text))
}

// Once a text has lost one number and gained another, she may have renumbered the whole list.
fn numbered_pairs(was: [Line], now: [Line]) -> List<(Size, Size)> {
  if relabeled(was, now).has_any(relabeled(now, was)) { return [] }
  single_pairs(was, now).filter(((_, new_place)) => now[new_place].is_numbered())
}

// A refrain goes with the line before it, or else the one after it, or else an end of the list.
pub fn follow(old_lines: [Line], new_lines: [Line]) -> Links {
  (was, now) = (texts_of(old_lines), texts_of(new_lines))
  numbered = numbered_pairs(old_lines, new_lines)
  known = numbered + single_pairs(was, now)
  var links = Links { numbered: Set.of(numbered.map(((_, new_place)) => new_place)) }
  for (old_place, new_place) in known { _ = links.join(was, now, old_place, new_place) }
  for step in [1, -1] {
    for pair in known { links.spread(was, now, pair, step) }
  }

  links.spread(was, now, (-1, -1), 1)
  links.spread(was, now, (was.size, now.size), -1)
  links
}
