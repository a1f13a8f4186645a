// Tells a line whose spelling was corrected from one that was replaced, so that mending a typo
// doesn't cost her a landmark.
import diff
import ./excerpts { is_excerpt }
import ./house { Floor, House }
import ./item { Item, wording }
import ./landmarks { Landmark }
import ./material { Line, texts_of }
import ./numbering { numbered }

data Correction { landmark: Landmark, text: Text }

// At most one character in ten differs, or one in a line of at least four.
fn is_slight_change(before: Str, after: Str) -> Bool {
  (was, now) = (before.char_list(), after.char_list())
  longer = max(was.size, now.size)
  shared = diff.items(was, now).count(change => change is :same(_, _))
  longer >= 4 and longer - shared <= max(longer / 10, 1)
}

// The runs of old and new lines that lie between unchanged ones, as positions in each list.
fn changed_runs(before: [Text], after: [Text]) -> List<(List<Size>, List<Size>)> {
  var runs = List<(List<Size>, List<Size>)>()
  for run in diff.items(before, after).split_where(change => change is :same(_, _)) {
    removed = run.filter_map(change => if change is :removed(at) { at } else { none })
    added = run.filter_map(change => if change is :added(at) { at } else { none })
    if not removed.is_empty() and not added.is_empty() { runs.push((removed, added)) }
  }

  runs
}

// The copies of a line look alike to a diff, so it may pair a line with the wrong one. This gives
// each the copy that has its number, unless renumbering would then give two of them the same copy.
fn by_number(pairs: [(Size, Size)], gone: [Line], come: [Line]) -> List<(Size, Size)> {
  var places = Map<Line, Size>()
  for at, line in gone { places[line] = at }
  matched = pairs.map(((from, to)) => {
    wanted = Line { text: gone[from].text, label: come[to].label }
    (if wanted == gone[from] { from } else { places.get(wanted) else from }, to)
  })

  if Set.of(matched.map(((from, _)) => from)).size == pairs.size { matched } else { copy pairs }
}

fn propose(house: House, floor: Size, lines: [Line]) -> List<Correction> {
  claim every correction in result {
    house.floors[floor].route.has(correction.landmark) and texts_of(lines).has(correction.text)
  }

  route = house.floors[floor].route
  (before, after) = (house.floors[floor].lines(house.items), numbered(lines))
  var found = List<Correction>()
  for (removed, added) in changed_runs(texts_of(before), texts_of(after)) {
    gone = removed.map(at => before[at])
    come = added.map(at => after[at])
    pairs = diff
      .pair_lines(gone, come, line => line.text.bytes)
      .filter(((from, to)) => is_slight_change(gone[from].text, come[to].text))
    for (from, to) in by_number(pairs, gone, come) {
      found.push(Correction { landmark: route[removed[from]], text: come[to].text })
    }
  }

  found
}

fn texts_on(house: House, floor: Size) -> Set<Text> {
  claim every _, item in house.items { item.floor != floor or result.has(item.text) }

  var texts = Set<Text>()
  for _, item in house.items {
    if item.floor == floor { texts.add(item.text) }
  }

  texts
}

fn find(house: House, floor: Size, lines: [Line]) -> List<Correction> {
  // Only a line of this list is corrected, and only to a line of its new version.
  claim every correction in result {
    house.floors[floor].route.has(correction.landmark)
      and any line in lines { line.text == correction.text }
  }

  // An item that's still in the list is left alone.
  claim every correction in result {
    house.items.get(correction.landmark) is some(item)
      and every line in lines { line.text != item.text }
  }

  // No item's text is given to another item of its floor.
  claim every correction in result {
    every _, item in house.items { item.floor != floor or item.text != correction.text }
  }

  (wanted, known) = (Set.of(texts_of(lines)), texts_on(house, floor))
  propose(house, floor, lines).filter(correction => {
    not wanted.has(house.items[correction.landmark].text) and not known.has(correction.text)
  })
}

// Each item is at its landmark and unchanged, unless it was in the list called `name` and its text
// has left that list. It may then have the text of a line that's new there, and count as new,
// with no weak words.
pub spec fn at_most_corrects(before: House, after: House, name: Str, lines: [Line]) -> Bool {
  every landmark, item in before.items {
    after.items.get(landmark) is some(now)
      and (now == item
        or (now == Item { ..item, text: now.text, schedule: none, weak_words: [] }
          and before.floors.get(item.floor) is some(floor)
          and floor.name == name
          and floor.route.has(landmark)
          and (every line in lines { line.text != item.text })
          and (any line in lines { line.text == now.text })
          and every _, other in before.items {
            other.floor != item.floor or other.text != now.text
          }))
  }
}

// She has only added lines, only removed them, or only changed which of them are put away.
spec fn replaces_nothing(house: House, floor: Floor, lines: [Line]) -> Bool {
  is_excerpt(wording(house.items, floor.route), texts_of(lines))
    or is_excerpt(texts_of(lines), wording(house.items, floor.route))
    or is_excerpt(texts_of(lines), wording(house.items, floor.full_route))
}

// Mends the typos in the list that has this name, and returns how many there were.
pub fn apply(edit house: House, name: Str, lines: [Line]) -> Size {
  claim at_most_corrects(old house, house, name, lines)
  claim if result == 0 {
    identical(house, old house)
  } else {
    house.find_floor(name) is some(at) and house.has_had_any(at, lines)
  }

  claim house.seed == (old house).seed and house.floors == (old house).floors
  claim every landmark, _ in house.items { (old house).items.has(landmark) }
  claim if (old house).find_floor(name) is some(at)
      and replaces_nothing(old house, (old house).floors[at], lines) {
    identical(house, old house)
  }

  floor = house.find_floor(name) else return 0
  fixes = find(house, floor, lines)
  if fixes.is_empty() { return 0 }
  prove not replaces_nothing(house, house.floors[floor], lines) by { prove fixes.has(fixes[0]) }
  for fix in fixes {
    invariant at_most_corrects(old house, house, name, lines)
    invariant every landmark, _ in house.items { (old house).items.has(landmark) }

    house.correct(fix.landmark, fix.text)
  }

  fixes.size
}
