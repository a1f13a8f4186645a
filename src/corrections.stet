// Tells a line whose spelling was corrected from one that was replaced, so that mending a typo
// doesn't cost her a landmark.
import diff
import ./house { House }
import ./landmarks { Landmark }
import ./material { Line }

pub data Correction { landmark: Landmark, text: Text }

// At most one character in ten differs, or one in a line of at least four.
fn is_slight_change(before: Str, after: Str) -> Bool {
  (was, now) = (before.char_list(), after.char_list())
  longer = max(was.size, now.size)
  shared = diff.items(was, now).count(change => change is :same(_, _))
  longer >= 4 and longer - shared <= max(longer / 10, 1)
}

// The runs of old and new lines that lie between unchanged ones, as positions in each list.
fn changed_runs(before: [Text], after: [Text]) -> List<(List<Size>, List<Size>)> {
  var runs = List<(List<Size>, List<Size>)>()
  for run in diff.items(before, after).split_where(change => change is :same(_, _)) {
    removed = run.filter_map(change => if change is :removed(at) { at } else { none })
    added = run.filter_map(change => if change is :added(at) { at } else { none })
    if not removed.is_empty() and not added.is_empty() { runs.push((removed, added)) }
  }

  runs
}

fn propose(house: House, floor: Size, after: [Text]) -> List<Correction> {
  route = house.floors[floor].route
  before = route.map(landmark => house.items[landmark].text)
  var found = List<Correction>()
  for (removed, added) in changed_runs(before, after) {
    gone = removed.map(at => before[at])
    come = added.map(at => after[at])
    for (from, to) in diff.pair_lines(gone, come, text => text.bytes) {
      if is_slight_change(gone[from], come[to]) {
        found.push(Correction { landmark: route[removed[from]], text: come[to] })
      }
    }
  }

  found
}

fn texts_on(house: House, floor: Size) -> Set<Text> {
  claim every _, item in house.items { item.floor != floor or result.has(item.text) }

  var texts = Set<Text>()
  for _, item in house.items {
    if item.floor == floor { texts.add(item.text) }
  }

  texts
}

pub fn find(house: House, floor: Size, lines: [Line]) -> List<Correction> {
  // An item that's still in the list is left alone.
  claim every correction in result {
    house.items.get(correction.landmark) is some(item)
      and every line in lines { line.text != item.text }
  }

  // No item's text is given to another item of its floor.
  claim every correction in result {
    every _, item in house.items { item.floor != floor or item.text != correction.text }
  }

  texts = lines.map(line => line.text)
  (wanted, known) = (Set.of(texts), texts_on(house, floor))
  propose(house, floor, texts).filter(correction => {
    not wanted.has(house.items[correction.landmark].text) and not known.has(correction.text)
  })
}
