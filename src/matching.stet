// Works out which lines of an edited list are already in the house.
import ./full_route { is_full }
import ./guessing
import ./item { Items, texts_at, wording }
import ./landmarks { Landmark }
import ./material { Line, texts_of }

pub fn holds(items: Items, landmark: Landmark, floor: Size, text: Str) -> Bool {
  items.get(landmark) is some(item) and item.floor == floor and item.text == text
}

// The lines that have been given a landmark so far, looked up either way.
type Pairing { landmarks: List<Landmark?>, lines: Map<Landmark, Size> }
  claim every line, found in @landmarks {
    if found is some(landmark) { @lines.get(landmark) == line }
  }
  claim every landmark, line in @lines { line < @landmarks.size and @landmarks[line] == landmark }

// Does nothing if either is spoken for.
fn Pairing.offer(edit self, line: Size, landmark: Landmark) {
  require line < @landmarks.size

  if @landmarks[line] is none and not @lines.has(landmark) {
    @landmarks[line] = landmark
    @lines[landmark] = line
  }
}

// The landmarks of a floor's items, by their text. Those on `route` are listed first as well, so
// that they're preferred to items that were put away.
fn index_by_text(items: Items, floor: Size, route: [Landmark]) -> Map<Text, List<Landmark>> {
  claim every landmark, item in items {
    if item.floor == floor { result.get(item.text) is some(same) and same.has(landmark) }
  }

  var index = Map<Text, List<Landmark>>()
  for landmark in route { index.get_or_insert(items[landmark].text, []).push(landmark) }
  for landmark, item in items {
    if item.floor == floor { index.get_or_insert(item.text, []).push(landmark) }
  }

  index
}

// Returns the landmark that each line already has on this floor, or none for a line that's new.
// `route` is the list as it was, and `full` has the lines that were put away too.
pub fn find_landmarks(
  items: Items,
  floor: Size,
  route: [Landmark],
  full: [Landmark],
  lines: [Line],
) -> List<Landmark?> {
  proved require is_full(full, items, floor)

  claim result.size == lines.size
  claim every at, found in result {
    if found is some(landmark) { holds(items, landmark, floor, lines[at].text) }
  }

  claim every a in 0..result.size {
    every b in 0..a { result[a] is none or result[a] != result[b] }
  }

  // A line is new only if every item with its text has gone to another line.
  claim every at, found in result {
    every landmark, item in items {
      if found is none and item.floor == floor and item.text == lines[at].text {
        result.has(landmark)
      }
    }
  }

  claim if texts_of(lines) == wording(items, full) {
    every at, landmark in full { result[at] == landmark }
  }

  texts = texts_of(lines)
  if texts == texts_at(items, full) { return full.map(landmark => some(landmark)) }

  var pairing = Pairing { landmarks: List.filled(lines.size, none), lines: Map() }
  for guess in guessing.guess(items, route, full, texts) {
    if holds(items, guess.landmark, floor, lines[guess.line].text) {
      pairing.offer(guess.line, guess.landmark)
    }
  }

  // A line that's left takes any free item with its text.
  index = index_by_text(items, floor, route)
  for at, line in lines {
    invariant every done in 0..at {
      every landmark, item in items {
        if pairing.landmarks[done] is none
            and item.floor == floor
            and item.text == lines[done].text {
          pairing.lines.has(landmark)
        }
      }
    }

    if pairing.landmarks[at] is not none { continue }
    same = index.get(line.text) else continue
    free = same.find_where(landmark => {
      not pairing.lines.has(landmark) and holds(items, landmark, floor, line.text)
    })

    if free is some(position) { pairing.offer(at, same[position]) }
  }

  pairing.landmarks
}
