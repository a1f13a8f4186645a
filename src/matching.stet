// Works out which lines of an edited list are already in the house.
import ./excerpts { is_excerpt }
import ./full_route { is_route }
import ./guessing { Guess }
import ./item { Items, wording }
import ./landmarks { Landmark }
import ./material { Line, texts_of }
import ./neighbors { Links }
import ./numbering { has_number }

pub fn holds(items: Items, landmark: Landmark, floor: Size, text: Str) -> Bool {
  items.get(landmark) is some(item) and item.floor == floor and item.text == text
}

// The lines that have been given a landmark so far, looked up either way.
type Pairing { landmarks: List<Landmark?>, lines: Map<Landmark, Size> }
  claim every line, found in @landmarks {
    if found is some(landmark) { @lines.get(landmark) == line }
  }
  claim every landmark, line in @lines { line < @landmarks.size and @landmarks[line] == landmark }

fn Pairing.new(line_count: Size) -> Pairing {
  Pairing { landmarks: List.filled(line_count, none), lines: Map() }
}

// Does nothing if either is spoken for.
fn Pairing.offer(edit self, line: Size, landmark: Landmark) {
  require line < @landmarks.size

  if @landmarks[line] is none and not @lines.has(landmark) {
    @landmarks[line] = landmark
    @lines[landmark] = line
  }
}

spec fn Pairing.fits(self, items: Items, floor: Size, lines: [Line]) -> Bool {
  @landmarks.size == lines.size and every at, found in @landmarks {
    if found is some(landmark) { holds(items, landmark, floor, lines[at].text) }
  }
}

// Takes each guess that fits, unless an earlier one is in its way.
fn Pairing.follow(edit self, guesses: [Guess], items: Items, floor: Size, lines: [Line]) {
  proved require @fits(items, floor, lines)

  claim @fits(items, floor, lines)
  claim every landmark, line in old @lines { @lines.get(landmark) == line }

  for guess in guesses {
    if holds(items, guess.landmark, floor, lines[guess.line].text) {
      @offer(guess.line, guess.landmark)
    }
  }
}

// Each line of `was` still has its landmark, and if it had a number, that's at a line with the
// same.
spec fn Pairing.has_all(self, route: [Landmark], was: [Line], lines: [Line]) -> Bool {
  every at, line in was {
    route.get(at) is some(landmark)
      and @lines.get(landmark) is some(place)
      and (not has_number(line) or lines.get(place) == line)
  }
}

// It has all that's on `route`, in the same order. Two copies without numbers that are the wrong
// way round can change places, but only so that every such line is where it belongs.
fn Pairing.keeps(self, route: [Landmark], full: [Landmark], was: [Line], lines: [Line]) -> Bool {
  claim if result { @has_all(route, was, lines) }

  var numbered = List<Landmark>()
  for at, line in was {
    place = @lines.get(route[at]) else return false
    if not has_number(line) { continue }
    if lines[place] != line { return false }
    numbered.push(route[at])
  }

  is_whole = lines.size == full.size
    and every at, line in lines { has_number(line) or @landmarks[at] == full[at] }
  @follows_order_of(numbered) and (@follows_order_of(route) or @follows_order_of(full) or is_whole)
}

fn Pairing.follows_order_of(self, landmarks: [Landmark]) -> Bool {
  landmarks.filter_map(landmark => @lines.get(landmark)).is_sorted()
}

// The guesses decide, unless she has only added lines and they'd disturb the others.
fn first_pairing(
  items: Items,
  floor: Size,
  route: [Landmark],
  full: [Landmark],
  was: [Line],
  lines: [Line],
  links: Links,
) -> Pairing {
  proved require is_route(route, items, floor) and texts_of(was) == wording(items, route)

  claim result.fits(items, floor, lines)
  claim if is_excerpt(was, lines) { result.has_all(route, was, lines) }

  likely = guessing.guess(items, route, full, lines, links)
  guesses = guessing.by_number(likely, route, was, lines) + likely
  var guessed = Pairing.new(lines.size)
  guessed.follow(guesses, items, floor, lines)
  if guessed.keeps(route, full, was, lines) { return guessed }
  places = excerpts.find(was, lines, links.to_new) else return guessed

  var pairing = Pairing.new(lines.size)
  for at, landmark in route {
    invariant pairing.fits(items, floor, lines)
    invariant every done in 0..at { pairing.lines.get(route[done]) == places[done] }
    invariant every landmark, line in pairing.lines {
      any done in 0..at { route[done] == landmark and places[done] == line }
    }

    pairing.offer(places[at], landmark)
  }

  pairing.follow(guesses, items, floor, lines)
  pairing
}

// The landmarks of a floor's items, by their text, with the one to try first at the end. Those on
// `route` are listed again there, so that they're preferred to items that were put away.
fn index_by_text(items: Items, floor: Size, route: [Landmark]) -> Map<Text, List<Landmark>> {
  claim every landmark, item in items {
    if item.floor == floor { result.get(item.text) is some(same) and same.has(landmark) }
  }

  var index = Map<Text, List<Landmark>>()
  candidates = (route + items.keys()).reversed()
  for at, landmark in candidates {
    invariant every done in 0..at {
      if items.get(candidates[done]) is some(item) and item.floor == floor {
        index.get(item.text) is some(same) and same.has(candidates[done])
      }
    }

    item = items[landmark]
    if item.floor == floor { index.get_or_insert(item.text, []).push(landmark) }
  }

  index
}

// Returns the landmark that each line already has on this floor, or none for a line that's new.
// `was` and `route` are the list as it was, and `full` has the lines that were put away too. Both
// versions are as `numbering.comparable` gives them.
pub fn find_landmarks(
  items: Items,
  floor: Size,
  route: [Landmark],
  full: [Landmark],
  was: [Line],
  lines: [Line],
  links: Links,
) -> List<Landmark?> {
  proved require is_route(route, items, floor) and texts_of(was) == wording(items, route)

  claim result.size == lines.size
  claim every at, found in result {
    if found is some(landmark) { holds(items, landmark, floor, lines[at].text) }
  }

  claim every a in 0..result.size {
    every b in 0..a { result[a] is none or result[a] != result[b] }
  }

  // A line is new only if every item with its text has gone to another line.
  claim every at, found in result {
    every landmark, item in items {
      if found is none and item.floor == floor and item.text == lines[at].text {
        result.has(landmark)
      }
    }
  }

  claim if is_excerpt(was, lines) {
    every at, line in was {
      any place, found in result {
        found == route[at] and (not has_number(line) or lines[place] == line)
      }
    }
  }

  var pairing = first_pairing(items, floor, route, full, was, lines, links)

  // A line that's left takes any free item with its text. An item that has been tried leaves the
  // index, so that the next copy of the line doesn't search past it again.
  var index = index_by_text(items, floor, route)
  for at, line in lines {
    invariant every landmark, item in items {
      item.floor != floor
        or pairing.lines.has(landmark)
        or (index.get(item.text) is some(same) and same.has(landmark))
    }

    invariant if is_excerpt(was, lines) { pairing.has_all(route, was, lines) }

    if pairing.landmarks[at] is not none { continue }
    edit same = index.get(line.text) else continue
    while pairing.landmarks[at] is none and same.pop() is some(landmark) {
      if holds(items, landmark, floor, line.text) { pairing.offer(at, landmark) }
    }
  }

  pairing.landmarks
}
