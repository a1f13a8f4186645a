// What the numbers in front of a list's lines say about which line is which.
import ./excerpts { is_excerpt, picks }
import ./material { Line, number_in, texts_of }

// Each line with just the digits of its label, since a bullet or a bracket tells nothing apart. The
// rest of this module takes lines in that form.
pub fn numbered(lines: [Line]) -> List<Line> {
  lines.map(line => Line { text: line.text, label: number_in(line.label) })
}

pub fn has_number(line: Line) -> Bool { not line.label.is_empty() }

spec fn has_more(lines: [Line], others: [Line], line: Line) -> Bool {
  lines.count(other => other == line) > others.count(other => other == line)
}

// Once a text has lost one number and gained another, she may have renumbered the whole list.
pub spec fn is_renumbered(was: [Line], now: [Line]) -> Bool {
  any lost in was {
    has_more(was, now, lost)
      and any gained in now { gained.text == lost.text and has_more(now, was, gained) }
  }
}

fn tally(lines: [Line]) -> Map<Line, Int> {
  claim every line: Line {
    (result.get(line) else 0) == lines.count(other => other == line)
  }

  var counts = Map<Line, Int>()
  for line in lines { counts.increment(line) }
  counts
}

pub fn renumbers(was: [Line], now: [Line]) -> Bool {
  claim result == is_renumbered(was, now)

  (had, has) = (tally(was), tally(now))
  gained = Set.of(texts_of(now.filter(line => has[line] > (had.get(line) else 0))))
  was.any(line => had[line] > (has.get(line) else 0) and gained.has(line.text))
}

proof fn adding_lowers_no_count(places: [Size], was: [Line], now: [Line], line: Line) {
  require picks(places, was, now)

  claim not has_more(was, now, line)

  if places.last() is some(last) {
    rest = places.size - 1
    adding_lowers_no_count(places[..rest], was[..rest], now[..last], line)
  }
}

// `long` is `short` with lines added, and perhaps renumbered. It isn't if numbered lines have
// moved.
pub spec fn only_adds(short: [Line], long: [Line]) -> Bool {
  is_excerpt(texts_of(short), texts_of(long))
    and (is_excerpt(short, long) or is_renumbered(short, long))
}

pub proof fn adding_renumbers_nothing(was: [Line], now: [Line]) {
  claim if is_excerpt(was, now) { only_adds(was, now) and not is_renumbered(was, now) }

  prove every places: List<Size> {
    if picks(places, was, now) {
      every line in was { not has_more(was, now, line) }
    }
  } by {
    if picks(places, was, now) {
      prove every line in was { not has_more(was, now, line) } by {
        adding_lowers_no_count(places, was, now, line)
      }
    }
  }
}

// Both versions of a list as they're compared. A number is part of its line, unless the edit
// renumbers any.
pub fn comparable(was: [Line], now: [Line]) -> (List<Line>, List<Line>) {
  claim texts_of(result.0) == texts_of(was) and texts_of(result.1) == texts_of(now)
  claim if only_adds(was, now) { is_excerpt(result.0, result.1) }
  claim if only_adds(now, was) { is_excerpt(result.1, result.0) }
  claim if is_excerpt(was, now) { result.0 == was and result.1 == now }
  claim every at, line in result.1 { not has_number(line) or line == now[at] }

  proof adding_renumbers_nothing(was, now)
  if not renumbers(was, now) { return (copy was, copy now) }
  (was.map(line => Line { text: line.text }), now.map(line => Line { text: line.text }))
}
