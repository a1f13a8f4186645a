// Guesses which item each line of an edited list is. That's only in doubt for the copies of a
// repeated line, and matching.stet checks every guess before it's used.
import diff
import ./item { Items, texts_at }
import ./landmarks { Landmark }
import ./material { Line, texts_of }
import ./neighbors { Links }
import ./numbering { has_number }

pub data Guess { line: Size, landmark: Landmark }

// A stretch with more ways to pair a line with an item isn't searched, which keeps loading quick.
const most_pairs = 1_000_000

// The nearest lines on either side that aren't repeated, by their landmarks.
data Context { before: Landmark?, after: Landmark? }

// An item, with its context in the full route and, unless it's put away, on the route.
data Slot { landmark: Landmark, text: Str, home: Context, now: Context? }
data Wanted { line: Size, text: Str, context: Context }

fn tally(texts: [Text]) -> Map<Text, Int> {
  var counts = Map<Text, Int>()
  for text in texts { counts.increment(text) }
  counts
}

fn contexts(texts: [Text], singles: Map<Text, Landmark>) -> List<Context> {
  var around = List.filled(texts.size, Context { before: none, after: none })
  for at in 1..texts.size {
    around[at].before = singles.get(texts[at - 1]) else around[at - 1].before
  }

  for at in reverse 1..texts.size {
    around[at - 1].after = singles.get(texts[at]) else around[at].after
  }

  around
}

// Pairing one more line outweighs all else. Next, a refrain belongs to the verse that it follows.
fn worth(slot: Slot, wanted: Wanted) -> Int {
  Context { before, after } = wanted.context
  follows = before is not none and (slot.home.before == before or slot.now?.before == before)
  precedes = after is not none and slot.home.after == after
  8 * most_pairs + 4 * Int(follows) + 2 * Int(slot.now is not none) + Int(precedes)
}

// The pairs, in order, that are worth the most.
fn best_pairs(slots: [Slot], lines: [Wanted]) -> List<Guess> {
  if slots.size * lines.size > most_pairs { return [] }

  // best[s][l] is the most that can be had from slots[s..] and lines[l..].
  var best = List.filled(slots.size + 1, List.filled(lines.size + 1, 0))
  for s, slot in reverse slots {
    for l, line in reverse lines {
      paired = if slot.text == line.text { worth(slot, line) + best[s + 1][l + 1] } else { 0 }
      best[s][l] = max(paired, max(best[s + 1][l], best[s][l + 1]))
    }
  }

  var pairs = List<Guess>(), s = 0, l = 0
  while s < slots.size and l < lines.size {
    if slots[s].text == lines[l].text
        and best[s][l] == worth(slots[s], lines[l]) + best[s + 1][l + 1] {
      pairs.push(Guess { line: lines[l].line, landmark: slots[s].landmark })
      s += 1
      l += 1
    } else if best[s][l] == best[s][l + 1] {
      l += 1
    } else {
      s += 1
    }
  }

  pairs
}

// Cuts a list before each line that occurs once, and returns each stretch's ends by that line.
fn stretches(texts: [Str], is_single: fn(Str) -> Bool) -> Map<Text?, (Size, Size)> {
  var found = Map<Text?, (Size, Size)>(), leader: Text? = none
  for at, text in texts {
    if is_single(text) { leader = "{text}" }
    found.get_or_insert(leader, (at, at)).1 = at + 1
  }

  found
}

// Lays the lines along the full route a stretch at a time, wherever each stretch now is.
fn align(slots: [Slot], lines: [Wanted], is_single: fn(Str) -> Bool) -> List<Guess> {
  homes = stretches(slots.map(slot => slot.text), is_single)
  var pairs = List<Guess>()
  for leader, (start, end) in stretches(lines.map(line => line.text), is_single) {
    if homes.get(leader) is some((from, to)) {
      pairs += best_pairs(slots[from..to], lines[start..end])
    }
  }

  pairs
}

// A verse that comes back somewhere else brings its own refrain.
fn by_verse(slots: [Slot], lines: [Wanted]) -> List<Guess> {
  var waiting = Map<(Landmark?, Text), List<Landmark>>()
  for slot in reverse slots {
    waiting.get_or_insert((slot.home.before, slot.text), []).push(slot.landmark)
  }

  var pairs = List<Guess>()
  for wanted in lines {
    edit same = waiting.get((wanted.context.before, wanted.text)) else continue
    if same.pop() is some(landmark) { pairs.push(Guess { line: wanted.line, landmark }) }
  }

  pairs
}

// Gives each line that keeps its number an item that had that number. Where several copies share
// one, the guesses say which is which, and any that are left pair off in order.
pub fn by_number(guesses: [Guess], route: [Landmark], was: [Line], now: [Line]) -> List<Guess> {
  var free = Map<Landmark, Line>()
  for at, line in was {
    if has_number(line) { free[route[at]] = line }
  }

  var kept = Map<Size, Landmark>()
  for guess in guesses {
    if free.get(guess.landmark) == now[guess.line] and not kept.has(guess.line) {
      kept[guess.line] = guess.landmark
      _ = free.swap_remove(guess.landmark)
    }
  }

  var waiting = Map<Line, List<Landmark>>()
  for landmark in reverse route {
    if free.get(landmark) is some(line) { waiting.get_or_insert(line, []).push(landmark) }
  }

  for at, line in now {
    edit same = waiting.get(line) else continue
    if not kept.has(at) and same.pop() is some(landmark) { kept[at] = landmark }
  }

  kept.map((line, landmark) => Guess { line, landmark })
}

// Returns the likeliest guesses first. `route` is the list as it was.
pub fn guess(
  items: Items,
  route: [Landmark],
  full: [Landmark],
  now: [Line],
  links: Links,
) -> List<Guess> {
  (was, whole, texts) = (texts_at(items, route), texts_at(items, full), texts_of(now))
  if texts == whole {
    return List.filled_by(full.size, line => Guess { line, landmark: full[line] })
  }

  linked = links.to_old.map((line, before) => Guess { line, landmark: route[before] })
  stayed = linked + diff.items(was, texts).filter_map(change => {
    if change is :same(before, line) { Guess { line, landmark: route[before] } } else { none }
  })

  (had, known, wanted) = (tally(was), tally(whole), tally(texts))
  brings_back =
    known.any((text, count) => min(count, wanted.get(text) else 0) > (had.get(text) else 0))
  if not brings_back { return stayed }

  var singles = Map<Text, Landmark>()
  for at, text in whole {
    if known[text] == 1 { singles[text] = full[at] }
  }

  var on_route = Map<Landmark, Context>()
  for at, context in contexts(was, singles) { on_route[route[at]] = context }

  (homes, around) = (contexts(whole, singles), contexts(texts, singles))
  slots = List.filled_by(full.size, at => Slot {
    landmark: full[at],
    text: whole[at],
    home: homes[at],
    now: on_route.get(full[at]),
  })

  lines =
    List.filled_by(texts.size, line => Wanted { line, text: texts[line], context: around[line] })
  aligned = align(slots, lines, text => singles.has(text) and wanted.get(text) == 1)

  // A line that still has its number keeps the item that it has. So does one that still follows its
  // verse, unless every copy can go back to its place.
  copies_at_home = aligned.count(pair => not singles.has(texts[pair.line]))
  is_whole_again = aligned.size == lines.size and copies_at_home == slots.size - singles.size
  settled = linked.filter(pair => {
    verse = around[pair.line].before
    follows_verse = verse is not none and on_route[pair.landmark].before == verse
    has_number(now[pair.line]) or (follows_verse and not is_whole_again)
  })

  settled + aligned + stayed + by_verse(slots, lines)
}
