// The house: a floor for each list, and an item at each landmark.
import json { Json }
import ./building { builds_afresh, keeps_every_item, reuses_landmarks, spells_out }
import ./excerpts { is_excerpt }
import ./full_route
import ./item { Item, Items, are_words_of, texts_at, wording }
import ./landmarks { Landmark, Seed, has_no_repeats }
import ./material { Line, Split, number_in, texts_of }
import ./numbering { numbered }
import ./schedule { Answer, Day, Schedule }

// A version of a numbered list in which no line was put away.
pub data Whole { route: List<Landmark>, numbers: List<Text> }

// `route` has the landmark of each line of the list, in order, and `labels` has its number or
// bullet. A floor is closed when its whole list has been removed.
pub data Floor {
  name: Text,
  route: List<Landmark> = [],
  labels: List<Text> = [],
  full_route: List<Landmark> = [],  // with the lines that are put away, or empty in an older house
  earlier_whole: Whole? = none,     // the last whole version before this one
  split: Split = :lines,
  is_closed: Bool = false,
} where labels.size == route.size

// The list as it is, with just the digits of each label.
pub spec fn Floor.reads(self, items: Items) -> [Line] {
  range_list(0, @route.size)
    .map(at => Line { text: wording(items, @route)[at], label: number_in(@labels[at]) })
}

pub fn Floor.lines(self, items: Items) -> List<Line> {
  claim result == @reads(items)

  List.filled_by(@route.size, at => Line {
    text: items[@route[at]].text,
    label: number_in(@labels[at]),
  })
}

pub fn Floor.numbers(self) -> List<Text> { @labels.map(label => number_in(label)) }

fn has_numbers(numbers: [Text]) -> Bool { numbers.any(number => not number.is_empty()) }

fn Floor.is_whole(self) -> Bool { @route.size == @full_route.size }

// Returns none if the list had no numbers when it was last whole, or they weren't saved.
pub fn Floor.last_whole(self) -> Whole? {
  if not @is_whole() { return @earlier_whole }
  numbers = @numbers()
  if has_numbers(numbers) { Whole { route: @route, numbers } } else { none }
}

pub fn numbers_of(lines: [Line]) -> List<Text> { lines.map(line => number_in(line.label)) }

// The lines are this version again, and no item has been added since. A saved version is only
// trusted once it has passed this.
fn Whole.is_back(self, items: Items, floor: Size, lines: [Line]) -> Bool {
  @numbers == numbers_of(lines)
    and has_numbers(@numbers)
    and full_route.check(@route, items, floor)
    and texts_at(items, @route) == texts_of(lines)
}

// The route that these lines had, if they're the list as it was when it was last whole.
fn Floor.route_back(self, items: Items, floor: Size, lines: [Line]) -> List<Landmark>? {
  proved require full_route.is_route(@route, items, floor)
    and full_route.is_full(@full_route, items, floor)

  claim if result is some(route) {
    full_route.is_full(route, items, floor)
      and spells_out(items, floor, route, lines)
      and route.size == @full_route.size
      and has_numbers(numbers_of(lines))
      and @route.size <= route.size
      and (@earlier_whole?.numbers == numbers_of(lines)
        or (route == @route and numbered(lines) == @reads(items)))
  }

  claim if @last_whole() is some(last)
      and last.route == @full_route
      and last.numbers == numbers_of(lines)
      and wording(items, @full_route) == texts_of(lines)
      and has_numbers(last.numbers) {
    result == @full_route
  }

  proof pigeonhole(@route, landmark => landmark, @full_route)
  proof full_route.same_size(@full_route, @earlier_whole?.route else [], items, floor)
  if @last_whole() is some(last) and last.is_back(items, floor, lines) { return last.route }

  // Going straight back to the whole version before may look like renumbering, but isn't.
  earlier = try @earlier_whole
  is_undone =
    earlier.is_back(items, floor, lines) and numbering.renumbers(@lines(items), numbered(lines))
  if is_undone { earlier.route } else { none }
}

// An item whose line is removed leaves its floor's route but stays in `items`. So its landmark is
// never given to another, and it's all still there if the line comes back.
//
// A saved house is tested against these claims as it's read, so they have to be quick.
pub type House {
  pub readonly seed: Seed,
  pub readonly floors: List<Floor> = [],
  pub readonly items: Items = Map(),
}
  claim every floor in @floors {
    every landmark in floor.route { @items.has(landmark) }
  }
  // A route passes only its own floor's items, and each of them once.
  claim every at, floor in @floors {
    every landmark in floor.route { @items.get(landmark)?.floor == at }
  }
  claim every floor in @floors { has_no_repeats(floor.route) }
  // allow(slow-guard): There's a floor for each of her files, so there are few.
  claim every b in 0..@floors.size {
    every a in 0..b { @floors[a].name != @floors[b].name }
  }
  claim every _, item in @items { item.floor < @floors.size }
  claim every at, floor in @floors {
    floor.full_route.is_empty() or full_route.check(floor.full_route, @items, at)
  }
  claim every _, item in @items { are_words_of(item.text, item.weak_words) }
  claim every method { keeps_places(old self, self) }

// Every item is still at its landmark and in its list, and the landmarks look as they did.
pub spec fn keeps_places(before: House, after: House) -> Bool {
  after.seed == before.seed
    and every landmark, item in before.items { after.items.get(landmark)?.floor == item.floor }
}

pub House is Json { is_saved = true }

pub fn House.new(seed: Seed) -> House { House { seed } }

pub fn House.find_floor(self, name: Str) -> Size? {
  @floors.find_where(floor => floor.name == name)
}

// One of the lines is an item of this floor, even if it's put away.
pub spec fn House.has_had_any(self, floor: Size, lines: [Line]) -> Bool {
  any _, item in @items {
    item.floor == floor and any line in lines { line.text == item.text }
  }
}

// The name is that of another list, which she hasn't removed. Cutting a list in a new way may
// change every line, so that doesn't make it another.
pub fn House.is_name_taken(self, name: Str, lines: [Line], split: Split) -> Bool {
  claim result
    == (@find_floor(name) is some(at)
      and not @floors[at].is_closed
      and @floors[at].split == split
      and not @has_had_any(at, lines))

  at = @find_floor(name) else return false
  if @floors[at].is_closed or @floors[at].split != split { return false }
  texts = Set.of(texts_of(lines))
  not @items.any((_, item) => item.floor == at and texts.has(item.text))
}

// A list's full route is the one that it's first given. Leaving lines out doesn't change that, and
// putting them all back returns to it, if they have no numbers or those that they had there.
pub spec fn restores_copies(before: House, after: House, at: Size, lines: [Line]) -> Bool {
  now = after.floors.get(at) else return false
  if now.numbers() != numbers_of(lines) { return false }
  was = before.floors.get(at) else return now.full_route == now.route
  if was.full_route.is_empty() { return true }
  whole = wording(before.items, was.full_route)
  if not is_excerpt(texts_of(lines), whole) { return true }
  keeps_every_item(before.items, after.items)
    and if lines.size < whole.size {
      now.full_route == was.full_route and now.last_whole() == was.last_whole()
    } else if was.had_numbers(numbers_of(lines)) {
      now.full_route == was.full_route and now.route == was.full_route
    } else {
      true
    }
}

// There are no numbers, or they're those that the full route had when the list was last whole.
pub spec fn Floor.had_numbers(self, numbers: [Text]) -> Bool {
  not has_numbers(numbers)
    or @last_whole() is some(last) and last.route == @full_route and last.numbers == numbers
}

// Adding or removing lines doesn't disturb the others. Adding can move a numbered line only by
// bringing back the numbers that the list had when it was last whole.
pub spec fn leaves_the_rest(before: House, after: House, at: Size, lines: [Line]) -> Bool {
  was = before.floors.get(at) else return true
  now = after.floors.get(at) else return false
  old_lines = was.reads(before.items)
  building.stays_put(old_lines, was.route, numbered(lines), now.route)
    and (building.keeps_numbers(old_lines, was.route, numbered(lines), now.route)
      or was.earlier_whole?.numbers == numbers_of(lines))
}

// Makes `lines` the list that has this name, and returns its floor.
pub fn House.load(edit self, name: Str, lines: [Line], split: Split = :lines) -> Size {
  claim result == ((old self).find_floor(name) else old @floors.size)
  claim result < @floors.size and @floors[result].name == name and not @floors[result].is_closed
  claim @floors[result].split == split
  claim spells_out(@items, result, @floors[result].route, lines)
  claim builds_afresh(old @items, @items)

  // Nothing that was there is moved, changed or lost.
  claim @seed == old @seed and keeps_every_item(old @items, @items)
  claim reuses_landmarks(old @items, result, @floors[result].route, lines)
  claim every at, floor in old @floors { at == result or @floors.get(at) == floor }
  claim restores_copies(old self, self, result, lines)
  claim leaves_the_rest(old self, self, result, lines)

  at = @find_floor(name) else @floors.size
  if at == @floors.size { @floors.push(Floor { name }) }
  var was = copy @floors[at]
  if was.full_route.is_empty() { was.full_route = full_route.guess(@items, at, was.route) }

  var full = was.full_route
  places = excerpts.find(texts_of(lines), texts_at(@items, full))
  route = was.route_back(@items, at, lines)
    else building.furnish(edit @items, at, was.route, was.lines(@items), full, numbered(lines))
  prove building.stays_put(was.reads(old @items), was.route, numbered(lines), route)
  prove building.keeps_numbers(was.reads(old @items), was.route, numbered(lines), route)
    or was.earlier_whole?.numbers == numbers_of(lines)
  prove if places is not none and lines.size >= full.size and was.had_numbers(numbers_of(lines)) {
    route == full
  } by {
    if places is some(kept) {
      excerpts.leaves_nothing_out(kept, texts_of(lines), wording(old @items, full))
    }
  }

  if places is some(kept) and route.size < full.size {
    spec spare = kept.map(place => full[place])
    proof building.builds_nothing(old @items, @items, at, route, spare, lines)
  } else if route != full {
    full = full_route.weave(full, route)
  }

  prove full_route.is_full(full, @items, at)
  prove every other, floor in old @floors {
    other == at
      or floor.full_route.is_empty()
      or full_route.is_full(floor.full_route, @items, other)
  }

  labels = lines.map(line => line.label)

  // Loading the same list again mustn't push out the version before it.
  is_unchanged = route == was.route and numbers_of(lines) == was.numbers()
  earlier_whole = if is_unchanged { was.earlier_whole } else { was.last_whole() }
  @floors[at] = Floor { name, route, labels, full_route: full, earlier_whole, split }
  at
}

// Removes a list from the house and its walks, until it's loaded again.
pub fn House.close(edit self, floor: Size) {
  require floor < @floors.size

  claim @seed == old @seed and identical(@items, old @items)
  claim @floors[floor] == Floor { ..(old @floors)[floor], is_closed: true }
  claim every at, other in old @floors { at == floor or @floors.get(at) == other }

  @floors[floor].is_closed = true
}

pub fn House.open_floors(self) -> List<Size> {
  List.filled_by(@floors.size, at => Size(at)).filter(at => not @floors[at].is_closed)
}

pub spec fn changes_only(landmark: Landmark, before: House, after: House) -> Bool {
  after.seed == before.seed and after.floors == before.floors and every other: Landmark {
    other == landmark or after.items.get(other) == before.items.get(other)
  }
}

// Starts the reviews of a new item, now that she has seen it at its landmark.
pub fn House.place(edit self, landmark: Landmark, today: Day) {
  require @items.has(landmark) and @items[landmark].is_new()

  claim changes_only(landmark, old self, self)
  claim @items[landmark] == Item { ..(old @items)[landmark], schedule: Schedule.new(today) }

  @items[landmark].schedule = Schedule.new(today)
}

pub fn House.set_reminder(edit self, landmark: Landmark, reminder: Str) {
  require @items.has(landmark)

  claim changes_only(landmark, old self, self)
  claim @items[landmark] == Item { ..(old @items)[landmark], reminder }

  @items[landmark].reminder = reminder
}

// The item counts as new again, so that she sees its new wording before she's asked for it.
pub fn House.correct(edit self, landmark: Landmark, text: Str) {
  require @items.has(landmark)

  claim changes_only(landmark, old self, self)
  claim @items[landmark] == Item { ..(old @items)[landmark], text, schedule: none, weak_words: [] }

  edit item = @items[landmark]
  item.text = text
  item.schedule = none
  item.weak_words = []
}

pub fn House.set_weak_words(edit self, landmark: Landmark, slips: [Size]) {
  require @items.has(landmark) and are_words_of(@items[landmark].text, slips)

  claim changes_only(landmark, old self, self)
  claim @items[landmark] == Item { ..(old @items)[landmark], weak_words: slips }

  @items[landmark].weak_words = copy slips
}

pub fn House.record(edit self, landmark: Landmark, answer: Answer, today: Day) {
  require @items.has(landmark) and not @items[landmark].is_new()

  claim changes_only(landmark, old self, self)
  claim if (old @items)[landmark].schedule is some(before) {
    @items[landmark] == Item { ..(old @items)[landmark], schedule: before.after(answer, today) }
  }

  edit item = @items[landmark]
  item.schedule = item.schedule.map(before => before.after(answer, today))
}
