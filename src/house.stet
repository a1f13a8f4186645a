// The house: a floor for each list, and an item at each landmark.
import json { Json }
import ./building { builds_afresh, keeps_every_item, reuses_landmarks, spells_out }
import ./excerpts { is_excerpt }
import ./full_route
import ./item { Item, Items, texts_at, wording }
import ./landmarks { Landmark, Seed, has_no_repeats }
import ./material { Line, Split, texts_of }
import ./schedule { Answer, Day, Schedule }

// `route` has the landmark of each line of the list, in order, and `labels` has its number or
// bullet. A floor is closed when its whole list has been removed.
pub data Floor {
  name: Text,
  route: List<Landmark> = [],
  labels: List<Text> = [],
  full_route: List<Landmark> = [],  // with the lines that are put away, or empty in an older house
  split: Split = :lines,
  is_closed: Bool = false,
} where labels.size == route.size

// An item whose line is removed leaves its floor's route but stays in `items`. So its landmark is
// never given to another, and it's all still there if the line comes back.
//
// A saved house is tested against these claims as it's read, so they have to be quick.
pub type House {
  pub readonly seed: Seed,
  pub readonly floors: List<Floor> = [],
  pub readonly items: Items = Map(),
}
  claim every floor in @floors {
    every landmark in floor.route { @items.has(landmark) }
  }
  // A route passes only its own floor's items, and each of them once.
  claim every at, floor in @floors {
    every landmark in floor.route { @items.get(landmark)?.floor == at }
  }
  claim every floor in @floors { has_no_repeats(floor.route) }
  // allow(slow-guard): There's a floor for each of her files, so there are few.
  claim every b in 0..@floors.size {
    every a in 0..b { @floors[a].name != @floors[b].name }
  }
  claim every _, item in @items { item.floor < @floors.size }
  claim every at, floor in @floors {
    floor.full_route.is_empty() or full_route.check(floor.full_route, @items, at)
  }
  claim every method { keeps_places(old self, self) }

// Every item is still at its landmark and in its list, and the landmarks look as they did.
pub spec fn keeps_places(before: House, after: House) -> Bool {
  after.seed == before.seed
    and every landmark, item in before.items { after.items.get(landmark)?.floor == item.floor }
}

pub House is Json { is_saved = true }

pub fn House.new(seed: Seed) -> House { House { seed } }

pub fn House.find_floor(self, name: Str) -> Size? {
  @floors.find_where(floor => floor.name == name)
}

// One of the lines is an item of this floor, even if it's put away.
pub spec fn House.has_had_any(self, floor: Size, lines: [Line]) -> Bool {
  any _, item in @items {
    item.floor == floor and any line in lines { line.text == item.text }
  }
}

// The name is that of another list, which she hasn't removed. Cutting a list in a new way may
// change every line, so that doesn't make it another.
pub fn House.is_name_taken(self, name: Str, lines: [Line], split: Split) -> Bool {
  claim result
    == (@find_floor(name) is some(at)
      and not @floors[at].is_closed
      and @floors[at].split == split
      and not @has_had_any(at, lines))

  at = @find_floor(name) else return false
  if @floors[at].is_closed or @floors[at].split != split { return false }
  texts = Set.of(texts_of(lines))
  not @items.any((_, item) => item.floor == at and texts.has(item.text))
}

// A list's full route is the one that it's first given. Leaving lines out doesn't change that, and
// putting them all back returns to it.
pub spec fn restores_copies(before: House, after: House, at: Size, lines: [Line]) -> Bool {
  now = after.floors.get(at) else return false
  was = before.floors.get(at) else return now.full_route == now.route
  if was.full_route.is_empty() { return true }
  whole = wording(before.items, was.full_route)
  if not is_excerpt(texts_of(lines), whole) { return true }
  now.full_route == was.full_route
    and keeps_every_item(before.items, after.items)
    and (texts_of(lines) != whole or now.route == was.full_route)
}

// Adding or removing lines doesn't disturb the others.
pub spec fn leaves_the_rest(before: House, after: House, at: Size, lines: [Line]) -> Bool {
  was = before.floors.get(at) else return true
  after.floors.get(at) is some(now)
    and building.stays_put(before.items, was.route, now.route, lines)
}

// Makes `lines` the list that has this name, and returns its floor.
pub fn House.load(edit self, name: Str, lines: [Line], split: Split = :lines) -> Size {
  claim result == ((old self).find_floor(name) else old @floors.size)
  claim result < @floors.size and @floors[result].name == name and not @floors[result].is_closed
  claim @floors[result].split == split
  claim spells_out(@items, result, @floors[result].route, lines)
  claim builds_afresh(old @items, @items)

  // Nothing that was there is moved, changed or lost.
  claim @seed == old @seed and keeps_every_item(old @items, @items)
  claim reuses_landmarks(old @items, result, @floors[result].route, lines)
  claim every at, floor in old @floors { at == result or @floors.get(at) == floor }
  claim restores_copies(old self, self, result, lines)
    and leaves_the_rest(old self, self, result, lines)

  at = @find_floor(name) else @floors.size
  if at == @floors.size { @floors.push(Floor { name }) }
  var full = @floors[at].full_route
  if full.is_empty() { full = full_route.guess(@items, at, @floors[at].route) }

  places = excerpts.find(texts_of(lines), texts_at(@items, full))
  route = building.furnish(edit @items, at, @floors[at].route, @floors[at].labels, full, lines)
  if places is some(kept) {
    spec spare = kept.map(place => full[place])
    proof building.builds_nothing(old @items, @items, at, route, spare, lines)
  } else {
    full = full_route.weave(full, route)
  }

  prove full_route.is_full(full, @items, at)
  prove every other, floor in old @floors {
    other == at
      or floor.full_route.is_empty()
      or full_route.is_full(floor.full_route, @items, other)
  }

  labels = lines.map(line => line.label)
  @floors[at] = Floor { name, route, labels, full_route: full, split }
  at
}

// Removes a list from the house and its walks, until it's loaded again.
pub fn House.close(edit self, floor: Size) {
  require floor < @floors.size

  claim @seed == old @seed and identical(@items, old @items)
  claim @floors[floor] == Floor { ..(old @floors)[floor], is_closed: true }
  claim every at, other in old @floors { at == floor or @floors.get(at) == other }

  @floors[floor].is_closed = true
}

pub fn House.open_floors(self) -> List<Size> {
  List.filled_by(@floors.size, at => Size(at)).filter(at => not @floors[at].is_closed)
}

pub spec fn changes_only(landmark: Landmark, before: House, after: House) -> Bool {
  after.seed == before.seed and after.floors == before.floors and every other: Landmark {
    other == landmark or after.items.get(other) == before.items.get(other)
  }
}

// Starts the reviews of a new item, now that she has seen it at its landmark.
pub fn House.place(edit self, landmark: Landmark, today: Day) {
  require @items.has(landmark) and @items[landmark].is_new()

  claim changes_only(landmark, old self, self)
  claim @items[landmark] == Item { ..(old @items)[landmark], schedule: Schedule.new(today) }

  @items[landmark].schedule = Schedule.new(today)
}

pub fn House.set_reminder(edit self, landmark: Landmark, reminder: Str) {
  require @items.has(landmark)

  claim changes_only(landmark, old self, self)
  claim @items[landmark] == Item { ..(old @items)[landmark], reminder }

  @items[landmark].reminder = reminder
}

// The item counts as new again, so that she sees its new wording before she's asked for it.
pub fn House.correct(edit self, landmark: Landmark, text: Str) {
  require @items.has(landmark)

  claim changes_only(landmark, old self, self)
  claim @items[landmark] == Item { ..(old @items)[landmark], text, schedule: none }

  edit item = @items[landmark]
  item.text = text
  item.schedule = none
}

pub fn House.record(edit self, landmark: Landmark, answer: Answer, today: Day) {
  require @items.has(landmark) and not @items[landmark].is_new()

  claim changes_only(landmark, old self, self)
  claim if (old @items)[landmark].schedule is some(before) {
    @items[landmark] == Item { ..(old @items)[landmark], schedule: before.after(answer, today) }
  }

  edit item = @items[landmark]
  item.schedule = item.schedule.map(before => before.after(answer, today))
}
