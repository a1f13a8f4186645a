// The state of a visit, and what she can do during one. There are no ports here, so the caller
// says what day it is.
import ./building { reuses_landmarks, spells_out }
import ./corrections { at_most_corrects }
import ./excerpts { is_excerpt }
import ./house { House, keeps_places, leaves_the_rest, restores_copies }
import ./item { wording }
import ./landmarks { room_of }
import ./material { Line, Split, texts_of }
import ./rooms
import ./schedule { Answer, Day }
import ./tour { Tour }
import ./walk

pub type App {
  pub readonly house: House,
  pub readonly tour: Tour? = none,  // none while she's outside, looking at the house
  pub readonly notice: Text = "",   // what has just happened
  pub draft: Text? = none,          // the reminder that she's writing
  pub readonly chosen: Size = 0,    // a position among the open floors
  pub is_confirming_removal: Bool = false,
  pub door_swing: Size = 0,  // how far the door that she has just opened has moved
  pub is_saved: Bool = true,
}
  claim every method { keeps_places(old @house, @house) }

pub fn App.new(take house: House) -> App { App { house } }

// Floor `at` is open and has just these lines, and nothing has moved to make way for them.
spec fn is_loaded(before: House, after: House, at: Size, lines: [Line]) -> Bool {
  after.floors.get(at) is some(floor)
    and not floor.is_closed
    and spells_out(after.items, at, floor.route, lines)
    and at_most_corrects(before, after, floor.name, lines)
    and reuses_landmarks(before.items, at, floor.route, lines)
    and leaves_the_rest(before, after, at, lines)
    and restores_copies(before, after, at, lines)
    and every other, was in before.floors { other == at or after.floors.get(other) == was }
}

// Unless she asks otherwise, a list is cut up as it was the last time.
pub fn App.load(edit self, name: Str, contents: Str, asked: Split? = none) {
  claim @house.find_floor(name) == ((old @house).find_floor(name) else (old @house).floors.size)
  claim if asked is some(split) {
    @house.find_floor(name) is some(at) and @house.floors[at].split == split
  }

  claim @house.find_floor(name) is some(at)
    and is_loaded(old @house, @house, at, material.cut(contents, @house.floors[at].split))

  existing = @house.find_floor(name).map(at => copy @house.floors[at])
  split = asked else existing?.split else :lines
  lines = material.cut(contents, split)
  before = Set.of(existing?.route else [])
  corrected = corrections.apply(edit @house, name, lines)
  floor = @house.load(name, lines, split)
  kept = @house.floors[floor].route.count(landmark => before.has(landmark))
  @notice.add("{name}: {lines.size - kept} added")
  if before.size > 0 {
    @notice.add(", {kept - corrected} kept, {before.size - kept} put away")
  }

  if corrected > 0 { @notice.add(", {corrected} corrected") }
  @notice.add(". ")
  @chosen = @house.open_floors().find(floor) else panic("a floor is open once it's loaded")
}

// However a new list is cut down, and however often, every line has its first landmark when the
// whole list is loaded again. That includes each copy of a repeated line.
pub fn whole_list_comes_back(
  edit app: App,
  name: Str,
  whole: Str,
  cuts: [Text],
  split: Split,
) -> Bool {
  proved require app.house.find_floor(name) is none
  proved require every cut in cuts {
    is_excerpt(texts_of(material.cut(cut, split)), texts_of(material.cut(whole, split)))
  }

  proved require not material.cut(whole, split).is_empty()

  claim result

  lines = material.cut(whole, split)
  at = app.house.floors.size
  app.load(name, whole, split)
  first = copy app.house.floors[at].route
  for cut in cuts {
    invariant app.house.find_floor(name) == at
    invariant app.house.floors[at].full_route == first
    invariant spells_out(app.house.items, at, first, lines)

    prove wording(app.house.items, first) == texts_of(lines)
    prove is_excerpt(texts_of(material.cut(cut, split)), wording(app.house.items, first))
    spec before = app.house
    app.load(name, cut, split)
    prove restores_copies(before, app.house, at, material.cut(cut, split))
  }

  prove wording(app.house.items, first) == texts_of(lines)
  proof excerpts.is_its_own_excerpt(texts_of(lines))
  app.load(name, whole, split)
  app.house.floors[at].route == first
}

// Returns none if the house is empty.
pub fn App.chosen_floor(self) -> Size? { @house.open_floors().get(@chosen) }

pub fn App.choose_above(edit self) {
  if @chosen + 1 < @house.open_floors().size { @chosen += 1 }
}

pub fn App.choose_below(edit self) {
  if @chosen > 0 { @chosen -= 1 }
}

pub fn App.remove_list(edit self, floor: Size) {
  @house.close(floor)
  @notice = "{@house.floors[floor].name} is put away. Load its file to bring it back."
  @is_confirming_removal = false
  @is_saved = false
  @choose_below()
}

pub fn App.start_practice(edit self, floor: Size) {
  @tour = Tour.start(walk.whole_floor(@house, floor), @house)
  @notice.clear()
}

pub fn App.start_todays_walk(edit self, today: Day) {
  @tour = Tour.start(walk.todays_walk(@house, today), @house)
  @notice.clear()
}

pub fn App.leave_walk(edit self) {
  if @tour.take() is some(tour) { @notice = tour.summary() }
}

fn App.take_step(edit self, step: fn(edit Tour, edit House)) {
  edit tour = @tour else panic("she isn't on a walk")
  @notice.clear()
  @door_swing = 0
  step(edit tour, edit @house)
  if tour.phase is :over { @leave_walk() }
}

pub fn App.go_on(edit self) { @take_step((edit tour, edit house) => tour.go_on(house)) }
pub fn App.go_back(edit self) { @take_step((edit tour, edit house) => tour.go_back(house)) }
pub fn App.take_hint(edit self) { @take_step((edit tour, edit house) => tour.take_hint(house)) }
pub fn App.reveal(edit self) { @take_step((edit tour, edit _) => tour.reveal()) }

pub fn App.place(edit self, today: Day) {
  @take_step((edit tour, edit house) => tour.place(edit house, today))
  @is_saved = false
}

pub fn App.start_reminder(edit self) { @draft = @tour.map(tour => copy tour.item(@house).reminder) }

// Writing a new item's reminder also places it.
pub fn App.finish_reminder(edit self, today: Day) {
  (some(tour), some(draft)) = (@tour, @draft.take()) else panic("she isn't writing a reminder")
  @house.set_reminder(tour.landmark(@house), draft.trim())
  @is_saved = false
  if tour.phase is :studying { @place(today) }
}

fn App.room(self) -> landmarks.Room? { @tour.map(tour => room_of(tour.landmark(@house))) }

pub fn App.answer(edit self, answer: Answer, today: Day) {
  before = @tour else panic("she isn't on a walk")
  (floor, room) = (before.stop().floor, room_of(before.landmark(@house)))
  @take_step((edit tour, edit house) => tour.answer(edit house, answer, today))
  @is_saved = false

  has_moved_on = @room() is some(next) and next != room
  if has_moved_on and not rooms.survey(@house, floor, today)[room].is_open {
    @notice = "The last door stayed shut, so you came round by the back stairs."
  }
}
