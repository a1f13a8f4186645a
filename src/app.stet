// The state of a visit, and what she can do during one. There are no ports here, so the caller
// says what day it is.
part promises

import ./building { builds_afresh, reuses_landmarks, spells_out }
import ./corrections { at_most_corrects }
import ./excerpts { is_excerpt }
import ./full_route
import ./house {
  Floor, House, changes_only, keeps_places, leaves_the_rest, numbers_of, restores_copies,
}
import ./item { Item, wording }
import ./landmarks { room_of }
import ./material { Line, Split, texts_of }
import ./numbering
import ./recital { Recital }
import ./report { Report }
import ./rooms
import ./schedule { Answer, Day, Schedule }
import ./tour { Phase, Tour }
import ./walk { Stop }
import ./words

pub type App {
  pub readonly house: House,
  pub readonly tour: Tour? = none,      // none while she's outside, looking at the house
  pub readonly report: Report? = none,  // shown between a run-through and going outside
  pub readonly notice: Text = "",       // what has just happened
  pub draft: Text? = none,              // the reminder that she's writing
  pub readonly chosen: Size = 0,        // a position among the open floors
  pub is_confirming_removal: Bool = false,
  pub door_swing: Size = 0,  // how far the door that she has just opened has moved
  pub readonly is_saved: Bool = true,
}
  claim every method { keeps_places(old @house, @house) }
  // Only these methods change an item, and each of them claims how. `take_step` is their helper.
  claim every method except [load, place, answer, record_verdict, finish_reminder, take_step] {
    identical(@house.items, old @house.items)
  }
  // No change to the house escapes being saved.
  claim every method except [mark_saved, take_step] {
    not @is_saved or (old @is_saved and identical(@house, old @house))
  }
  claim @tour?.phase != :over
  // An item is on show only while it's new, or from when she reveals it until she moves on.
  claim if @tour is some(tour) and tour.phase is :studying {
    tour.item_in(@house) is some(item) and item.schedule is none
  }
  claim every method except [reveal, take_step] {
    @tour?.phase != :checking
      or @tour?.stop() == (old @tour)?.stop() and (old @tour)?.phase == :checking
  }
  // A walk starts with no stop answered, and only an answer or a verdict adds one.
  claim every method except [answer, record_verdict, take_step] {
    if @tour is some(tour) {
      tour.answered.is_empty() or tour.answered == (old @tour)?.answered
    }
  }
  // A recital is of the item at her stop, and gets further only by a key or by asking for a word.
  claim if @tour is some(tour) and tour.phase is :reciting(recital) {
    tour.item_in(@house) is some(item) and recital.words == words.cut(item.text)
  }
  claim every method except [press, give_word, take_step] {
    if @tour is some(tour) and tour.phase is :reciting(recital) {
      recital.is_fresh()
        or (tour.stop() == (old @tour)?.stop() and tour.phase == (old @tour)?.phase)
    }
  }

pub fn App.new(take house: House) -> App { App { house } }

pub fn App.mark_saved(edit self) { @is_saved = true }

// Floor `at` is open and has just these lines, and nothing has moved to make way for them.
spec fn is_loaded(before: House, after: House, at: Size, lines: [Line]) -> Bool {
  after.floors.get(at) is some(floor)
    and not floor.is_closed
    and spells_out(after.items, at, floor.route, lines)
    and at_most_corrects(before, after, floor.name, lines)
    and reuses_landmarks(before.items, at, floor.route, lines)
    and leaves_the_rest(before, after, at, lines)
    and restores_copies(before, after, at, lines)
    and every other, was in before.floors { other == at or after.floors.get(other) == was }
}

// She hasn't removed the list on floor `at`, and isn't asking to cut it another way.
spec fn means_to_keep(house: House, at: Size, asked: Split?) -> Bool {
  house.floors.get(at) is some(floor)
    and not floor.is_closed
    and (asked is none or asked == floor.split)
}

// A file has the name of a list in the house, but nothing in common with it.
pub data NameTaken { name: Text }

// Unless she asks otherwise, a list is cut up as it was the last time.
pub fn App.load(edit self, name: Str, contents: Str, asked: Split? = none) {
  claim if fails { identical(self, old self) }

  // One shared line is enough to make it the same list.
  claim if fails {
    (old @house).find_floor(name) is some(at)
      and means_to_keep(old @house, at, asked)
      and not (old @house).has_had_any(at, material.cut(contents, (old @house).floors[at].split))
  }

  claim if succeeds {
    @house.find_floor(name) == ((old @house).find_floor(name) else (old @house).floors.size)
  }

  claim if succeeds and asked is some(split) {
    @house.find_floor(name) is some(at) and @house.floors[at].split == split
  }

  // Cutting it another way would put all of its items away.
  claim if asked is none and (old @house).find_floor(name) is some(at) {
    @house.floors.get(at)?.split == (old @house).floors[at].split
  }

  // One list never pushes out another: her walk still passes an item that the list has had.
  claim if succeeds
      and (old @house).find_floor(name) is some(at)
      and means_to_keep(old @house, at, asked) {
    any landmark in @house.floors[at].route { (old @house).items.has(landmark) }
  }

  claim builds_afresh(old @house.items, @house.items)
  claim if succeeds {
    @house.find_floor(name) is some(at)
      and is_loaded(old @house, @house, at, material.cut(contents, @house.floors[at].split))
  }

  existing = @house.find_floor(name).map(at => copy @house.floors[at])
  split = asked else existing?.split else :lines
  lines = material.cut(contents, split)
  before = Set.of(existing?.route else [])
  corrected = corrections.apply(edit @house, name, lines)
  if corrected == 0 and @house.is_name_taken(name, lines, split) { fail NameTaken { name } }

  // Their stops would be lines of the old list.
  @tour = none
  @report = none

  spec mended = @house
  floor = @house.load(name, lines, split)
  prove leaves_the_rest(old @house, @house, floor, lines) by {
    if (old @house).floors.get(floor) is some(was) {
      numbering.adding_renumbers_nothing(was.reads((old @house).items), numbering.numbered(lines))
      prove texts_of(was.reads((old @house).items)) == wording((old @house).items, was.route)
    }
  }

  prove reuses_landmarks((old @house).items, floor, @house.floors[floor].route, lines)
  prove if means_to_keep(old @house, floor, asked) {
    any landmark in @house.floors[floor].route { (old @house).items.has(landmark) }
  } by {
    prove any landmark in @house.floors[floor].route { mended.items.has(landmark) }
  }

  @is_saved = false
  kept = @house.floors[floor].route.count(landmark => before.has(landmark))
  @notice.add("{name}: {lines.size - kept} added")
  if before.size > 0 {
    @notice.add(", {kept - corrected} kept, {before.size - kept} put away")
  }

  if corrected > 0 { @notice.add(", {corrected} corrected") }
  @notice.add(". ")
  @chosen = @house.open_floors().find(floor) else panic("a floor is open once it's loaded")
}

// Returns none if the house is empty.
pub fn App.chosen_floor(self) -> Size? { @house.open_floors().get(@chosen) }

// Choosing clears the notice, since one about many lists can hide the house.
pub fn App.choose_above(edit self) {
  @notice.clear()
  if @chosen + 1 < @house.open_floors().size { @chosen += 1 }
}

pub fn App.choose_below(edit self) {
  @notice.clear()
  if @chosen > 0 { @chosen -= 1 }
}

pub fn App.remove_list(edit self, floor: Size) {
  claim every at, was in (old @house).floors {
    @house.floors.get(at) == Floor { ..was, is_closed: was.is_closed or at == floor }
  }

  @house.close(floor)
  @choose_below()
  @notice = "{@house.floors[floor].name} is put away. Load its file to bring it back."
  @is_confirming_removal = false
  @is_saved = false
}

// She's at the first of these stops, if there are any.
spec fn App.has_set_out(self, stops: [Stop], is_run_through: Bool) -> Bool {
  tour = @tour else return stops.is_empty()
  tour.stops == stops
    and tour.is_run_through == is_run_through
    and tour.has_arrived(0, @house)
    and tour.answered.is_empty()
}

// She's at the stop after the one in `before`, or outside if that was the last.
spec fn App.has_left(self, before: Tour) -> Bool {
  tour = @tour else return before.at + 1 == before.stops.size
  tour.stops == before.stops
    and tour.is_run_through == before.is_run_through
    and tour.has_arrived(before.at + 1, @house)
}

spec fn App.is_still_at(self, before: Tour, phase: Phase) -> Bool {
  @tour is some(tour)
    and tour.stops == before.stops
    and tour.at == before.at
    and tour.phase == phase
}

pub fn App.start_practice(edit self, floor: Size) {
  claim identical(@house, old @house)
    and @has_set_out(walk.whole_floor(@house, floor), is_run_through: false)

  @tour = Tour.start(walk.whole_floor(@house, floor), @house)
  @notice.clear()
}

pub fn App.start_todays_walk(edit self, today: Day) {
  claim identical(@house, old @house)
    and @has_set_out(walk.todays_walk(@house, today), is_run_through: false)

  @tour = Tour.start(walk.todays_walk(@house, today), @house)
  @notice.clear()
}

pub fn App.start_run_through(edit self, floor: Size) {
  claim identical(@house, old @house)
  claim @has_set_out(walk.whole_floor(@house, floor), is_run_through: true)

  @tour = Tour.start(walk.whole_floor(@house, floor), @house, is_run_through: true)
  @notice.clear()
}

pub fn App.start_weak_run_through(edit self, floor: Size) {
  claim identical(@house, old @house)
  claim @has_set_out(walk.weak_stops(@house, floor), is_run_through: true)

  @tour = Tour.start(walk.weak_stops(@house, floor), @house, is_run_through: true)
  @notice = if @tour is none {
    "There are no weak words in {@house.floors[floor].name}."
  } else {
    ""
  }
}

pub fn App.leave_walk(edit self) {
  claim identical(@house, old @house) and @tour is none

  tour = @tour.take() else return
  @notice = tour.summary()
  @report = tour.report
}

pub fn App.close_report(edit self) { @report = none }

fn App.take_step(edit self, step: fn(edit Tour, edit House)) {
  edit tour = @tour else panic("she isn't on a walk")
  @notice.clear()
  @door_swing = 0
  step(edit tour, edit @house)
  if tour.phase is :over {
    @notice = tour.summary()
    @report = tour.report
    @tour = none
  }
}

pub fn App.go_on(edit self) {
  claim identical(@house, old @house) and old @tour is some(before) and @has_left(before)

  @take_step((edit tour, edit house) => tour.go_on(house))
}

pub fn App.go_back(edit self) {
  claim identical(@house, old @house)
  claim old @tour is some(before)
    and @tour is some(tour)
    and tour.stops == before.stops
    and tour.at == max(before.at - 1, 0)

  @take_step((edit tour, edit house) => tour.go_back(house))
}

pub fn App.take_hint(edit self) {
  claim identical(@house, old @house)
  claim old @tour is some(before) and @is_still_at(before, before.phase)

  @take_step((edit tour, edit house) => tour.take_hint(house))
}

pub fn App.reveal(edit self) {
  claim identical(@house, old @house)
  claim old @tour is some(before) and @is_still_at(before, :checking)

  @take_step((edit tour, edit _) => tour.reveal())
}

pub fn App.recital(self) -> read Recital? {
  tour = try @tour
  if tour.phase is :reciting(recital) { recital } else { none }
}

pub fn App.start_recital(edit self) {
  claim identical(@house, old @house)
  claim old @tour is some(before)
    and before.hint is not :outline
    and before.item_in(@house) is some(item)
    and @is_still_at(before, :reciting(Recital.new(item.text)))

  // allow(slow-guard): It reads one item, as far as its first letter.
  @take_step((edit tour, edit house) => tour.start_recital(house))
}

pub fn App.press(edit self, key: Char) {
  claim identical(@house, old @house)
  claim old @tour is some(before)
    and before.phase is :reciting(was)
    and @tour?.phase is some(:reciting(now))
    and @is_still_at(before, :reciting(now))
    and now.has_taken(key, was)

  @take_step((edit tour, edit _) => tour.press(key))
}

pub fn App.give_word(edit self) {
  claim identical(@house, old @house)
  claim old @tour is some(before)
    and before.phase is :reciting(was)
    and @tour?.phase is some(:reciting(now))
    and @is_still_at(before, :reciting(now))
    and now.has_given_word(was)

  @take_step((edit tour, edit _) => tour.give_word())
}

pub fn App.show_reminder(edit self) {
  claim identical(@house, old @house)
  claim old @tour is some(before) and @is_still_at(before, before.phase)

  @take_step((edit tour, edit _) => tour.show_reminder())
}

pub fn App.place(edit self, today: Day) {
  claim old @tour is some(before)
    and before.rescheduled(old @house, @house, Schedule.new(today))
    and @has_left(before)

  @take_step((edit tour, edit house) => tour.place(edit house, today))
  @is_saved = false
}

pub fn App.start_reminder(edit self) { @draft = @tour.map(tour => copy tour.item(@house).reminder) }

// Writing a new item's reminder also places it.
pub fn App.finish_reminder(edit self, today: Day) {
  claim old @tour is some(before)
    and old @draft is some(draft)
    and before.place_in(old @house) is some(landmark)
    and before.item_in(old @house) is some(item)
    and changes_only(landmark, old @house, @house)
    and if before.phase is :studying {
      @house.items.get(landmark)
          == Item { ..item, reminder: draft.trim(), schedule: Schedule.new(today) }
        and @has_left(before)
    } else {
      @house.items.get(landmark) == Item { ..item, reminder: draft.trim() } and @tour == before
    }

  (some(tour), some(draft)) = (@tour, @draft.take()) else panic("she isn't writing a reminder")
  @house.set_reminder(tour.landmark(@house), draft.trim())
  @is_saved = false
  if tour.phase is :studying { @place(today) }
}

fn App.room(self) -> landmarks.Room? { @tour.map(tour => room_of(tour.landmark(@house))) }

// The answer is recorded for the item that she has revealed, and for no other.
pub fn App.answer(edit self, answer: Answer, today: Day) {
  claim old @tour is some(was)
    and was.phase is :checking
    and was.recorded(old @house, @house, answer, today)
    and (@has_left(was) or @is_still_at(was, :at_door))
  claim if @tour is some(tour) { old @tour is some(was) and was.gains_answer(tour) }

  before = @tour else panic("she isn't on a walk")
  (floor, room) = (before.stop().floor, room_of(before.landmark(@house)))
  @take_step((edit tour, edit house) => tour.answer(edit house, answer, today))
  @is_saved = false

  has_moved_on = @room() is some(next) and next != room
  if has_moved_on and not rooms.survey(@house, floor, today)[room].is_open {
    @notice = "The last door stayed shut, so you came round by the back stairs."
  }
}

// The item that she has recited is answered as y or n would answer it, and its weak words become
// that recital's slips. Nothing else in the house changes.
pub fn App.record_verdict(edit self, today: Day) {
  claim old @tour is some(was)
    and was.phase is :reciting(recital)
    and recital.done == recital.words.size
    and was.place_in(old @house) is some(landmark)
    and was.item_in(old @house) is some(item)
    and item.schedule is some(schedule)
    and changes_only(landmark, old @house, @house)
    and @house.items.get(landmark) == Item {
      ..item,
      schedule: schedule.after(recital.verdict(), today),
      weak_words: recital.slips,
    }
    and (@has_left(was) or @is_still_at(was, :at_door))
  claim if @tour is some(tour) { old @tour is some(was) and was.gains_answer(tour) }

  verdict = @recital()?.verdict() else panic("she isn't reciting")
  @take_step((edit tour, edit house) => tour.keep_recital(edit house))
  @answer(verdict, today)
}
