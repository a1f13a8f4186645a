// A walk that's under way.
import ./hints { Hint }
import ./house { House, changes_only }
import ./item { Item }
import ./landmarks { Landmark, room_of }
import ./recital { Recital }
import ./report { Report }
import ./rooms
import ./schedule { Answer, Day, Schedule }
import ./walk { Stop }
import ./words

const lead_in_words = 8

pub type Phase =
  | studying           // looking at a new item
  | recalling          // trying to think of a hidden one
  | reciting(Recital)  // typing it, or looking at the verdict once that's finished
  | checking           // comparing it with what she thought
  | at_door            // watching the door that she has just opened
  | over

pub type Tour {
  pub readonly stops: List<Stop>,
  pub readonly is_run_through: Bool = false,  // recitals start without her asking
  pub readonly at: Size = 0,
  pub readonly phase: Phase = :recalling,
  pub readonly hint: Hint = :nothing,
  pub readonly answered: Set<Stop> = Set(),  // where she has had her try on this walk
  pub readonly placed: Size = 0,
  pub readonly remembered: Size = 0,
  pub readonly missed: Size = 0,
  pub readonly report: Report? = none,  // none until a run-through has recorded a recital
} where at < stops.size
  // Whatever she does, no stop is passed over, and the walk ends only at the last.
  claim every method except [arrive] {
    @stops == old @stops
      and @is_run_through == old @is_run_through
      and @at <= old @at + 1
      and (@phase is not :over or (old self).phase is :over or old @at + 1 == @stops.size)
  }
  claim every method except [answer] { identical(@answered, old @answered) }

// The landmark of the line that she has stopped at. This and the next are written out, so that a
// slip in `landmark` or `item` can't hide behind them.
pub spec fn Tour.place_in(self, house: House) -> Landmark? {
  stop = @stops[@at]
  floor = try house.floors.get(stop.floor)
  floor.route.get(stop.line)
}

pub spec fn Tour.item_in(self, house: House) -> Item? { house.items.get(try @place_in(house)) }

// The item on the line just before hers, in the same list.
spec fn Tour.item_before(self, house: House) -> Item? {
  stop = @stops[@at]
  floor = try house.floors.get(stop.floor)
  house.items.get(try floor.route.get(stop.line - 1))
}

// The line before hers is placed and due, and she hasn't answered it on this walk.
spec fn Tour.follows_untried(self, house: House, today: Day) -> Bool {
  stop = @stops[@at]
  @item_before(house)?.schedule is some(schedule)
    and schedule.due <= today
    and not any other in @answered { other.floor == stop.floor and other.line + 1 == stop.line }
}

// `after` has her answer at this stop as well as her earlier ones, and no others.
pub spec fn Tour.gains_answer(self, after: Tour) -> Bool {
  every stop: Stop {
    after.answered.has(stop) == (@answered.has(stop) or stop == @stops[@at])
  }
}

// She has just come to stop `at`. Its item is shown if it's new, and is otherwise hidden. In a
// run-through she's at the start of its recital, if it has words.
pub spec fn Tour.has_arrived(self, at: Int, house: House) -> Bool {
  @at == at
    and @hint is :nothing
    and @item_in(house) is some(item)
    and @phase
      == if item.schedule is none {
        :studying
      } else if @is_run_through and words.are_in(item.text) {
        :reciting(Recital.new(item.text))
      } else {
        :recalling
      }
}

pub spec fn Tour.has_left(self, before: Tour, house: House) -> Bool {
  if before.at + 1 < @stops.size { @has_arrived(before.at + 1, house) } else { @phase is :over }
}

// The item at this stop now has this schedule, and nothing else in the house has changed.
pub spec fn Tour.rescheduled(self, before: House, after: House, schedule: Schedule) -> Bool {
  @place_in(before) is some(landmark)
    and before.items.get(landmark) is some(item)
    and changes_only(landmark, before, after)
    and after.items.get(landmark) == Item { ..item, schedule }
}

pub spec fn Tour.recorded(self, before: House, after: House, answer: Answer, today: Day) -> Bool {
  @item_in(before)?.schedule is some(was) and @rescheduled(before, after, was.after(answer, today))
}

// Returns none if there's nowhere to go.
pub fn Tour.start(take stops: List<Stop>, house: House, is_run_through: Bool = false) -> Tour? {
  claim (result is none) == (old stops).is_empty()
  claim if result is some(tour) { tour.answered.is_empty() }
  claim if result is some(tour) {
    tour.stops == old stops and tour.is_run_through == is_run_through and tour.has_arrived(0, house)
  }

  if stops.is_empty() { return none }
  var tour = Tour { stops, is_run_through }
  tour.arrive(0, house)
  tour
}

pub fn Tour.stop(self) -> Stop { @stops[@at] }
pub fn Tour.landmark(self, house: House) -> Landmark { @stop().landmark(house) }
pub fn Tour.item(self, house: House) -> read Item { house.items[@landmark(house)] }

fn Tour.arrive(edit self, at: Size, house: House) {
  @at = at
  @hint = :nothing
  @phase = if @item(house).is_new() { :studying } else { :recalling }
  if @is_run_through and @can_recite(house) { @start_recital(house) }
}

// Whatever she passes without an answer stays due.
pub fn Tour.go_on(edit self, house: House) {
  claim @has_left(old self, house)

  if @at + 1 < @stops.size { @arrive(@at + 1, house) } else { @phase = :over }
}

pub fn Tour.go_back(edit self, house: House) {
  claim if old @at > 0 { @has_arrived(old @at - 1, house) } else { self == old self }

  if @at > 0 { @arrive(@at - 1, house) }
}

pub fn Tour.place(edit self, edit house: House, today: Day) {
  require @phase is :studying

  claim (old self).rescheduled(old house, house, Schedule.new(today))
  claim @has_left(old self, house)

  house.place(@landmark(house), today)
  @placed += 1
  @go_on(house)
}

pub fn Tour.take_hint(edit self, house: House) { @hint = @hint.next(@item(house)) }

pub fn Tour.can_recite(self, house: House) -> Bool {
  @phase is :recalling and @hint is not :outline and words.are_in(@item(house).text)
}

pub fn Tour.start_recital(edit self, house: House) {
  require @can_recite(house)

  @phase = :reciting(Recital.new(@item(house).text))
}

pub fn Tour.press(edit self, key: Char) {
  :reciting(recital) = edit @phase else panic("she isn't reciting")
  recital.press(key)
}

pub fn Tour.give_word(edit self) {
  :reciting(recital) = edit @phase else panic("she isn't reciting")
  recital.give_word()
}

// Unlike `take_hint`, this never goes on to the first letters.
pub fn Tour.show_reminder(edit self) {
  require @phase is :reciting(_)

  @hint = :reminder
}

// The end of the line before hers. There's none while that line is itself waiting to be recalled,
// since it would give the answer away.
fn Tour.lead_in(self, house: House, today: Day) -> Text? {
  claim (result is none) == (@item_before(house) is none or @follows_untried(house, today))
  claim if result is some(shown) {
    @item_before(house) is some(before) and shown == words.ending(before.text, 8)
  }

  Stop { floor, line } = @stop()
  if line == 0 { return none }
  previous = Stop { floor, line: line - 1 }
  item = house.items[previous.landmark(house)]
  if not item.is_new() and item.is_due(today) and not @answered.has(previous) { return none }
  words.ending(item.text, lead_in_words)
}

// What the screen may show at a stop. `marks` are positions in the words of `text`.
pub data Card {
  lead_in: Text? = none,
  text: Text? = none,
  marks: List<Size> = [],
  reminder: Text = "",
  outline: Text? = none,
  recited: Text = "",
}

pub fn Tour.card(self, house: House, today: Day) -> Card {
  claim @item_in(house) is some(item) and match @phase {
    :studying | :checking => result
      == Card { text: item.text, marks: item.weak_words, reminder: item.reminder }
    :reciting(recital) if recital.done == recital.words.size => result
      == Card { text: item.text, marks: recital.slips, reminder: item.reminder }
    :reciting(recital) => result == Card {
      lead_in: @lead_in(house, today),
      recited: recital.shown(),
      reminder: if @hint is :nothing { "" } else { item.reminder },
    }
    :recalling if @hint is not :nothing => result.text is none
      and result.lead_in == @lead_in(house, today)
      and result.recited == ""
      and result.reminder == item.reminder
      and (result.outline is none) == (@hint is :reminder)
    :recalling => result == Card { lead_in: @lead_in(house, today) }
    else => result == Card {}
  }

  // A lead-in never comes from anywhere else, and never spoils a review that's waiting for her.
  claim if result.lead_in is some(shown) {
    @item_before(house) is some(before)
      and words.is_end_of(shown, before.text)
      and not @follows_untried(house, today)
  }

  Item { text, reminder, weak_words, .. } = @item(house)
  lead_in = @lead_in(house, today)
  match (@phase, @hint) {
    (:studying | :checking, _) => Card { text, marks: weak_words, reminder }
    (:reciting(recital), _) if recital.is_finished() => Card {
      text,
      marks: recital.slips,
      reminder,
    }
    (:reciting(recital), :nothing) => Card { lead_in, recited: recital.shown() }
    (:reciting(recital), _) => Card { lead_in, recited: recital.shown(), reminder }
    (:recalling, :nothing) => Card { lead_in }
    (:recalling, :reminder) => Card { lead_in, reminder }
    (:recalling, :outline) => Card { lead_in, reminder, outline: hints.outline(text) }
    (:at_door | :over, _) => Card {}
  }
}

// At a verdict, this throws the recital away.
pub fn Tour.reveal(edit self) {
  require @phase is :recalling or @phase is :reciting(recital) and recital.is_finished()

  @phase = :checking
}

// Keeps the slips of a finished recital, and leaves the item ready for its answer.
pub fn Tour.keep_recital(edit self, edit house: House) {
  :reciting(recital) = @phase else panic("she isn't reciting")

  // allow(slow-guard): It reads one item, once for each recital.
  house.set_weak_words(@landmark(house), recital.slips)
  if @is_run_through {
    var report = @report.take() else Report.new()
    report.add(@stop(), recital)
    @report = report
  }

  @reveal()
}

pub fn Tour.condition(self, house: House, today: Day) -> rooms.Condition {
  rooms.survey(house, @stop().floor, today)[room_of(@landmark(house))]
}

pub fn Tour.answer(edit self, edit house: House, answer: Answer, today: Day) {
  require @phase is :checking

  claim (old self).recorded(old house, house, answer, today)
  claim (old self).gains_answer(self)
  claim @has_left(old self, house) or (@at == old @at and @phase is :at_door)

  was_open = @condition(house, today).is_open
  house.record(@landmark(house), answer, today)
  @answered.add(@stop())
  match answer {
    :remembered => @remembered += 1
    :missed => @missed += 1
  }

  if not was_open and @condition(house, today).is_open { @phase = :at_door } else { @go_on(house) }
}

pub fn Tour.summary(self) -> Text {
  counts = [(@placed, "placed"), (@remembered, "recalled"), (@missed, "missed")]
  parts = counts.filter(((count, _)) => count > 0).map(((count, what)) => "{count} {what}")
  if parts.is_empty() { "" } else { "On that walk: {parts.join(", ")}." }
}
