// A walk that's under way.
import ./hints { Hint }
import ./house { House }
import ./item { Item }
import ./landmarks { Landmark, room_of }
import ./rooms
import ./schedule { Answer, Day }
import ./walk { Stop }

pub type Phase =
  | studying   // looking at a new item
  | recalling  // trying to think of a hidden one
  | checking   // comparing it with what she thought
  | at_door    // watching the door that she has just opened
  | over

pub type Tour {
  pub readonly stops: List<Stop>,
  pub readonly at: Size = 0,
  pub readonly phase: Phase = :recalling,
  pub readonly hint: Hint = :nothing,
  pub readonly placed: Size = 0,
  pub readonly remembered: Size = 0,
  pub readonly missed: Size = 0,
} where at < stops.size

// Returns none if there's nowhere to go.
pub fn Tour.start(take stops: List<Stop>, house: House) -> Tour? {
  if stops.is_empty() { return none }
  var tour = Tour { stops }
  tour.arrive(0, house)
  tour
}

pub fn Tour.stop(self) -> Stop { @stops[@at] }
pub fn Tour.landmark(self, house: House) -> Landmark { @stop().landmark(house) }
pub fn Tour.item(self, house: House) -> read Item { house.items[@landmark(house)] }

fn Tour.arrive(edit self, at: Size, house: House) {
  @at = at
  @hint = :nothing
  @phase = if @item(house).is_new() { :studying } else { :recalling }
}

// Whatever she passes without an answer stays due.
pub fn Tour.go_on(edit self, house: House) {
  if @at + 1 < @stops.size { @arrive(@at + 1, house) } else { @phase = :over }
}

pub fn Tour.go_back(edit self, house: House) {
  if @at > 0 { @arrive(@at - 1, house) }
}

pub fn Tour.place(edit self, edit house: House, today: Day) {
  require @phase is :studying

  house.place(@landmark(house), today)
  @placed += 1
  @go_on(house)
}

pub fn Tour.take_hint(edit self, house: House) { @hint = @hint.next(@item(house)) }

pub fn Tour.reveal(edit self) {
  require @phase is :recalling

  @phase = :checking
}

pub fn Tour.condition(self, house: House, today: Day) -> rooms.Condition {
  rooms.survey(house, @stop().floor, today)[room_of(@landmark(house))]
}

pub fn Tour.answer(edit self, edit house: House, answer: Answer, today: Day) {
  require @phase is :checking

  was_open = @condition(house, today).is_open
  house.record(@landmark(house), answer, today)
  match answer {
    :remembered => @remembered += 1
    :missed => @missed += 1
  }

  if not was_open and @condition(house, today).is_open { @phase = :at_door } else { @go_on(house) }
}

pub fn Tour.summary(self) -> Text {
  counts = [(@placed, "placed"), (@remembered, "recalled"), (@missed, "missed")]
  parts = counts.filter(((count, _)) => count > 0).map(((count, what)) => "{count} {what}")
  if parts.is_empty() { "" } else { "On that walk: {parts.join(", ")}." }
}
