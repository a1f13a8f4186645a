// The state of a visit, and what she can do during one. There are no ports here, so the caller
// says what day it is.
import ./house { House }
import ./material { Line }

pub type App {
  pub readonly house: House,
  pub readonly notice: Text = "",  // what has just happened
}

pub fn App.new(take house: House) -> App { App { house } }

pub fn App.load(edit self, name: Str, lines: [Line]) {
  before = Set.of(if @house.find_floor(name) is some(at) { @house.floors[at].route } else { [] })
  floor = @house.load(name, lines)
  kept = @house.floors[floor].route.count(landmark => before.has(landmark))
  @notice.add("{name}: {lines.size - kept} added")
  if before.size > 0 { @notice.add(", {kept} kept, {before.size - kept} put away") }
  @notice.add(". ")
}
