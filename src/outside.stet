// The screen that shows the whole house, and its keys.
import extra/term_ui as ui
import ./app { App }
import ./facade
import ./house { House }
import ./schedule { Day }
import ./walk { Stop }

fn describe_walk(house: House, stops: [Stop], today: Day) -> Text {
  if not stops.is_empty() {
    new = stops.count(stop => house.items[stop.landmark(house)].is_new())
    return "Today's walk: {stops.size - new} to recall, {new} new."
  }

  due_days = house.open_floors().flat_map(floor => {
    house.floors[floor].route.filter_map(landmark => house.items[landmark].schedule?.due)
  })

  next = due_days.min()
    else return "The house is empty. Write a list in a text file, with an item on each line, and run: memory-house FILE"

  when = if next == today + 1 { "tomorrow" } else { "in {i128(next) - today} days" }
  "Every door is open. Your next walk is {when}."
}

fn confirm_removal(edit app: App, floor: Size) {
  ui.dialog("remove", "Remove {app.house.floors[floor].name}? (y/n)", () => {
    ui.text("Its floor is closed, and left out of your walks. Loading its file opens it as it was.")
    if ui.is_pressed(:char('y'), help: "remove") { app.remove_list(floor) }
    if ui.is_pressed(:char('n'), help: "keep") or ui.is_pressed(:escape) {
      app.is_confirming_removal = false
    }
  })
}

// The names of these keys only just fit in a row of 80 columns.
fn handle_floor_keys(edit app: App, floor: Size) {
  if app.house.open_floors().size > 1 {
    if ui.is_pressed(:up, help: "above") { app.choose_above() }
    if ui.is_pressed(:down, help: "below") { app.choose_below() }
  }

  if ui.is_pressed(:char('p'), help: "practice") { app.start_practice(floor) }
  if ui.is_pressed(:char('r'), help: "recite") { app.start_run_through(floor) }
  if ui.is_pressed(:char('w'), help: "weak") { app.start_weak_run_through(floor) }
  if ui.is_pressed(:char('x'), help: "remove") { app.is_confirming_removal = true }
  if app.is_confirming_removal { confirm_removal(edit app, floor) }
}

pub fn show(edit app: App, today: Day) {
  stops = walk.todays_walk(app.house, today)
  ui.canvas((edit frame) => facade.paint(edit frame, app.house, app.chosen, today))
  ui.text(app.notice, align: :center)
  ui.text(describe_walk(app.house, stops, today), align: :center)
  if not stops.is_empty() and ui.is_pressed(:enter, help: "walk") { app.start_todays_walk(today) }

  if app.chosen_floor() is some(floor) { handle_floor_keys(edit app, floor) }
}
