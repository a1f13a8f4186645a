// The screen that shows the whole house, and its keys.
import extra/term_ui as ui
import ./app { App }
import ./house { House }
import ./schedule { Day }
import ./walk { Stop }

fn describe_walk(house: House, stops: [Stop], today: Day) -> Text {
  if not stops.is_empty() {
    new = stops.count(stop => house.items[stop.landmark(house)].is_new())
    return "Today's walk: {stops.size - new} to recall, {new} new."
  }

  due_days = house.floors.flat_map(floor => {
    floor.route.filter_map(landmark => house.items[landmark].schedule?.due)
  })

  next = due_days.min()
    else return "The house is empty. Write a list in a text file, with an item on each line, and run: memory-house FILE"

  when = if next == today + 1 { "tomorrow" } else { "in {i128(next) - today} days" }
  "Every door is open. Your next walk is {when}."
}

pub fn show(edit app: App, today: Day) {
  stops = walk.todays_walk(app.house, today)
  ui.panel("The Memory House", height: :fill, () => {
    for floor in app.house.floors {
      ui.label("{floor.name}: {floor.route.size.with_noun("item")}")
    }
  })

  ui.text(app.notice, align: :center)
  ui.text(describe_walk(app.house, stops, today), align: :center)
  if not stops.is_empty() and ui.is_pressed(:enter, help: "today's walk") {
    app.start_todays_walk(today)
  }
}
