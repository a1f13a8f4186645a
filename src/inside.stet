// The screen during a walk, and its keys.
import extra/term_ui as ui
import extra/tui { Style }
import ./app { App }
import ./house { House }
import ./landmarks { look_of, room_name, room_of }
import ./scene
import ./schedule { Day }
import ./tour { Tour }

const quiet = Style { dim: true }

// A smaller screen has no space for the picture as well as the words.
const rows_for_scene = scene.height + 9

fn show_heading(house: House, tour: Tour) {
  stop = tour.stop()
  floor = house.floors[stop.floor]
  ui.row(gap: 2, () => {
    ui.label("The {room_name(house.seed, room_of(tour.landmark(house)))}", Style { bold: true })
    ui.label("{floor.name}, {stop.line + 1} of {floor.route.size}", quiet, width: :fill)
    ui.label("stop {tour.at + 1} of {tour.stops.size}", quiet)
  })
}

table prompt(phase: tour.Phase) -> Str {
  :studying         => "Something new. Picture it here, as vividly as you can:"
  :recalling        => "What belongs here? Say it to yourself before you look."
  :checking         => "Did you have it?"
  :at_door or :over => "You know all that's in this room, and the door swings open."
}

// Take the item's words only from its card, which is proved to hide them until they're revealed.
fn show_card(house: House, tour: Tour) {
  card = tour.card(house)
  ui.text(prompt(tour.phase), if card.text is none { Style {} } else { quiet })
  if card.text is some(text) {
    label = house.floors[tour.stop().floor].labels[tour.stop().line]
    ui.text("{label} {text}".trim(), Style { bold: true })
  }

  if not card.reminder.is_empty() {
    ui.text("Your reminder: {card.reminder}", Style { color: :cyan, italic: true })
  }

  if card.outline is some(outline) { ui.text(outline) }
}

fn card_title(house: House, tour: Tour) -> Text {
  if tour.phase is :at_door { return "The door" }
  "The {look_of(house.seed, tour.landmark(house)).name()}"
}

fn handle_keys(edit app: App, phase: tour.Phase, today: Day) {
  match phase {
    :studying => if ui.is_pressed(:char(' '), help: "go on") { return app.place(today) }
    :recalling => {
      if ui.is_pressed(:char(' '), help: "reveal") { return app.reveal() }
      if ui.is_pressed(:char('h'), help: "hint") { return app.take_hint() }
    }
    :checking => {
      if ui.is_pressed(:char('y'), help: "I had it") { return app.answer(:remembered, today) }
      if ui.is_pressed(:char('n'), help: "I missed it") { return app.answer(:missed, today) }
    }
    :at_door | :over => if ui.is_pressed(:char(' '), help: "go through") { return app.go_on() }
  }

  if phase is :studying | :checking and ui.is_pressed(:enter, help: "add reminder") {
    return app.start_reminder()
  }

  if phase is :studying | :recalling {
    if ui.is_pressed(:left, help: "back") { return app.go_back() }
    if ui.is_pressed(:right, help: "skip") { return app.go_on() }
  }

  if ui.is_pressed(:escape, help: "leave") { app.leave_walk() }
}

fn edit_reminder(edit app: App, today: Day) {
  edit draft = app.draft else return
  var is_finished = false
  ui.panel("Your reminder (Enter keeps it)", height: :fit, padding: (1, 0), () => {
    is_finished = ui.text_input("reminder", edit draft, placeholder: "What ties the two together?")
  })

  if is_finished { return app.finish_reminder(today) }
  if ui.is_pressed(:escape, help: "cancel") { app.draft = none }
}

pub fn show(edit app: App, today: Day, columns: Size, rows: Size) {
  current = app.tour else return
  show_heading(app.house, current)
  if columns >= scene.width and rows >= rows_for_scene {
    ui.canvas(height: :fixed(scene.height), (edit frame) => {
      scene.paint(edit frame, app.house, current, today, app.door_swing)
    })
  }

  ui.panel(card_title(app.house, current), height: :fill, padding: (1, 0), () => {
    // A new name for each card makes it start from its top.
    card = "card {current.at} {current.phase}"
    if ui.is_pressed(:up) { ui.scroll_by(card, -1) }
    if ui.is_pressed(:down) { ui.scroll_by(card, 1) }
    ui.scroll(card, takes_focus: false, () => {
      show_card(app.house, current)
      if not app.notice.is_empty() { ui.text(app.notice, quiet) }
    })
  })

  is_swinging = current.phase is :at_door and app.door_swing < scene.door_width
  if is_swinging and ui.every("swing", 120ms) { app.door_swing += 1 }

  if app.draft is none {
    handle_keys(edit app, current.phase, today)
  } else {
    edit_reminder(edit app, today)
  }
}
