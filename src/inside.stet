// The screen during a walk, and its keys.
import extra/term_ui as ui
import extra/tui { Style }
import ./app { App }
import ./house { House }
import ./landmarks { look_of, room_name, room_of }
import ./marks
import ./recital { Recital }
import ./scene
import ./schedule { Day }
import ./tour { Card, Tour }
import ./words

const quiet = Style { dim: true }

// A smaller screen has no space for the picture as well as the words.
const rows_for_scene = scene.height + 9

// What the heading, the card's frame and the keys take from the screen.
const rows_around_card = 4
const columns_around_card = 4

fn show_heading(house: House, tour: Tour) {
  stop = tour.stop()
  floor = house.floors[stop.floor]
  ui.row(gap: 2, () => {
    ui.label("The {room_name(house.seed, room_of(tour.landmark(house)))}", Style { bold: true })
    ui.label("{floor.name}, {stop.line + 1} of {floor.route.size}", quiet, width: :fill)
    ui.label("stop {tour.at + 1} of {tour.stops.size}", quiet)
  })
}

fn describe_recital(recital: Recital) -> Text {
  if recital.was_wrong { return "Wrong key. Try again, or press Tab for the word." }
  if not recital.is_finished() {
    return "Type each word's first letter, or all of a number or a very short item."
  }

  verdict = if recital.verdict() is :remembered { "Recalled" } else { "Missed" }
  "{verdict}, with {recital.slips.size.with_noun("slip")} in {recital.words.size.with_noun("word")}."
}

fn prompt(phase: tour.Phase) -> Text {
  match phase {
    :studying => "Something new. Picture it here, as vividly as you can:"
    :recalling => "What belongs here? Say it to yourself before you look."
    :reciting(recital) => describe_recital(recital)
    :checking => "Did you have it?"
    :at_door | :over => "You know all that's in this room, and the door swings open."
  }
}

fn lead_in_runs(lead_in: Str) -> List<tui.Run> { [tui.Run { text: "After: {lead_in}" }] }

fn show_reminder(reminder: Str) {
  ui.text("Your reminder: {reminder}", Style { color: :cyan, italic: true })
}

pub fn handle_scrolling(name: Str, is_named: Bool) {
  help = if is_named { "scroll" } else { "" }
  if ui.is_pressed(:up, help: help) { ui.scroll_by(name, -1) }
  if ui.is_pressed(:down, help: help) { ui.scroll_by(name, 1) }
}

fn item_runs(house: House, tour: Tour, text: Str, marked: [Size]) -> List<tui.Run> {
  label = house.floors[tour.stop().floor].labels[tour.stop().line]
  marks.runs(label, text, marked, Style { bold: true })
}

// The picture gives way to a verdict, if she'd otherwise have to scroll to see all of her slips.
fn has_space_for_scene(house: House, tour: Tour, today: Day, columns: Size, rows: Size) -> Bool {
  if columns < scene.width or rows < rows_for_scene { return false }
  if tour.phase is not :reciting(_) { return true }
  card = tour.card(house, today)
  text = card.text else return true

  // The verdict takes a row, and a scrollbar may take a column.
  item = tui.wrap(item_runs(house, tour, text, card.marks), scene.width - columns_around_card - 1)
  1 + item.size <= rows - scene.height - rows_around_card
}

// Take the item's words only from its card, which is proved to hide them until they're revealed.
fn show_card(house: House, tour: Tour, today: Day, notice: Str) {
  card = tour.card(house, today)
  is_verdict = tour.phase is :reciting(_)

  // A new name for each card makes it start from its top.
  name = "card {tour.at} {prompt(tour.phase)}"
  handle_scrolling(name, is_named: is_verdict)
  ui.scroll(name, takes_focus: false, () => {
    if card.lead_in is some(lead_in) { ui.styled_text(lead_in_runs(lead_in)) }
    ui.text(prompt(tour.phase), if card.text is none or is_verdict { Style {} } else { quiet })
    if card.text is some(text) { ui.styled_text(item_runs(house, tour, text, card.marks)) }
    if not card.reminder.is_empty() { show_reminder(card.reminder) }
    if card.outline is some(outline) { ui.text(outline) }
    if not notice.is_empty() { ui.text(notice, quiet) }
  })
}

// Only her words scroll here, so that a wrong key and her place are both in view.
fn show_typing(card: Card, tour: Tour, recital: Recital, notice: Str) {
  ui.label(prompt(tour.phase), if recital.was_wrong { ui.theme().error } else { quiet })
  ui.with_size((_, rows) => {
    if not card.reminder.is_empty() {
      ui.column(height: :at_most(max(rows - 1, 0)), () => show_reminder(card.reminder))
    } else if tour.hint is :reminder {
      ui.label("You have no reminder here.", quiet)
    }

    // A new name after each key brings it back to its end.
    name = "recital {tour.at} {recital.done} {recital.typed} {recital.was_wrong}"
    handle_scrolling(name, is_named: false)
    ui.scroll_list(name, 1, follows_end: true, takes_focus: false, _ => {
      ui.text(card.recited, Style { bold: true })
      if not notice.is_empty() { ui.text(notice, quiet) }
    })
  })
}

// The rows from her last word on, since punctuation may wrap below it.
fn rows_for_place(recited: Str, columns: Size) -> Size {
  // A scrollbar may take a column.
  rows = tui.wrap([tui.Run { text: recited }], max(columns - 1, 0))
  last = rows.find_last_where(row => row.any(run => words.are_in(run.text))) else return 1
  rows.size - last
}

// A lead-in that's cut short wouldn't be the end of its line, so it's shown whole or not at all.
fn show_recital(house: House, tour: Tour, recital: Recital, today: Day, notice: Str) {
  card = tour.card(house, today)
  lead_in = card.lead_in else return show_typing(card, tour, recital, notice)
  runs = lead_in_runs(lead_in)
  ui.with_size((columns, rows) => {
    // The prompt comes first, as do her place and a row of the reminder that she has asked for.
    needed = 1 + rows_for_place(card.recited, columns) + Int(tour.hint is :reminder)
    if tui.wrap(runs, columns).size + needed <= rows { ui.styled_text(runs) }
    show_typing(card, tour, recital, notice)
  })
}

fn card_title(house: House, tour: Tour) -> Text {
  if tour.phase is :at_door { return "The door" }
  "The {look_of(house.seed, tour.landmark(house)).name()}"
}

fn handle_moves(edit app: App) {
  if ui.is_pressed(:left, help: "back") { return app.go_back() }
  if ui.is_pressed(:right, help: "skip") { app.go_on() }
}

fn handle_typing(edit app: App) {
  if ui.is_pressed(:tab, help: "give word") { return app.give_word() }
  if ui.is_pressed(:char('?'), help: "reminder") { return app.show_reminder() }
  ui.on_event(event => {
    :key(:char(key), :plain) = event else return false
    app.press(key)
    true
  })

  handle_moves(edit app)
}

fn handle_keys(edit app: App, tour: Tour, today: Day) {
  phase = tour.phase
  match phase {
    :studying => if ui.is_pressed(:char(' '), help: "go on") { return app.place(today) }
    :recalling => {
      if ui.is_pressed(:char(' '), help: "reveal") { return app.reveal() }
      if ui.is_pressed(:char('h'), help: "hint") { return app.take_hint() }
      if tour.can_recite(app.house) and ui.is_pressed(:char('r'), help: "recite") {
        return app.start_recital()
      }
    }
    :reciting(recital) if not recital.is_finished() => handle_typing(edit app)
    :reciting(_) => {
      if ui.is_pressed(:char(' '), help: "record") { return app.record_verdict(today) }
      if ui.is_pressed(:backspace, help: "grade it myself") { return app.reveal() }
    }
    :checking => {
      if ui.is_pressed(:char('y'), help: "I had it") { return app.answer(:remembered, today) }
      if ui.is_pressed(:char('n'), help: "I missed it") { return app.answer(:missed, today) }
    }
    :at_door | :over => if ui.is_pressed(:char(' '), help: "go through") { return app.go_on() }
  }

  if phase is :studying | :checking and ui.is_pressed(:enter, help: "add reminder") {
    return app.start_reminder()
  }

  if phase is :studying | :recalling { handle_moves(edit app) }
  if ui.is_pressed(:escape, help: "leave") { app.leave_walk() }
}

fn edit_reminder(edit app: App, today: Day) {
  edit draft = app.draft else return
  var is_finished = false
  ui.panel("Your reminder (Enter keeps it)", height: :fit, padding: (1, 0), () => {
    is_finished = ui.text_input("reminder", edit draft, placeholder: "What ties the two together?")
  })

  if is_finished { return app.finish_reminder(today) }
  if ui.is_pressed(:escape, help: "cancel") { app.draft = none }
}

pub fn show(edit app: App, today: Day, columns: Size, rows: Size) {
  current = app.tour else return
  show_heading(app.house, current)
  if has_space_for_scene(app.house, current, today, columns, rows) {
    ui.canvas(height: :fixed(scene.height), (edit frame) => {
      scene.paint(edit frame, app.house, current, today, app.door_swing)
    })
  }

  ui.panel(card_title(app.house, current), height: :fill, padding: (1, 0), () => {
    if current.phase is :reciting(recital) and not recital.is_finished() {
      show_recital(app.house, current, recital, today, app.notice)
    } else {
      show_card(app.house, current, today, app.notice)
    }
  })

  is_swinging = current.phase is :at_door and app.door_swing < scene.door_width
  if is_swinging and ui.every("swing", 120ms) { app.door_swing += 1 }

  if app.draft is none {
    handle_keys(edit app, current, today)
  } else {
    edit_reminder(edit app, today)
  }
}
