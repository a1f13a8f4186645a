// The screen that follows a run-through, and its keys.
import extra/term_ui as ui
import extra/tui { Style }
import ./app { App }
import ./house { House }
import ./inside
import ./landmarks { look_of, room_name, room_of }
import ./marks
import ./report { Stumble }

fn show_stumble(house: House, stumble: Stumble) {
  landmark = stumble.stop.landmark(house)
  label = house.floors[stumble.stop.floor].labels[stumble.stop.line]
  room = room_name(house.seed, room_of(landmark))
  ui.label("")
  ui.text("The {look_of(house.seed, landmark).name()}, in the {room}", Style { color: :cyan })
  ui.styled_text(marks.runs(label, house.items[landmark].text, stumble.slips.keys(), Style {}))
}

pub fn show(edit app: App) {
  report = app.report else return
  ui.panel("Your run-through", height: :fill, padding: (1, 0), () => {
    ui.text("{report.right.with_commas()} of {report.recited.with_noun("word")} right.", Style {
      bold: true,
    })

    inside.handle_scrolling("report", is_named: true)
    ui.scroll_list("report", report.stumbles.size, takes_focus: false, at => {
      show_stumble(app.house, report.stumbles[at])
    })
  })

  if ui.is_pressed(:escape, help: "go outside") { app.close_report() }
}
