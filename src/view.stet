// What the screen shows, and what each key does.
import extra/term_ui as ui
import ./app { App }
import ./schedule { Day }
import ./walk

// This runs again after every key or timer, so change the state only inside a handler.
pub fn show(edit app: App, today: Day) {
  ui.panel("The Memory House", height: :fill, () => {
    for floor in app.house.floors {
      ui.label("{floor.name}: {floor.route.size.with_noun("item")}")
    }

    ui.text("Today's walk: {walk.todays_walk(app.house, today).size.with_noun("landmark")}")
    ui.text(app.notice)
  })

  if ui.is_pressed(:char('q'), help: "quit") { ui.quit() }
  ui.key_help()
}
