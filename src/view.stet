// What the screen shows. The view runs again after every key or timer, so it changes the state
// only inside a handler.
import extra/term_ui as ui
import ./app { App }
import ./inside
import ./outside
import ./report_screen
import ./scene
import ./schedule { Day }

pub fn show(edit app: App, today: Day, warning: Str = "") {
  ui.with_size((columns, rows) => ui.row(height: :fill, () => {
    ui.spacer()
    ui.column(width: :fixed(min(columns, scene.width)), () => {
      if app.report is not none {
        report_screen.show(edit app)
      } else if app.tour is none {
        outside.show(edit app, today)
      } else {
        inside.show(edit app, today, columns, rows)
      }

      if not warning.is_empty() { ui.label(warning, ui.theme().error) }
      takes_letters = app.draft is not none or app.recital() is not none
      if not takes_letters and ui.is_pressed(:char('q'), help: "quit") { ui.quit() }
      ui.key_help()
    })

    ui.spacer()
  }))

  // Draws the screen again now and then, so that a new day is noticed.
  _ = ui.every("clock", 1m)
}
