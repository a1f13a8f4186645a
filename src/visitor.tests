// A Session runs the view with no terminal.
import extra/term_ui as ui
import ./app { App }
import ./house { House }
import ./item { Item }
import ./material { Split }
import ./schedule { Day }
import ./view

pub const escape = "\x1b"
pub const backspace = "\x7f"
pub const up = "\x1b[A"
pub const down = "\x1b[B"
pub const left = "\x1b[D"
pub const right = "\x1b[C"

pub data Visitor { app: App, session: ui.Session, today: Day = 100 }

pub fn visitor_with(list: Str, size: (Int, Int) = (80, 24)) -> Visitor {
  var app = App.new(House.new(7))
  if not list.is_empty() { app.load("planets", list) }
  Visitor { app, session: ui.Session.new(size) }
}

// Returns the text on the screen after these keys are typed.
pub fn Visitor.press(edit self, keys: Str) -> Text {
  @session.send_keys(keys)
  frame = @session.render((edit provider) => with ui.View = edit provider {
    view.show(edit @app, @today)
  })

  frame.text()
}

// She has placed every item today, and is outside again.
pub fn settled_with(contents: Str, split: Split = :lines, size: (Int, Int) = (80, 24)) -> Visitor {
  var visitor = visitor_with("", size)
  visitor.app.load("facts", contents, split)
  _ = visitor.press("\r" + " ".repeat(visitor.app.house.items.size))
  visitor
}

pub fn Visitor.item(self, line: Size) -> Item { @app.house.items[@app.house.floors[0].route[line]] }

// What's written in the frame on the screen, with its rows joined by spaces.
pub fn card_on(screen: Str) -> Text {
  rows = screen.lines().filter_map(row => row.strip_prefix("│"))
  rows
    .flat_map(row => row.replace("│", " ").replace("┃", " ").words().map(word => "{word}"))
    .join(" ")
}

pub fn Visitor.card(edit self, keys: Str) -> Text { card_on(@press(keys)) }

pub const eight_planets: Str = embed "../examples/planets.txt"
pub const address: Str = embed "../examples/gettysburg.txt"
pub const first_sentence_keys = "fsasyaofbfotcannciladttptamace"
