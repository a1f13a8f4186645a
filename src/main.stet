// memory-house [FILE]...
//
// Loads any lists that are named, and then shows the house until she quits.
import cli
import io
import screen_io { ScreenIo }
import settings
import system
import terminal
import zone
import extra/term_ui as ui
import ./app { App, NameTaken }
import ./house { House }
import ./landmarks { Seed }
import ./material { Split }
import ./storage
import ./view

// Places your facts along a walk through a house. Each FILE is a list to add or update.
data Options {
  files: List<cli.File>,
  split: Split?,     // how to cut up the files, which is remembered for each list
  house: cli.File?,  // keep the house in this folder
}

Options is cli.Cli {
  files as "FILE", split as "--split", house as "--house FOLDER"
}

// How long the program has to finish after a signal such as SIGTERM.
const time_to_stop = 5s
const save_delay = 20ms
const retry_interval = 2s

type Failure { message: LogLine }

// A list is known by its file's name, without the folder or the extension.
fn list_name(path: Str) -> Text {
  (folder, after_slash) = path.cut_last('/')
  file_name = after_slash else folder
  (stem, _) = file_name.cut_last('.')
  if stem.is_empty() { file_name } else { stem }
}

fn read_lists(files: [cli.File]) -> Map<Text, Text> {
  var lists = Map<Text, Text>()
  for file in files {
    contents = io.read_text(file.path())
    if material.cut(contents).is_empty() {
      fail Failure { message: "{file} has nothing in it to learn" }
    }

    name = list_name(file.text())
    if lists.has(name) {
      fail Failure { message: "two of those lists would be called {name}" }
    }

    lists[name] = contents
  }

  lists
}

fn save(folder: Path, edit app: App) {
  claim before App.mark_saved(_) { storage.save returned _ }

  storage.save(folder, app.house)
  app.mark_saved()
}

// `problem` says why the last save failed, if it did.
type State { app: App, problem: Text = "" }

// Saves each change a moment after it's made. That's an event of its own, so nothing that goes
// wrong in it can undo her key, and she can carry on while it's tried again.
fn autosave(folder: Path, edit state: State) {
  if state.app.is_saved { return }
  is_time = if state.problem.is_empty() {
    ui.every("save", save_delay)
  } else {
    ui.every("retry", retry_interval)
  }

  if is_time {
    save(folder, edit state.app) catch e {
      state.problem = "Not saved: {e.reason}. Trying again."
      return
    }

    state.problem.clear()
  }
}

// Takes over the terminal, runs the view until it ends, and then puts the terminal back.
fn run_on_screen(edit state: State, folder: Path, local: zone.Zone) -> ui.Ending {
  (ending, received) = terminal.full_screen(time_to_stop, screen => with ScreenIo = screen.io() {
    ui.run(
      edit state,
      ui.Options { uses_mouse: false, uses_alt: false },
      (edit draft, edit provider) => with ui.View = edit provider {
        today = local.to_local(Clock.now()).date.day_number()
        view.show(edit draft.app, today, warning: draft.problem)
        autosave(folder, edit draft)
      },
    )
  }) catch e {
    fail Failure { message: "can't use the terminal: {e}" }
  }

  // If a signal stopped the program, it exits by that signal once main has returned.
  if received is some(signal) { Signals.exit_with_signal(signal) }
  ending
}

fn run(options: Options) -> ui.Ending {
  // If any file is refused, nothing is saved.
  claim before storage.save(_, _) { App.load never failed }
  claim before App.load(_, _, _, _) { storage.save never called }

  local = zone.local(system.time_zone())
  lists = read_lists(options.files)
  folder = options.house?.path() else storage.usual_folder()
  _lock = storage.lock(folder) catch io.Error { reason: :busy, .. } {
    fail Failure {
      message: "the house is already open in another window: {storage.file_in(folder)}",
    }
  }

  var app = App.new(storage.read(folder) else House.new(Seed(Random.below(1 << 16))))
  for name, contents in lists { app.load(name, contents, options.split) }
  if not app.is_saved { save(folder, edit app) }

  var state = State { app }
  ending = run_on_screen(edit state, folder, local)
  if not state.app.is_saved {
    save(folder, edit state.app) catch e {
      fail Failure { message: "your latest work wasn't saved: {e}" }
    }
  }

  ending
}

fn main() -> u8 {
  options = cli.read<Options>("memory-house") catch e { return cli.report(e) }
  ending = run(options) catch e {
    message: LogLine = match e {
      Failure(failure) => failure.message
      NameTaken(taken) => "you already have a list called {taken.name}, and this file has none of its lines, so nothing was loaded. Rename the file to keep both, or remove the list with x first to replace it."
      storage.Damaged(damaged) =>
        "{damaged.path} can't be read, and was left as it is: {damaged.problem}"
      io.Error(problem) => "{problem}"
      settings.Invalid(problem) => "{problem}"
      zone.UnknownZone(problem) => "{problem}"
    }

    return io.report(1, "memory-house: {message}")
  }

  match ending {
    :quit => 0
    :interrupted => 130  // as a shell reports Ctrl-C
  }
}
