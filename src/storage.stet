// Keeps the house in a folder between visits.
import io
import json
import settings
import ./damage
import ./house { House }

pub data Damaged { path: Path, problem: LogLine }

pub fn file_in(folder: Path) -> Path { "{folder}/house.json" }

pub fn usual_folder() -> Path {
  settings.path("XDG_DATA_HOME/memory-house")
    else settings.path("HOME/.local/share/memory-house")
    else fail settings.invalid("HOME", "it isn't set, so name a folder with --house")
}

// Each run saves the whole house, so a second one would undo the first one's work. This fails with
// :busy if another has the folder.
pub fn lock(folder: Path) -> io.Lock {
  io.make_private_folders(folder)
  io.lock("{folder}/", 0s)
}

// Returns none if no house has been saved yet.
pub fn read(folder: Path) -> House? {
  path = file_in(folder)
  saved = io.read(path) catch io.Error { reason: :missing, .. } { return none }
  json.decode_saved<House>(saved) catch e {
    fail Damaged { path, problem: damage.first_fault(saved) else "{e}" }
  }
}

pub fn save(folder: Path, house: House) { io.save(file_in(folder), json.encode(house)) }
