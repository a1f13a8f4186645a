// Keeps the house in a folder between visits.
import io
import json
import settings
import ./house { House }

pub data Damaged { problem: json.Error }

pub fn usual_folder() -> Path {
  settings.path("XDG_DATA_HOME/memory-house")
    else settings.path("HOME/.local/share/memory-house")
    else fail settings.invalid("HOME", "it isn't set, so name a folder with --house")
}

// Each run saves the whole house, so a second one would undo the first one's work. This fails with
// :busy if another has the folder.
pub fn lock(folder: Path) -> io.Lock {
  io.make_private_folders(folder)
  io.lock("{folder}/", 0s)
}

// Returns none if no house has been saved yet.
pub fn read(folder: Path) -> House? {
  saved = io.read("{folder}/house.json") catch io.Error { reason: :missing, .. } { return none }
  json.decode_saved<House>(saved) catch problem { fail Damaged { problem } }
}

pub fn save(folder: Path, house: House) { io.save("{folder}/house.json", json.encode(house)) }
