// A drawing of each object that a landmark can be.
import ./landmarks

pub const width = 9
pub const height = 5

// In the file, each drawing comes after a line with # and its name.
fn parse(contents: [u8]) -> Map<Text, List<Text>> {
  var drawings = Map<Text, List<Text>>()
  for rows in contents.utf8_lossy().lines().chunks(height + 1) {
    drawings[rows[0].trim_prefix("# ")] = rows[1..].map(row => "{row}")
  }

  drawings
}

const file: [u8] = embed "pictures.txt"
const by_name = parse(file)

pub fn of(object: Str) -> [Text] { by_name[object] }

test "every object has a drawing of its own, which fits its spot" {
  for landmark in 0..100 {
    rows = of(landmarks.look_of(0, landmark).object_name())
    expect rows.size == height and rows.all(row => row.size <= width)
  }

  expect Set.of(by_name.values()).size == by_name.size
}
