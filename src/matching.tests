import ./item { Item }

// Each letter is a line, and those of `before` have the landmarks 0, 1, 2 and so on. Returns the
// landmark of each letter of `after`, or + if it's new.
fn matched(before: Str, after: Str, put_away: Str = "") -> Text {
  var items = Items()
  for letter in "{before}{put_away}".chars {
    items[items.size] = Item { floor: 0, text: "{letter}" }
  }

  route = List.filled_by(before.size, at => Landmark(at))
  lines = after.char_list().map(letter => Line { text: "{letter}" })
  was = before.char_list().map(letter => Line { text: "{letter}" })
  find_landmarks(items, 0, route, items.keys(), was, lines, neighbors.follow(was, lines))
    .map(found => if found is some(landmark) { "{landmark}" } else { "+" })
    .join("")
}

test "lines keep their landmarks when others are added, removed or moved" {
  expect matched("", "ab") == "++"
  expect matched("abc", "xaybcz") == "+0+12+"
  expect matched("abc", "c") == "2"
  expect matched("abcd", "dcba") == "3210"
}

test "a repeated line is known by its neighbors" {
  expect matched("aRbRc", "abRc") == "0234"
  expect matched("aRbRc", "aRbc") == "0124"
  expect matched("aRb", "RaRb") == "+012"
}

test "a line that comes back finds its old landmark" {
  expect matched("ac", "abc", put_away: "b") == "021"
  expect matched("abR", "Rab", put_away: "R") == "201"
}

test "the same text on another floor is another item" {
  items: Items = Map.of_pairs([(Landmark(1), Item { floor: 1, text: "a" })])
  expect find_landmarks(items, 0, [], [], [], [Line { text: "a" }], neighbors.follow([], []))
    == [none]
}
