// Run-throughs, from the keys to the screen.
import ./visitor { Visitor, down, eight_planets, escape, left, right, settled_with, up }

test "a run-through starts a recital at each hidden item that has words" {
  var visitor = settled_with("Mars\n<=\nVenus")
  visitor.app.load("facts", "Mars\n<=\nPluto\nVenus")
  expect visitor.card("rma").ends_with(" Ma")
  expect visitor.card("rs ").starts_with("What belongs here?")
  expect visitor.card(" y").ends_with("Pluto")
  expect visitor.card(" v").ends_with(" V")

  // Pluto is hidden now that it's placed.
  expect visitor.card("{left}plu").ends_with(" Plu")
}

test "w takes just the chosen list's items with weak words, or says that there are none" {
  var visitor = settled_with(eight_planets)
  expect visitor.press("w").contains("There are no weak words in facts.")
  _ = visitor.press("r{right}\t {right}\t ")
  expect visitor.press(escape).contains("8 items, 8 due, 2 weak")

  visitor.app.load("colors", "red")
  other = visitor.press("w")
  expect other.contains("There are no weak words in colors.") and other.contains("1 item, 1 due  ")
  expect visitor.press("{down}w").contains("facts, 2 of 8")
  expect visitor.press("venus ").contains("facts, 4 of 8")
  expect visitor.press("").contains("stop 2 of 2")
  expect visitor.press(escape).contains("8 items, 7 due, 1 weak")

  // A line that's put away doesn't count.
  visitor.app.load("facts", "1. Mercury")
  expect visitor.press("w").contains("There are no weak words in facts.")
  expect visitor.press(up).count("1 item, 1 due  ") == 2
}

test "every screen names its keys within 80 columns" {
  var visitor = settled_with(eight_planets)
  visitor.app.load("colors", "red")
  (keys, names) = each(
    ("", "enter up down p r w x q"),
    ("\r", "space h r left right escape q"),
    ("\rr", "tab ? left right escape"),
    ("\rr\t", "up down space backspace escape"),
  )

  screen = visitor.press(keys)
  help = screen.cut_last('\n').1 else panic("the screen has one row")
  expect help.split_text("  ").map(entry => "{entry.cut(' ').0}").join(" ") == names
}
