// The end of the line before, from the keys to the screen.
import ./visitor {
  Visitor, address, eight_planets, escape, left, right, settled_with, visitor_with,
}

const asking = "What belongs here? Say it to yourself before you look."
const battlefield = "After: …on a great battle-field of that war."

// Walks to the end and goes through each door, missing just the stops in `missed`.
fn Visitor.finish_walk(edit self, missed: [Size]) {
  while @app.tour is some(tour) {
    _ = @press(if tour.phase is :at_door { " " } else if missed.has(tour.at) { " n" } else { " y" })
  }
}

// She's outside, with just these lines of the list still due.
fn having_missed(missed: [Size], take visitor: Visitor) -> Visitor {
  _ = visitor.press("\r")
  visitor.finish_walk(missed)
  visitor
}

test "a lead-in comes from the line before, and not from the last stop" {
  var visitor = having_missed([3, 7], settled_with(address, :sentences))
  expect visitor.press("\r").contains("stop 1 of 2")
  expect visitor.card("") == "{battlefield} {asking}"
  expect visitor.card(" n").starts_with("After: …above our poor power to add or detract. {asking}")
}

test "a lead-in stays through the hints, and goes when the item is revealed" {
  var visitor = having_missed([3, 7], settled_with(address, :sentences))
  expect visitor.card("\rh").starts_with("{battlefield} {asking} W_ h___")
  expect visitor.card(" ").starts_with("Did you have it? We have come")
  expect not visitor.press("").contains("After:")
}

test "a list's first item has no lead-in, and the others' have no label, whatever she answered" {
  var visitor = settled_with(eight_planets)
  expect visitor.card(each("\r", "p")) == asking
  expect visitor.card(" n") == "After: Mercury {asking}"
  expect visitor.card(" y") == "After: Venus {asking}"
}

test "a lead-in never comes from another list" {
  var visitor = settled_with(eight_planets)
  visitor.app.load("gettysburg", address, :sentences)
  _ = visitor.press("\r{right.repeat(8)}{" ".repeat(10)}")
  screen = visitor.press("\r y y y y  y y y y ")
  expect screen.contains("gettysburg, 1 of 10") and visitor.card("") == asking
}

test "a lead-in comes from the list as it's now loaded" {
  var visitor = having_missed([2], settled_with(eight_planets))
  visitor.app.load("facts", eight_planets.replace("2. Venus\n", ""))
  expect visitor.card("\r") == "After: Mercury {asking}"
  visitor.app.load("facts", eight_planets)
  expect visitor.card("\r") == "After: Venus {asking}"
}

test "a line of eight words is given whole, as is one with none" {
  var visitor = settled_with("one two three four five six seven eight\n<=\nEnd")
  expect visitor.card("\r y") == "After: one two three four five six seven eight {asking}"
  expect visitor.card(" y") == "After: <= {asking}"
}

test "a lead-in leaves out its line's reminder, and a new item has none" {
  var visitor = visitor_with("Mercury\nVenus")
  expect visitor.card("\r\rwings\r").starts_with("Something new")
  expect visitor.card(" \r y") == "After: Mercury {asking}"
}

test "a line that she has skipped isn't given away until she has had her try" {
  var visitor = settled_with(eight_planets)
  expect visitor.card("{each("\r", "p")}{right}") == asking
  expect visitor.card("{left} n") == "After: Mercury {asking}"
  expect visitor.card("{left}{right}") == "After: Mercury {asking}"

  // It's still due, so the next walk asks for it again.
  _ = visitor.press(escape)
  expect visitor.card("\r{right}") == asking
}

test "a line that she has only just placed isn't given away, but one that's still new is shown" {
  var visitor = settled_with("Mercury\nEarth")
  visitor.app.load("facts", "Mercury\nVenus\nEarth")
  expect visitor.card("\r y{right}") == "After: Venus {asking}"
  expect visitor.card("{left} ") == asking
}

test "in practice, a line that she skips gives a lead-in until it's due again" {
  var visitor = having_missed([], settled_with(eight_planets))
  expect visitor.card("p{right}") == "After: Mercury {asking}"
  visitor.today += 1
  expect visitor.card("") == asking
}
