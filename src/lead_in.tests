// The end of the line before, from the keys to the screen.
import extra/term_ui as ui
import ./visitor {
  Visitor, address, backspace, eight_planets, escape, first_sentence_keys, left, right,
  settled_with, visitor_with,
}
import ./words

const asking = "What belongs here? Say it to yourself before you look."
const typing = "Type each word's first letter, or all of a number or a very short item."
const battlefield = "After: …on a great battle-field of that war."

// Walks to the end and goes through each door, missing just the stops in `missed`.
fn Visitor.finish_walk(edit self, missed: [Size]) {
  while @app.tour is some(tour) {
    _ = @press(if tour.phase is :at_door { " " } else if missed.has(tour.at) { " n" } else { " y" })
  }
}

// She's outside, with just these lines of the list still due.
fn having_missed(missed: [Size], take visitor: Visitor) -> Visitor {
  _ = visitor.press("\r")
  visitor.finish_walk(missed)
  visitor
}

test "a lead-in comes from the line before, and not from the last stop" {
  var visitor = having_missed([3, 7], settled_with(address, :sentences))
  expect visitor.press("\r").contains("stop 1 of 2")
  expect visitor.card("") == "{battlefield} {asking}"
  expect visitor.card(" n").starts_with("After: …above our poor power to add or detract. {asking}")
}

test "a lead-in stays through the hints, and goes when the item is revealed" {
  var visitor = having_missed([3, 7], settled_with(address, :sentences))
  expect visitor.card("\rh").starts_with("{battlefield} {asking} W_ h___")
  expect visitor.card(" ").starts_with("Did you have it? We have come")
  expect not visitor.press("").contains("After:")
}

test "a list's first item has no lead-in, and the others' have no label, whatever she answered" {
  var visitor = settled_with(eight_planets)
  expect visitor.card(each("\r", "p")) == asking
  expect visitor.card(" n") == "After: Mercury {asking}"
  expect visitor.card(" y") == "After: Venus {asking}"
}

test "a lead-in never comes from another list" {
  var visitor = settled_with(eight_planets)
  visitor.app.load("gettysburg", address, :sentences)
  _ = visitor.press("\r{right.repeat(8)}{" ".repeat(10)}")
  screen = visitor.press("\r y y y y  y y y y ")
  expect screen.contains("gettysburg, 1 of 10") and visitor.card("") == asking
}

test "a lead-in comes from the list as it's now loaded" {
  var visitor = having_missed([2], settled_with(eight_planets))
  visitor.app.load("facts", eight_planets.replace("2. Venus\n", ""))
  expect visitor.card("\r") == "After: Mercury {asking}"
  visitor.app.load("facts", eight_planets)
  expect visitor.card("\r") == "After: Venus {asking}"
}

test "a line of eight words is given whole, as is one with none" {
  var visitor = settled_with("one two three four five six seven eight\n<=\nEnd")
  expect visitor.card("\r y") == "After: one two three four five six seven eight {asking}"
  expect visitor.card(" y") == "After: <= {asking}"
}

test "a lead-in leaves out its line's reminder, and a new item has none" {
  var visitor = visitor_with("Mercury\nVenus")
  expect visitor.card("\r\rwings\r").starts_with("Something new")
  expect visitor.card(" \r y") == "After: Mercury {asking}"
}

test "a line that she has skipped isn't given away until she has had her try" {
  var visitor = settled_with(eight_planets)
  expect visitor.card("{each("\r", "p")}{right}") == asking
  expect visitor.card("{left} n") == "After: Mercury {asking}"
  expect visitor.card("{left}{right}") == "After: Mercury {asking}"

  // It's still due, so the next walk asks for it again.
  _ = visitor.press(escape)
  expect visitor.card("\r{right}") == asking
}

test "a line that she has only just placed isn't given away, but one that's still new is shown" {
  var visitor = settled_with("Mercury\nEarth")
  visitor.app.load("facts", "Mercury\nVenus\nEarth")
  expect visitor.card("\r y{right}") == "After: Venus {asking}"
  expect visitor.card("{left} ") == asking
}

test "in practice, a line that she skips gives a lead-in until it's due again" {
  var visitor = having_missed([], settled_with(eight_planets))
  expect visitor.card("p{right}") == "After: Mercury {asking}"
  visitor.today += 1
  expect visitor.card("") == asking
}

test "a lead-in stays through a recital, with the prompt between it and her words" {
  var visitor = having_missed([3, 7], settled_with(address, :sentences))
  _ = visitor.press("\rh {escape}")
  expect visitor.card("\rrwh") == "{battlefield} {typing} We have"
  expect visitor.card("?") == "{battlefield} {typing} You have no reminder here. We have"
  expect visitor.card("z").starts_with("{battlefield} Wrong key.")
  verdict = visitor.press("\t".repeat(25))
  expect verdict.contains("Missed, with 25 slips") and not verdict.contains("After:")
  expect not visitor.press(backspace).contains("After:")
}

test "a run-through has lead-ins, with no marks on their weak words" {
  var visitor = settled_with(address, :sentences)
  expect visitor.card("r{first_sentence_keys[..29]}ze").ends_with("[equal].")
  expect visitor.card(" ") == "After: …the proposition that all men are created equal. {typing}"
}

test "w has lead-ins, except of a due line that it passes by" {
  var visitor = settled_with(eight_planets)
  _ = visitor.press("rmercury \t {right}\t \t {escape}")
  _ = visitor.press(escape)
  expect visitor.card("w") == "After: Mercury {typing}"
  expect visitor.card("\t ") == typing
  expect visitor.card("\t ").starts_with("After: Mars {typing} The last door stayed shut")
}

test "a repeated line is the lead-in of its next copy" {
  var visitor = settled_with("Hey\nHey")
  expect visitor.card("rhey ") == "After: Hey {typing}"
}

test "seeing lead-ins changes nothing in the house, and leaves nothing to save" {
  var visitor = having_missed([1, 3], settled_with(eight_planets))
  visitor.app.mark_saved()
  before = visitor.app.house
  expect visitor.card(each("\r", "p{right}", "r{right}")).starts_with("After: Mercury")
  expect visitor.card("{right}{left}").starts_with("After: Mercury")
  _ = visitor.press(escape)
  expect visitor.app.house == before and visitor.app.is_saved
}

fn first_letters(sentence: Str) -> List<Text> {
  words.cut(sentence).map(word => "{word.keys()[0]}")
}

// She has recorded nine sentences of the Address in a run-through, and is at the start of the last.
fn at_last_sentence() -> Visitor {
  var visitor = settled_with(address, :sentences)
  _ = visitor.press("r")
  for line in 0..9 {
    screen = visitor.press(first_letters(visitor.item(line).text).join("") + " ")
    if screen.contains("swings open") { _ = visitor.press(" ") }
  }

  visitor
}

const advanced = "After: …fought here have thus far so nobly advanced."

test "her lead-in and her place are both in view at the end of a long sentence" {
  var visitor = at_last_sentence()
  card = visitor.card(first_letters(visitor.item(9).text)[..81].join(""))
  expect card.starts_with("{advanced} {typing}") and card.ends_with("shall not perish from the")
}

test "on a small screen her place comes first, and a lead-in is whole or absent" {
  var visitor = at_last_sentence()
  (columns, rows) = each((80, 6), (80, 7), (62, 8), (45, 9), (30, 10), (30, 12))
  visitor.session = ui.Session.new((columns, rows))
  sentence = visitor.item(9).text
  for word in words.cut(sentence)[..81] {
    card = visitor.card("{word.keys()[0]}")
    expect card.ends_with(word.text().trim())
    expect card.starts_with(advanced) or card.starts_with("Type each")
  }
}

test "a lead-in gives way to the first row of a reminder, and the other rows give way to it" {
  rows = each(6, 7, 8, 24)
  var visitor = settled_with("Mercury\nVenus", size: (80, rows))
  _ = visitor.press("\r y \r{"and so on ".repeat(80)}\r")
  _ = visitor.press(escape)
  expect visitor.card("\rrv") == if rows < 7 { "{typing} V" } else { "After: Mercury {typing} V" }
  card = visitor.card("?")
  expect card.contains("Your reminder: and so on") == (rows >= 7) and card.ends_with(" V")
  expect card.starts_with("After: Mercury") == (rows >= 8)
}

test "a lead-in that's taller than the card doesn't hide a recital" {
  var visitor = settled_with("{"<= ".repeat(400)}\nVenus")
  expect visitor.card("\r y").starts_with("After: <= <=")
  expect visitor.card("rve") == "{typing} Ve"
}
