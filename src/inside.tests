// Reciting at a stop, from the keys to the screen.
import ./rooms
import ./visitor {
  Visitor, address, backspace, down, eight_planets, escape, first_sentence_keys, left, right,
  settled_with, up,
}

const typing = "Type each word's first letter, or all of a number or a very short item."
const wrong = "Wrong key. Try again, or press Tab for the word."

test "a recital shows each word as she types it, and its slips become the weak words" {
  var visitor = settled_with(address, :sentences)
  expect visitor.card("\rr") == typing
  expect visitor.card("fs") == "{typing} Four score"
  expect visitor.card("z") == "{wrong} Four score"
  expect visitor.card("a") == "{typing} Four score and"
  verdict = visitor.card(first_sentence_keys[3..])
  expect verdict.starts_with("Recalled, with 1 slip in 30 words. Four score [and] seven years")
  expect verdict.ends_with("created equal.") and verdict.count("[") == 1
  expect visitor.press(" ").contains("stop 2 of 10")
  expect visitor.item(0).schedule?.due == 101 and visitor.item(0).weak_words == [2]
}

test "three words in thirty may slip, however often each does, but not four" {
  var visitor = settled_with(address, :sentences)
  _ = visitor.press("\rrfzzzsasyao\tbfotcannciz\tadttptamac")
  if each(false, true) {
    expect visitor.card("ze").starts_with("Missed, with 4 slips")
    _ = visitor.press(" ")
    expect visitor.item(0).is_due(100) and visitor.item(0).weak_words == [1, 7, 18, 29]
    expect rooms.survey(visitor.app.house, 0, 100)[0].dust > 0
  } else {
    verdict = visitor.card("e")
    expect verdict.starts_with("Recalled, with 3 slips") and verdict.count("[") == 3
    expect ["[score]", "[fathers]", "[Liberty],"].all(word => verdict.contains(word))
  }
}

test "a short item is spelled out, and Backspace lets her grade it herself" {
  var visitor = settled_with(eight_planets)
  expect visitor.card("\rrmars") == "{wrong} M"
  expect visitor.card("ercury") == "Missed, with 1 slip in 1 word. 1. [Mercury]"
  expect visitor.card(backspace) == "Did you have it? 1. Mercury"
  _ = visitor.press("y")
  expect visitor.item(0).schedule?.due == 101 and visitor.item(0).weak_words.is_empty()
  expect visitor.card("rVENUS") == "Recalled, with 0 slips in 1 word. 2. Venus"
}

test "no letter is a command in a recital or at its verdict" {
  text = "Élan, don't re-enter -- quit in 1,066!"
  var visitor = settled_with(text)
  before = visitor.app.house
  expect visitor.card("\rredreqi1066") == "Recalled, with 0 slips in 7 words. {text}"
  expect visitor.press("") == visitor.press("qynhrpxw?\r\t{left}{right}")
  expect not visitor.session.has_quit() and visitor.app.house == before
}

test "an item with no words can't be recited, nor one whose first letters she has seen" {
  var visitor = settled_with("<=\nVenus")
  expect visitor.press("\r") == visitor.press("r")
  expect visitor.press(right).contains("r recite")
  outlined = visitor.press("h")
  expect visitor.press("r") == outlined and not outlined.contains("r recite")
}

test "a question mark shows her reminder and never the first letters, at no cost" {
  var visitor = settled_with("Mercury\nVenus")
  _ = visitor.press("\r \rwings\r")
  _ = visitor.press(escape)
  expect visitor.card("\rrm .,\r{backspace}") == "{typing} M"
  expect visitor.card("??") == "{typing} Your reminder: wings M"
  expect visitor.card("ercury").starts_with("Recalled, with 0 slips")
  expect visitor.card(" r??") == "After: Mercury {typing} You have no reminder here."
  expect visitor.card("{left}hr") == "{typing} Your reminder: wings"
}

test "leaving a recital records nothing, and there's no going back from the first stop" {
  var visitor = settled_with(eight_planets)
  before = visitor.app.house
  expect visitor.card("\rrmz{left}") == "{wrong} M"
  expect visitor.card(right).starts_with("What belongs here?")
  expect visitor.press("rz{left}").contains("stop 1 of 8")
  expect visitor.press("rz{escape}").contains("8 to recall") and visitor.app.house == before
}

test "a verdict opens a door, as an answer does" {
  var visitor = settled_with("Mars")
  expect visitor.press("\rrmars ").contains("the door swings open")
}

test "each copy of a line has its own weak words, which are put away and come back with it" {
  song = "Rain on the roof\nSing it once again\nSnow on the hill\nSing it once again"
  var visitor = settled_with(song)
  _ = visitor.press("\r{right}{right}{right}rsizoa ")
  visitor.app.load("facts", song.cut_last('\n').0)
  visitor.app.load("facts", song)
  expect visitor.card("p{right} ") == "Did you have it? Sing it once again"
  expect visitor.card("n{right} ") == "Did you have it? Sing it [once] again"

  // Answering leaves them, and so does a recital that's thrown away.
  _ = visitor.press(each("y", "n"))
  expect visitor.card("p{right}{right}{right}rzsioa").ends_with("[Sing] it once again")
  expect visitor.card(backspace) == "Did you have it? Sing it [once] again"

  _ = visitor.press("nprrotzr ")
  expect visitor.item(0).weak_words == [3]
  visitor.app.load("facts", song.replace("roof", "roofs"))
  expect visitor.item(0).weak_words.is_empty() and visitor.item(3).weak_words == [2]
}

test "her place stays in view, even beside a long reminder" {
  text = List.filled_by(200, at => "place{Char(u8('a' + at % 26))}{Char(u8('a' + at / 26))}")
  var visitor = settled_with(text.join(" "), size: each((80, 22), (80, 24), (30, 8)))
  _ = visitor.press("\r \r{"and so on ".repeat(50)}\r")
  _ = visitor.press(escape)
  _ = visitor.press(each("\rr", "\rr?"))
  for word in text[..199] { expect visitor.press("p").contains(word) }

  expect visitor.press(up.repeat(200)).contains(text[0])
  stuck = visitor.press("z")
  expect stuck.contains("Wrong key") and stuck.contains(text[198])
  expect visitor.press("p").contains("Recalled")
  expect text.any(_ => visitor.press(down).contains("[{text[199]}]"))
}

test "the verdict on a long sentence has all of it in view, in place of the picture" {
  var visitor = settled_with(address, :sentences, size: (80, each(22, 24)))
  expect visitor.press("r{first_sentence_keys}").contains("╔════╗")
  _ = visitor.press(" {right.repeat(8)}")
  verdict = visitor.card("\t".repeat(82))
  expect verdict.starts_with("Missed, with 82 slips in 82 words. [It] [is] [rather]")
  expect verdict.ends_with("[from] [the] [earth].")
}
