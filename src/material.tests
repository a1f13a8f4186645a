fn texts(contents: Str) -> List<Text> { cut(contents).map(line => line.text) }

test "each line that isn't blank is an item" {
  expect texts("Mercury\n\n  Venus \r\n\t\nEarth\rMars") == ["Mercury", "Venus", "Earth", "Mars"]
  expect texts(each("", "\n \n", "\u{feff}")).is_empty()
}

test "differences that can't be seen are dropped" {
  expect texts("\u{feff}cafe\u{301}\u{a0} au\tlait") == ["café au lait"]

  // Files that were joined can have a byte-order mark on any line.
  expect texts("a\n\u{feff}b\n\u{feff}") == ["a", "b"]
}

test "a bullet or a number is kept apart from the text" {
  label = each("-", "*", "•", "1.", "1066.", "12)")
  expect cut("{label}  Battle of Hastings") == [Line { text: "Battle of Hastings", label }]
}

test "what only looks like a label stays in the text" {
  text = each("3.14 is pi", "-40 degrees", "1066 Hastings", "7.", "-", ". dot", "St. Paul")
  expect cut(text) == [Line { text }]
}

test "prose is cut into sentences, however its lines are wrapped" {
  prose = "Friends\n\nDr. King and John F.\nKennedy spoke. So did I. Did\nyou? \"Yes!\" Plan B."
  expect cut(prose, :sentences).map(line => line.text) == [
    "Friends",
    "Dr. King and John F. Kennedy spoke.",
    "So did I.",
    "Did you?",
    `"Yes!"`,
    "Plan B.",
  ]
}

test "a stop inside a sentence doesn't end it" {
  text = each("“Why?” she asked.", "It is 3.14, e.g. for a circle.", "Wait… what?")
  expect cut("{text} Next", :sentences) == [Line { text }, Line { text: "Next" }]
}

fn without_spaces(text: Str) -> Text { unicode.words(text).join("") }

test "cutting loses nothing but spaces" (pieces: List<Size>, split: Split) {
  choices: [Str] = ["a", "B", "1", "Dr", ".", "?", "-", " ", "\n", "\u{2028}"]
  contents = pieces.map(piece => choices[piece % choices.size]).join("")
  joined = cut(contents, split).map(line => "{line.label}{line.text}").join("")
  expect without_spaces(joined) == without_spaces(contents)
}

test "no item is blank" (contents: Text, split: Split) {
  expect cut(contents, split).all(line => not line.text.is_blank())
}

test "the number of a point in a speech isn't a sentence to learn" {
  expect cut("1. Mix it. Stir.\n2. Bake it.", :sentences) == [
    Line { text: "Mix it.", label: "1." },
    Line { text: "Stir." },
    Line { text: "Bake it.", label: "2." },
  ]
}

test "numbering the rows of a text changes none of its items" (
  rows: List<(Size, Bool)>,
  split: Split,
) {
  choices: [Str] = ["Mix it.", "Stir. Wait!", "“Why?”", "When? 1945. Good.", "Dr. No went in 1962."]
  var plain = "", numbered = ""
  for at, (choice, ends_paragraph) in rows {
    row = "{choices[choice % choices.size]}{if ends_paragraph { "\n\n" } else { "\n" }}"
    plain.add(row)
    numbered.add("{at + 1}. {row}")
  }

  expect texts_of(cut(numbered, split)) == texts_of(cut(plain, split))
}

test "a line that has only invisible characters isn't an item" {
  expect cut("a\n\n{each("\u{200d}", "\u{200b} \u{200b}")}\n\nb", each(Split.all))
    == [Line { text: "a" }, Line { text: "b" }]
}
