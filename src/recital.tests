// A tab asks for the word.
fn after(text: Str, keys: Str) -> Recital {
  var recital = Recital.new(text)
  for key in keys.chars {
    if key == '\t' { recital.give_word() } else { recital.press(key) }
  }

  recital
}

// What she sees, and the words that have slipped.
fn outcome(text: Str, keys: Str) -> Text {
  recital = after(text, keys)
  "{recital.shown()}|{recital.slips}"
}

test outcome {
  "Four score and seven", ""                      => "|[]"
  "Four score and seven", "f ,S"                  => "Four score|[]"
  "Four score and seven", "fzzz"                  => "Four|[1]"
  "Four score and seven", "fz\t\t"                => "Four score and|[1, 2]"
  "Four score and", "fs"                          => "F|[0]"
  "\"Mercury\"", "mars"                           => "\"M|[0]"
  "Mercury rises", "me\tr"                        => "Mercury r|[0]"
  "in the year 1,066 AD", "ity1"                  => "in the year 1|[]"
  "in the year 1,066 AD", "ity1a0"                => "in the year 1,0|[3]"
  "an R2D2 or two", "ar2d2o"                      => "an R2D2 or|[]"
  "Élan, don't re-enter -- quit in 1,066!", "edr" => "Élan, don't re-|[]"
  "elan vital", "ÉLÄN"                            => "elan|[]"
  "sœur Straße", "soeurstraße"                    => "sœur Straße|[]"
  "Œuvres of every other Œdipus", "œoeoo"         => "Œuvres of every other Œdipus|[]"
}

test "one word in ten may slip, rounded down" {
  (count, forgiven) = each((4, 0), (9, 0), (10, 1), (19, 1), (20, 2), (82, 8))
  slips = each(forgiven, forgiven + 1)
  recital = after("word ".repeat(count), "\t".repeat(slips) + "w".repeat(count - slips))
  expect recital.is_finished() and recital.slips.size == slips
  expect (recital.verdict() is :remembered) == (slips == forgiven)
}

// `steps` is what each right key adds to the screen, and `keys` is what she types for all of them.
table Sample | keys: Str | steps: Str {
  plain      | "ab"      | "A|b"
  quoted     | "ba"      | "“b|á,”"
  contracted | "aa"      | "a|'a"
  number     | "1b1"     | "1|.b|1!"
}

type Key = right | letter_a | digit_one | comma | tab

test "a recital agrees with a plain model" (samples: List<Sample>, keys: List<Key>) {
  texts = samples.map(sample => sample.steps.replace("|", ""))
  var recital = Recital.new(texts.join(" ")), at = 0, got = 0, slips = Set<Size>()
  for key in keys {
    if at == samples.size { break }
    sample = samples[at]
    needed = if samples.size <= 3 or sample is :number { sample.keys.size } else { 1 }
    right = Char(sample.keys[got])
    pressed = [right, 'a', '1', ',', '\t'][Int(key)]
    if key is :tab { recital.give_word() } else { recital.press(pressed) }

    if pressed == right { got += 1 } else if key is not :comma { slips.add(at) }
    if key is :tab or got == needed { (at, got) = (at + 1, 0) }
    var seen = copy texts[..at]
    if got > 0 { seen.push(sample.steps.split('|').list()[..got].join("")) }
    expect recital.shown() == seen.join(" ")
    expect recital.slips == slips.keys() and recital.is_finished() == (at == samples.size)
  }
}
