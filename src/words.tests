fn pieces(text: Str) -> Text { cut(text).map(word => word.text()).join("|") }

test pieces {
  "Élan, don't re-enter -- quit in 1,066!" => "Élan,| don't| re-|enter --| quit| in| 1,066!"
  "war—\"peace\"–or 3‑4"                   => "war—|\"peace\"–|or| 3‑|4"
  "... il dit : « oui » ( -5 )"            => "... il| dit :| « oui »| ( -5 )"
  "x + y"                                  => "x +| y"
  "<= -- ?"                                => ""
}

expect cut("(see) नमस्ते।").map(word => word.spelling) == ["see", "नमस्ते"]

type Sign = letter | accented | digit | space | hyphen | dash | comma | bracket

fn text_of(signs: [Sign]) -> Text {
  signs.map(sign => ["a", "É", "7", " ", "-", "—", ",", "("][Int(sign)]).join("")
}

test "the words are the pieces between spaces and dashes that have a letter or a digit" (
  signs: List<Sign>,
) {
  expected = signs
    .split_where(sign => sign is :space | :hyphen | :dash)
    .map(piece => piece.count(sign => sign is :letter | :accented | :digit))
    .filter(keys => keys > 0)
  expect cut(text_of(signs)).map(word => word.keys().size) == expected
}

test "cutting loses nothing, and leaves no letter outside a word" (signs: List<Sign>, other: Text) {
  text = text_of(signs) + other
  words = cut(text)
  expect are_in(text) == not words.is_empty() and count(text) == words.size
  expect words.is_empty() or words.map(word => word.text()).join("") == text
  expect words.all(word => not are_in(word.before + word.after) and not word.keys().is_empty())
}

fn last_two(text: Str) -> Text { ending(text, 2) }

test last_two {
  "to be"                => "to be"
  "... to be --"         => "... to be --"
  "not to be."           => "…to be."
  "a battle-field there" => "…field there"
  "hallow -- this one"   => "…this one"
  "he said, “Go on!”"    => "…“Go on!”"
  "il dit : « oui » ici" => "…« oui » ici"
  "in 1,066 -- don't"    => "…1,066 -- don't"
  "<= -- ?"              => "<= -- ?"
}

test "an ending has the last words of a recital" (signs: List<Sign>, other: Text, kept: u8) {
  text = each(text_of(signs) + other, other + text_of(signs))
  (words, count) = (cut(text), 1 + Int(kept % 8))
  last = words.last_items(count).map(word => word.text()).join("")
  (_, unspaced) = unicode.split_prefix_where(last, c => c.is_space())
  expect ending(text, count) == if words.size > count { "…{unspaced}" } else { text }
}

fn keys_in(text: Str) -> Text { cut(text)[0].keys().map(key => "{key}").join("") }

test keys_in {
  "Élan,"  => "elan"
  "donʼt"  => "dont"
  "1,066!" => "1066"
  "Œuvre"  => "oeuvre"
  "Straße" => "strasse"
  "ΆΘΗΝΑΣ" => "αθηνασ"
}

test "every letter and digit has a key" {
  for code in 0..0x40000 {
    c = Char.of(u32(code)) else continue
    expect is_typed(c) == not keys_for(c).is_empty()
  }
}

fn beginnings(text: Str) -> Text {
  word = cut(text)[0]
  List.filled_by(word.keys().size, typed => word.beginning(typed)).join("|")
}

test beginnings {
  "(1,066)" => "|(1|(1,0|(1,06"
  "cœur"    => "|c|c|cœ|cœu"
  "किताब"   => "|कि|किता"
}
