// Cuts plain text into the things to be learned.
import unicode
import extra/ucd/breaks

pub type Split = lines | sentences

// `label` is the bullet or number that came before the text, if any. It's kept apart so that
// renumbering a list doesn't make its lines look new.
pub data Line { text: Text, label: Text = "" }

fn is_label(word: Str) -> Bool {
  if word is "-" | "*" | "•" { return true }
  digits = word.strip_suffix(".") else word.strip_suffix(")") else return false
  not digits.is_empty() and digits.bytes.all(byte => byte.is_digit())
}

fn line_of(words: [Str]) -> Line {
  if words.size > 1 and is_label(words[0]) {
    Line { text: words[1..].join(" "), label: words[0] }
  } else {
    Line { text: words.join(" ") }
  }
}

fn cut_lines(text: Str) -> List<Line> {
  var lines = List<Line>()
  for row in text.lines() {
    words = unicode.words(row)
    if not words.is_empty() { lines.push(line_of(words)) }
  }

  lines
}

// Unicode's rules would end a sentence at "Dr." or at the "F." of a name.
fn ends_in_abbreviation(sentence: Str) -> Bool {
  word = unicode.words(sentence).last()?.strip_suffix(".") else return false
  is_initial = word.size == 1 and word[0] is 'A'..='Z' and word != "I"
  is_initial or word is "Mr" | "Mrs" | "Ms" | "Dr" | "Prof" | "St"
}

// A blank line always ends a sentence, and any other line break counts as a space.
fn cut_sentences(text: Str) -> List<Line> {
  var lines = List<Line>()
  for rows in text.lines().split_where(row => unicode.trim(row).is_empty()) {
    paragraph = rows.flat_map(row => unicode.words(row)).join(" ")
    var pending = ""
    for sentence in breaks.sentences(paragraph) {
      pending.add(sentence)
      if ends_in_abbreviation(sentence) { continue }
      lines.push(Line { text: pending.trim() })
      pending.clear()
    }

    if not pending.is_empty() { lines.push(Line { text: pending }) }
  }

  lines
}

// Spacing and the way that accents are encoded can't be seen, so they don't tell items apart.
pub fn cut(contents: Str, split: Split = :lines) -> List<Line> {
  text = unicode.nfc(contents.replace("\u{feff}", "").replace("\r\n", "\n").replace("\r", "\n"))
  match split {
    :lines => cut_lines(text)
    :sentences => cut_sentences(text)
  }
}
