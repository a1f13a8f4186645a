// Cuts plain text into the things to be learned.
import unicode

pub type Split = lines | sentences

// `label` is the bullet or number that came before the text, if any. It's kept apart so that
// renumbering a list doesn't make its lines look new.
pub data Line { text: Text, label: Text = "" }

const label_marks = ascii_set(".)")

// Returns "" for a bullet.
pub fn number_in(label: Str) -> Text {
  if label.bytes.any(byte => byte.is_digit()) { label.trim_chars(label_marks) } else { "" }
}

pub fn texts_of(lines: [Line]) -> List<Text> { lines.map(line => line.text) }

fn is_label(word: Str) -> Bool {
  if word is "-" | "*" | "•" { return true }
  digits = word.strip_suffix(".") else word.strip_suffix(")") else return false
  not digits.is_empty() and digits.bytes.all(byte => byte.is_digit())
}

fn line_of(words: [Str]) -> Line {
  if words.size > 1 and is_label(words[0]) {
    Line { text: words[1..].join(" "), label: words[0] }
  } else {
    Line { text: words.join(" ") }
  }
}

fn cut_lines(text: Str) -> List<Line> {
  var lines = List<Line>()
  for row in text.lines() {
    words = unicode.words(row)
    if not words.is_empty() { lines.push(line_of(words)) }
  }

  lines
}

fn is_abbreviation(word: Str) -> Bool {
  stem = word.strip_suffix(".") else return false
  is_initial = stem.size == 1 and stem[0] is 'A'..='Z' and stem != "I"
  is_initial or stem is "Mr" | "Mrs" | "Ms" | "Dr" | "Prof" | "St"
}

fn ends_sentence(word: Str, next: Str) -> Bool {
  (unquoted, _) = unicode.split_suffix_where(word, c => c is '"' | '\'' | '”' | '’' | '»' | ')')
  has_stop = unquoted.char_list().last() is some('.' | '!' | '?' | '…')
  goes_on = next.chars.first() is some(c) and unicode.is_lower(c)
  has_stop and not goes_on and not is_abbreviation(word)
}

// A blank line always ends a sentence, and any other line break counts as a space.
fn cut_sentences(text: Str) -> List<Line> {
  var lines = List<Line>()
  for rows in text.lines().split_where(row => unicode.trim(row).is_empty()) {
    var words = List<Str>(), row_starts = Set<Size>()
    for row in rows {
      row_starts.add(words.size)
      words += unicode.words(row)
    }

    var start = 0, label = ""
    for end in 1..=words.size {
      if end < words.size and not ends_sentence(words[end - 1], words[end]) { continue }

      // A number such as "3." that opens a row reads as a sentence, but only labels the next one.
      sentence = words[start..end].join(" ")
      if is_label(sentence) and row_starts.has(start) and label.is_empty() and end < words.size {
        label = sentence
      } else {
        lines.push(Line { text: sentence, label: replace(edit label, "") })
      }

      start = end
    }
  }

  lines
}

// Spacing and the way that accents are encoded can't be seen, so they don't tell items apart.
pub fn cut(contents: Str, split: Split = :lines) -> List<Line> {
  text = unicode.nfc(contents.replace("\u{feff}", "").replace("\r\n", "\n").replace("\r", "\n"))
  lines = match split {
    :lines => cut_lines(text)
    :sentences => cut_sentences(text)
  }

  // A zero-width character isn't a space, but alone it's nothing to learn either.
  lines.filter(line => not line.text.is_blank())
}
