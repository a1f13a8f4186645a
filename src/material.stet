// Cuts plain text into the things to be learned.
import unicode

// `label` is the bullet or number that came before the text, if any. It's kept apart so that
// renumbering a list doesn't make its lines look new.
pub data Line { text: Text, label: Text = "" }

fn is_label(word: Str) -> Bool {
  if word is "-" | "*" | "•" { return true }
  digits = word.strip_suffix(".") else word.strip_suffix(")") else return false
  not digits.is_empty() and digits.bytes.all(byte => byte.is_digit())
}

fn line_of(words: [Str]) -> Line {
  if words.size > 1 and is_label(words[0]) {
    Line { text: words[1..].join(" "), label: words[0] }
  } else {
    Line { text: words.join(" ") }
  }
}

// Spacing and the way that accents are encoded can't be seen, so they don't tell lines apart.
pub fn cut(contents: Str) -> List<Line> {
  text = unicode.nfc(contents.replace("\u{feff}", "").replace("\r\n", "\n").replace("\r", "\n"))
  var lines = List<Line>()
  for row in text.lines() {
    words = unicode.words(row)
    if not words.is_empty() { lines.push(line_of(words)) }
  }

  lines
}
