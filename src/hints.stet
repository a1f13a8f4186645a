// The help that she can ask for before an item is revealed.
import unicode
import ./item { Item }

// Each includes the one before it.
pub type Hint = nothing | reminder | outline

pub fn Hint.next(self, item: Item) -> Hint {
  if self is :nothing and not item.reminder.is_empty() { :reminder } else { :outline }
}

fn is_part_of_word(grapheme: Str) -> Bool {
  grapheme.chars.any(c => unicode.is_letter(c) or unicode.is_digit(c))
}

// Blanks out all but the first letter of each word. A word of one letter is blanked too, since
// it would be given away.
pub fn outline(text: Str) -> Text {
  graphemes = unicode.graphemes(text).list()
  in_word = graphemes.map(grapheme => is_part_of_word(grapheme))
  if not in_word.has(true) { return "_".repeat(graphemes.size) }

  var blanked = ""
  for at, grapheme in graphemes {
    starts_longer_word = in_word.get(at - 1) != true and in_word.get(at + 1) == true
    blanked.add(if in_word[at] and not starts_longer_word { "_" } else { grapheme })
  }

  blanked
}

expect outline("I have a dream, today!") == "_ h___ _ d____, t____!"
expect outline("Ça fait 1066") == "Ç_ f___ 1___"
expect outline("水") == "_" and outline("<=") == "__"

test "an outline never gives the whole item away" (text: Text) {
  expect outline(text) != text or text.is_empty() or text.contains("_")
}
