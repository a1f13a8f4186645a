// Cuts an item into the words that she recites, and says which keys spell them.
import text_search
import unicode

// `spelling` runs from its first letter or digit to its last, and the others have the punctuation
// and spaces around that. Joining an item's words gives its text.
pub data Word { before: Text, spelling: Text, after: Text }

pub fn Word.text(self) -> Text { @before + @spelling + @after }

// Unicode counts two apostrophes as letters, and the stroke that stretches an Arabic word.
fn is_typed(c: Char) -> Bool {
  (unicode.is_letter(c) or unicode.is_digit(c)) and c is not 'ʻ' | 'ʼ' | '\u{640}'
}

fn is_accent(c: Char) -> Bool { unicode.category(c) is :nonspacing_mark | :spacing_mark }
fn is_divider(c: Char) -> Bool { c.is_space() or unicode.category(c) is :dash_punctuation }

fn is_opening(c: Char) -> Bool {
  unicode.category(c) is :open_punctuation | :initial_punctuation
}

pub fn are_in(text: Str) -> Bool { text.chars.any(c => is_typed(c)) }

// A saved house is checked with this and not with `cut`, since it has to be proved not to panic.
pub fn count(text: Str) -> Size {
  unicode.split_where(text, c => is_divider(c)).count(piece => are_in(piece))
}

// Shares what lies between two words. The second gets whatever would hint at it: the space before
// it, a sign or a quote that touches it, and an opening bracket.
fn share(gap: Str) -> (Str, Str) {
  has_space = gap.chars.any(c => c.is_space())
  (apart, _) = unicode.split_suffix_where(gap, c => {
    if has_space { not c.is_space() } else { not is_divider(c) }
  })

  (first, _) = unicode.split_suffix_where(apart, c => c.is_space() or is_opening(c))
  (first, gap[first.size..])
}

pub fn cut(text: Str) -> List<Word> {
  var words = List<Word>()
  var (before, rest) = unicode.split_prefix_where(text, c => not is_typed(c))
  while not rest.is_empty() {
    (piece, tail) = unicode.split_prefix_where(rest, c => not is_divider(c))
    (spelling, closing) = unicode.split_suffix_where(piece, c => not (is_typed(c) or is_accent(c)))
    (gap, next) = unicode.split_prefix_where(tail, c => not is_typed(c))
    (after, opening) = if next.is_empty() { (gap, "") } else { share(gap) }
    words.push(Word { before, spelling, after: closing + after })
    (before, rest) = (opening, next)
  }

  words
}

// What comes before the last `count` words, and before any punctuation that's joined to them.
fn before_last(text: Str, count: Size) -> Str {
  var rest = text
  for _ in 0..count {
    (to_last_letter, _) = unicode.split_suffix_where(rest, c => not is_typed(c))
    rest = unicode.split_suffix_where(to_last_letter, c => not is_divider(c)).0
  }

  rest
}

// `shown` is all of the text, or an ellipsis and then its end.
pub spec fn is_end_of(shown: Str, text: Str) -> Bool {
  shown == text or shown.strip_prefix("…") is some(end) and text.ends_with(end)
}

// The last `count` words with their punctuation, and an ellipsis in front if there are more.
pub fn ending(text: Str, count: Size) -> Text {
  claim is_end_of(result, text)

  if not are_in(before_last(text, count)) { return text }

  // A line may be huge, so this cuts just the words that are kept and the one before them.
  from = before_last(text, count + 1).size
  left_out = from + cut(text[from..])[0].text().size
  (space, _) = unicode.split_prefix_where(text[left_out..], c => c.is_space())
  "…" + text[left_out + space.size..]
}

// A character without its case or accent. Punctuation has no key, and œ has two.
pub fn keys_for(c: Char) -> List<Char> {
  if is_typed(c) { text_search.fold("{c}").char_list() } else { [] }
}

pub fn Word.keys(self) -> List<Char> { @spelling.char_list().flat_map(c => keys_for(c)) }

pub fn Word.has_digit(self) -> Bool { @spelling.chars.any(c => unicode.is_digit(c)) }

// The word as far as the last letter that its first `typed` keys spell.
pub fn Word.beginning(self, typed: Size) -> Text {
  var shown = "", held_back = copy @before, needed = 0
  for c in @spelling.chars {
    needed += keys_for(c).size
    if needed > typed { break }
    held_back.push_char(c)
    if is_typed(c) or is_accent(c) { shown.add(replace(edit held_back, "")) }
  }

  shown
}
