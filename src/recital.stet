// One try at typing an item from memory.
import ./schedule { Answer }
import ./words { Word }

// In an item this short, one letter can't tell Mars from Mercury.
const longest_short_item = 3

// One slip is forgiven for this many words.
const words_per_slip = 10

pub type Recital {
  pub readonly words: List<Word>,
  pub readonly done: Size = 0,          // how many words she has typed or been given
  pub readonly typed: Size = 0,         // how many keys of the next one she has got right
  pub readonly slips: List<Size> = [],  // positions in `words`
  pub readonly was_wrong: Bool = false,
}
  claim @done < @words.size or (@done == @words.size and @typed == 0)
  // A word is a slip only once, and only after she has come to it.
  claim every slip in @slips { slip <= @done and slip < @words.size }
  claim every at in 1..@slips.size { @slips[at - 1] < @slips[at] }
  claim every method { @words == old @words }

pub fn Recital.new(text: Str) -> Recital { Recital { words: words.cut(text) } }

pub spec fn Recital.is_fresh(self) -> Bool { @done == 0 and @typed == 0 and @slips.is_empty() }

pub fn Recital.is_finished(self) -> Bool { @done == @words.size }

// The keys that she has still to type for the word that she's at.
pub fn Recital.wanted(self) -> List<Char> {
  require not @is_finished()

  word = @words[@done]
  is_in_full = @words.size <= longest_short_item or word.has_digit()
  keys = word.keys()
  copy keys[@typed..if is_in_full { keys.size } else { 1 }]
}

// The word that she was at in `before` is a slip, and the others are as they were.
spec fn Recital.has_slipped(self, before: Recital) -> Bool {
  every word: Size {
    @slips.has(word) == (before.slips.has(word) or word == before.done)
  }
}

fn Recital.slip(edit self) {
  require not @is_finished()

  claim @has_slipped(old self) and self == Recital { ..old self, slips: @slips }

  if @slips.last() != @done { @slips.push(@done) }
}

fn Recital.finish_word(edit self) {
  require not @is_finished()

  @done += 1
  @typed = 0
  @was_wrong = false
}

// Punctuation does nothing, a wrong key only makes a slip, and a right one makes none.
pub spec fn Recital.has_taken(self, key: Char, before: Recital) -> Bool {
  (given, needed) = (words.keys_for(key), before.wanted())
  if given.is_empty() {
    self == before
  } else if given.first_items(needed.size) != needed.first_items(given.size) {
    @was_wrong and @has_slipped(before) and @done == before.done and @typed == before.typed
  } else if given.size < needed.size {
    @slips == before.slips and @done == before.done and @typed == before.typed + given.size
  } else {
    @slips == before.slips and @done == before.done + 1 and @typed == 0
  }
}

pub spec fn Recital.has_given_word(self, before: Recital) -> Bool {
  @has_slipped(before) and @done == before.done + 1 and @typed == 0
}

// A key such as œ stands for two, and is right if the word needs only the first of them.
pub fn Recital.press(edit self, key: Char) {
  require not @is_finished()

  claim @has_taken(key, old self)

  (keys, wanted) = (words.keys_for(key), @wanted())
  if keys.is_empty() { return }
  @was_wrong = keys.first_items(wanted.size) != wanted.first_items(keys.size)
  if @was_wrong {
    @slip()
  } else if keys.size < wanted.size {
    @typed += keys.size
  } else {
    @finish_word()
  }
}

pub fn Recital.give_word(edit self) {
  require not @is_finished()

  claim @has_given_word(old self)

  @slip()
  @finish_word()
}

// All that she may see of the item so far.
pub fn Recital.shown(self) -> Text {
  said = @words[..@done].map(word => word.text()).join("")
  if @typed == 0 { said } else { said + @words[@done].beginning(@typed) }
}

// The words that she hasn't begun make no difference to what she sees, nor does their number.
pub proof fn shows_nothing_ahead(a: Recital, b: Recital) {
  require a.done == b.done and a.typed == b.typed and a.words[..a.done] == b.words[..b.done]
  require a.typed == 0 or a.words.get(a.done) == b.words.get(b.done)

  claim a.shown() == b.shown()
}

pub fn Recital.verdict(self) -> Answer {
  claim (result is :remembered) == (@slips.size * 10 <= @words.size)

  if @slips.size <= @words.size / words_per_slip { :remembered } else { :missed }
}
