// One try at typing an item from memory.
import ./schedule { Answer }
import ./words { Word }

// In an item this short, one letter can't tell Mars from Mercury.
const longest_short_item = 3

// One slip is forgiven for this many words.
const words_per_slip = 10

pub type Recital {
  pub readonly words: List<Word>,
  pub readonly done: Size = 0,          // how many words she has typed or been given
  pub readonly typed: Size = 0,         // how many keys of the next one she has got right
  pub readonly slips: List<Size> = [],  // positions in `words`
  pub readonly was_wrong: Bool = false,
}
  claim @done <= @words.size
  // A word is a slip only once, and only after she has come to it.
  claim every slip in @slips { slip <= @done and slip < @words.size }
  claim every at in 1..@slips.size { @slips[at - 1] < @slips[at] }
  claim every method { @words == old @words }

pub fn Recital.new(text: Str) -> Recital { Recital { words: words.cut(text) } }

pub fn Recital.is_finished(self) -> Bool { @done == @words.size }

// The keys that she has still to type for the word that she's at.
pub fn Recital.wanted(self) -> List<Char> {
  require not @is_finished()

  word = @words[@done]
  is_in_full = @words.size <= longest_short_item or word.has_digit()
  keys = word.keys()
  copy keys[@typed..if is_in_full { keys.size } else { 1 }]
}

// The word that she was at in `before` is a slip, and the others are as they were.
spec fn Recital.has_slipped(self, before: Recital) -> Bool {
  every word: Size {
    @slips.has(word) == (before.slips.has(word) or word == before.done)
  }
}

fn Recital.slip(edit self) {
  require not @is_finished()

  claim @has_slipped(old self) and self == Recital { ..old self, slips: @slips }

  if @slips.last() != @done { @slips.push(@done) }
}

fn Recital.finish_word(edit self) {
  require not @is_finished()

  @done += 1
  @typed = 0
  @was_wrong = false
}

// A key such as œ stands for two, and is right if the word needs only the first of them.
pub fn Recital.press(edit self, key: Char) {
  require not @is_finished()

  spec given = words.keys_for(key)
  spec needed = (old self).wanted()
  claim if given.is_empty() {
    self == old self
  } else if given.first_items(needed.size) != needed.first_items(given.size) {
    @was_wrong and @has_slipped(old self) and @done == old @done and @typed == old @typed
  } else if given.size < needed.size {
    self == Recital { ..old self, typed: old @typed + given.size, was_wrong: false }
  } else {
    self == Recital { ..old self, done: old @done + 1, typed: 0, was_wrong: false }
  }

  (keys, wanted) = (words.keys_for(key), @wanted())
  if keys.is_empty() { return }
  @was_wrong = keys.first_items(wanted.size) != wanted.first_items(keys.size)
  if @was_wrong {
    @slip()
  } else if keys.size < wanted.size {
    @typed += keys.size
  } else {
    @finish_word()
  }
}

pub fn Recital.give_word(edit self) {
  require not @is_finished()

  claim @has_slipped(old self) and @done == old @done + 1 and @typed == 0

  @slip()
  @finish_word()
}

// All that she may see of the item so far.
pub fn Recital.shown(self) -> Text {
  said = @words[..@done].map(word => word.text()).join("")
  if @typed == 0 { said } else { said + @words[@done].beginning(@typed) }
}

pub fn Recital.verdict(self) -> Answer {
  claim (result is :remembered) == (@slips.size * 10 <= @words.size)

  if @slips.size <= @words.size / words_per_slip { :remembered } else { :missed }
}
