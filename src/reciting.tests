// Follows generated keys through recitals and run-throughs, beside a plain model.
import ./schedule { Day, Schedule }
import ./visitor { backspace, card_on, escape, left, right, settled_with }

// Just these words start with an x. The first line and the last are alike.
const verses: [Str] = ["xab xac xad xaf", "<=", "xb xc xd xf xg xh xj xl xm xn", "xab xac xad xaf"]

// What each of those gives the next as its lead-in.
const endings: [Str] = ["xab xac xad xaf", "<=", "…xd xf xg xh xj xl xm xn"]

// `finish` has enough right keys for any line.
table Move  | keys: Str {
  right_key | "x"
  finish    | "xxxxxxxxxx"
  wrong_key | "z"
  tab       | "\t"
  space     | " "
  undo      | backspace
  yes       | "y"
  no        | "n"
  hint      | "h"
  recite    | "r"
  ask       | "?"
  back      | left
  skip      | right
  leave     | escape
  next_day  | ""
}

type Outing = practice | run_through | weak
type Moves = List<Move> where it.size <= 25
type Outings = List<(Outing, Moves)> where it.size <= 4
type Stage = hidden | outlined | reciting | revealed

// What the house and the screen should have, kept from her keys and the ticket's words alone.
type Model {
  schedules: List<Schedule>,
  weak: List<List<Size>>,
  stops: List<Size> = [],
  is_run_through: Bool = false,
  at: Size = 0,
  stage: Stage = :hidden,
  said: Size = 0,
  slips: Set<Size> = Set(),
  answered: Set<Size> = Set(),
  correct: Int = 0,
  recited: Int = 0,
}

fn Model.words(self) -> List<Text> {
  verses[@stops[@at]].words().filter(word => word != "<=").map(word => "{word}")
}

fn Model.arrive(edit self, at: Size) {
  (@at, @said, @slips) = (at, 0, Set())
  recites = @is_run_through and at < @stops.size and not @words().is_empty()
  @stage = if recites { :reciting } else { :hidden }
}

fn Model.answer(edit self, is_recalled: Bool, today: Day) {
  line = @stops[@at]
  @schedules[line] = @schedules[line].after(if is_recalled { :remembered } else { :missed }, today)
  @answered.add(line)
  @arrive(@at + 1)
}

fn Model.make(edit self, move: Move, today: Day) {
  count = @words().size
  is_typing = @stage is :reciting and @said < count
  is_hidden = @stage is :hidden | :outlined
  match move {
    :leave => @at = @stops.size
    :back if (is_typing or is_hidden) and @at > 0 => @arrive(@at - 1)
    :skip if is_typing or is_hidden => @arrive(@at + 1)
    :right_key if is_typing => @said += 1
    :finish if is_typing => @said = count
    :wrong_key | :yes | :no | :hint | :recite | :tab if is_typing => {
      @slips.add(@said)
      if move is :tab { @said += 1 }
    }
    :space | :undo if is_typing => {}
    :space if is_hidden => @stage = :revealed
    :hint if is_hidden => @stage = :outlined
    :recite if @stage is :hidden and count > 0 => @stage = :reciting
    :undo if @stage is :reciting => @stage = :revealed
    :space if @stage is :reciting => {
      @weak[@stops[@at]] = @slips.keys()
      if @is_run_through {
        (@correct, @recited) = (@correct + count - @slips.size, @recited + count)
      }

      @answer(@slips.size * 10 <= count, today)
    }
    :yes | :no if @stage is :revealed => @answer(move is :yes, today)
    else => {}
  }
}

fn Model.on_show(self) -> List<Text> {
  words = @words()
  if @stage is :hidden | :outlined { return [] }
  if @stage is :reciting and @said < words.size { return copy words[..@said] }
  marked = if @stage is :reciting { @slips.keys() } else { copy @weak[@stops[@at]] }
  List.filled_by(words.size, at => if marked.has(at) { "[{words[at]}]" } else { copy words[at] })
}

fn Model.lead_in(self, today: Day) -> Text? {
  line = @stops[@at]
  is_verdict = @stage is :reciting and @said == @words().size
  if line == 0 or is_verdict or @stage is :revealed { return none }
  is_waiting = @schedules[line - 1].due <= today and not @answered.has(line - 1)
  if is_waiting { none } else { "After: {endings[line - 1]}" }
}

fn lead_in_on(screen: Str) -> Text? {
  screen.lines().first_where(row => row.contains("After:")).map(row => card_on(row))
}

// This leaves out an outline and a lead-in.
fn verse_words_on(screen: Str) -> List<Text> {
  rest = screen.lines().filter(row => not row.contains("After:")).join("\n")
  rest.words()
    .filter(word => word.trim_prefix("[").starts_with("x") and not word.has('_'))
    .map(word => "{word}")
}

test "the words on the screen, the reviews and the weak words follow a plain model" (
  outings: Outings,
) {
  var visitor = settled_with(verses.join("\n"))
  var model = Model { schedules: List.filled(4, Schedule { due: 100 }), weak: List.filled(4, []) }
  for (outing, moves) in outings {
    stops = List
      .filled_by(4, line => Size(line))
      .filter(line => outing is not :weak or not model.weak[line].is_empty())
    model = Model {
      ..model,
      stops,
      is_run_through: outing is not :practice,
      answered: Set(),
      correct: 0,
      recited: 0,
    }

    model.arrive(0)
    var screen = visitor.press(["p", "r", "w"][Int(outing)])

    // The ending makes sure that even a few moves often record a recital.
    for move in moves + [:finish, :space, :leave] {
      if model.at == stops.size { break }
      expect screen.contains("stop {model.at + 1} of {stops.size}")
      expect verse_words_on(screen) == model.on_show()
      expect lead_in_on(screen) == model.lead_in(visitor.today)

      if move is :next_day { visitor.today += 1 }
      model.make(move, visitor.today)
      screen = visitor.press(move.keys)
      if screen.contains("swings open") { screen = visitor.press(" ") }
      for line in 0..4 {
        expect visitor.item(line).schedule == model.schedules[line]
        expect visitor.item(line).weak_words == model.weak[line]
      }
    }

    expect screen.contains("{model.correct} of {model.recited} words right") == (model.recited > 0)
    expect visitor.press(escape).contains("THE MEMORY HOUSE")
  }
}
