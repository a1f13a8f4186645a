import json
import ./house { House }
import ./item { Item }
import ./landmarks { Landmark, look_of }
import ./schedule { Answer, Schedule }
import ./visitor { Visitor, down, escape, left, right, up, visitor_with }
import ./walk

const planets = "1. Mercury\n2. Venus\n3. Earth\n4. Mars\n5. Jupiter"

// She has placed the five planets, and is outside again.
fn settled_visitor() -> Visitor {
  var visitor = visitor_with(planets)
  expect visitor.press("\r     ").contains("5 placed")
  visitor
}

test "an empty house says how to begin" {
  var visitor = visitor_with("")
  expect visitor.press("\r").contains("The house is empty")
}

test "the first walk shows each item at its landmark" {
  var visitor = visitor_with(planets)
  expect visitor.press("").contains("0 to recall, 5 new")
  first = visitor.press("\r")
  expect first.contains("1. Mercury") and first.contains("pink fireplace too hot to touch")
  expect first.contains("The Drowsy Gallery")
  expect visitor.press(" ").contains("2. Venus")
}

test "a later walk asks before it reveals, and takes no answer until then" {
  var visitor = settled_visitor()
  question = visitor.press("\r")
  expect question.contains("What belongs here?") and not question.contains("Mercury")
  expect visitor.press("yn") == question
  expect visitor.press(" ").contains("Mercury")
}

test "recalling everything opens every door until tomorrow" {
  var visitor = settled_visitor()
  expect visitor.press("\r y y y y").contains("the door swings open")
  expect visitor.press("  y ").contains("Every door is open. Your next walk is tomorrow.")
  visitor.today += 1
  expect visitor.press("").contains("5 to recall, 0 new")
}

test "a miss keeps the door shut, and is on the next walk" {
  var visitor = settled_visitor()
  expect visitor.press("\r y n y y").contains("stayed shut")
  expect visitor.press(" y ").contains("1 to recall, 0 new")
  expect visitor.press("\r ").contains("Venus")
}

test "what she skips or leaves unanswered stays due" {
  var visitor = settled_visitor()
  expect visitor.press("\r{right}{right}{left} ").contains("Venus")
  expect visitor.press(escape).contains("5 to recall, 0 new")
}

test "an item that's too long for its card can be scrolled" {
  var visitor = visitor_with("{"word ".repeat(600)} finis")
  expect not visitor.press("\r").contains("finis")
  expect visitor.press("\x1b[6~".repeat(20)).contains("finis")
  expect visitor.press(up.repeat(50)).contains("Something new")
  expect visitor.press(down.repeat(50)).contains("finis")
}

test "her reminder is the first hint, and an outline is the second" {
  var visitor = visitor_with("Mercury\nVenus")
  expect visitor.press("\r\rquick silver, hot\r").contains("Venus")
  expect not visitor.press(" \r").contains("silver")
  first = visitor.press("h")
  expect first.contains("quick silver, hot") and not first.contains("M______")
  expect visitor.press("h").contains("M______")

  // Venus has no reminder.
  expect not visitor.press(" y").contains("V____")
  expect visitor.press("h").contains("V____")
}

test "a reminder can be changed once the item is revealed" {
  var visitor = settled_visitor()
  _ = visitor.press("\r\r")
  expect visitor.app.draft is none
  expect visitor.press(" \rwings\r").contains("Your reminder: wings")
  expect visitor.press("\r on heels\r").contains("Your reminder: wings on heels")
  expect visitor.press("\r never mind{escape}").contains("Did you have it?")
  expect visitor.app.house.items[1].reminder == "wings on heels"
}

// Counts a space as her try at a stop, until she moves from there. The try lets that item be a
// lead-in for the rest of the walk, and for as long as it isn't due.
test "whatever she presses, a placed item is hidden until she has had her try" (choices: List<u8>) {
  var visitor = visitor_with("Mercury\nVenus\nEarth")
  _ = visitor.press("\r  {escape}")
  var tried_at: Size? = none, tried_on_walk = Set<Text>()
  for choice in choices.first_items(40) {
    before = visitor.app.tour?.at
    keys = [" ", " ", "\r", "y", "n", "h", "p", escape, left, right][choice % 10]
    screen = visitor.press(keys)
    after = visitor.app.tour?.at
    if after != before { tried_at = none } else if keys == " " { tried_at = after }
    if after is none { tried_on_walk = Set() }
    for _, item in visitor.app.house.items {
      lead_in = "After: {item.text}"
      if screen.contains(lead_in) {
        expect item.is_new() or not item.is_due(visitor.today) or tried_on_walk.has(item.text)
      }

      if screen.replace(lead_in, "").contains(item.text) {
        tour = visitor.app.tour else panic("an item shows outside")
        expect tour.item(visitor.app.house) == item and (item.is_new() or tried_at == tour.at)
        if not item.is_new() { tried_on_walk.add(item.text) }
      }
    }
  }
}

test "practice passes every line of the chosen list, due or not" {
  var visitor = settled_visitor()
  _ = visitor.press("\r y y y y  y ")
  visitor.app.load("colors", "red")
  expect visitor.press("{up}{up}p").contains("red")
  expect visitor.press(" {down}{down}p").contains("stop 1 of 5")
  expect visitor.press(" y n y y y").contains("4 recalled, 1 missed")
  expect visitor.press("").contains("2 to recall, 0 new")
}

test "a list is removed after a question, and comes back as it was" {
  var visitor = settled_visitor()
  before = visitor.app.house
  expect visitor.press("x").contains("Remove planets?")
  expect visitor.press("\rn").contains("5 to recall")
  expect visitor.press("xy").contains("The house is empty")
  visitor.app.load("planets", planets)
  expect visitor.app.house.floors == before.floors and visitor.app.house.items == before.items
  expect visitor.press("").contains("5 to recall")
}

test "a room shows its landmarks, and its door swings open" {
  var visitor = settled_visitor()
  shut = visitor.press("\r")
  expect shut.contains("||(()))||") and shut.count("  ?  ") == 4 and shut.contains("║o║║║║")
  expect visitor.press(" y y y y").contains("║o║║║║")
  for _ in 0..5 {
    visitor.session.advance(120ms)
    _ = visitor.press("")
  }

  expect visitor.press("").contains("║    ║") and visitor.press("").count("✓") == 4
}

test "a room that's left gathers dust, and then cobwebs" {
  var visitor = settled_visitor()
  var dust = List<Int>()
  for day in [100, 101, 104, 114] {
    visitor.today = day
    _ = visitor.press(escape)
    dust.push(visitor.press("\r").count("░"))
    expect visitor.press("").contains(`/\o/\`) == (day == 114)
  }

  expect 0 == dust[0] < dust[1] < dust[2] < dust[3]
}

test "a walk works on a screen of any size" {
  var visitor = visitor_with(planets, size: (each(1, 30, 80, 200), each(1, 12, 22, 70)))
  _ = visitor.press("\r\rhot\r    \rhh y y y y  y ")
  expect walk.todays_walk(visitor.app.house, visitor.today).is_empty()
}

test "from outside, each room's window shows how it's doing" {
  var visitor = visitor_with(planets)
  expect visitor.press("").contains("╳╳│╳╳  ╳╳│╳╳")
  expect visitor.press("\r     ").contains("▓▓│▓▓  ▓▓│▓▓")
  screen = visitor.press("\r y y y y  n")
  expect screen.contains("██│██  ░░│░░") and screen.contains("5 items, 1 due")
}

test "every floor of a tall house can be reached" {
  var visitor = visitor_with("")
  for number in 0..10 { visitor.app.load("list {number}", "fact\n".repeat(300)) }

  expect visitor.press("").contains("↓ 7 more")
  for number in reverse 0..9 { expect visitor.press(down).contains("▸ list {number}") }
  expect visitor.press(down).contains("↑ 7 more")
}

test "a corrected line is shown again at its landmark, with its reminder" {
  var visitor = visitor_with("Mercruy\nVenus")
  _ = visitor.press("\r\rwinged heels\r ")
  visitor.app.load("planets", "Mercury\nVenus")
  expect visitor.press("").contains("0 added, 1 kept, 0 put away, 1 corrected.")
  screen = visitor.press("\r")
  expect screen.contains("Mercury") and screen.contains("winged heels")
  expect screen.contains("pink fireplace")
}

table Monarch | text: Str {
  sixth       | "Henry VI"
  seventh     | "Henry VII"
  eighth      | "Henry VIII"
  mary        | "Mary I"
  second_mary | "Mary II"
  anne        | "Anne"
}

// If the new version has nothing in common with the list, she removes the list first.
fn App.replace(edit self, name: Str, contents: Str) {
  @load(name, contents) catch _ {
    @remove_list(@house.find_floor(name) else panic("a new list was refused"))
    @load(name, contents)
  }
}

test "however alike the lines are, one that stays in the list keeps its item" (
  versions: List<List<Monarch>>,
) {
  var app = App.new(House.new(7)), previous = Map<Text, Size>()
  for version in versions {
    texts = Set.of(version.map(monarch => "{monarch.text}")).keys()
    app.replace("monarchs", texts.join("\n"))
    route = app.house.floors[0].route
    expect route.map(landmark => app.house.items[landmark].text) == texts
    current = Map.of(route, landmark => (app.house.items[landmark].text, landmark))
    for text, landmark in current { expect (previous.get(text) else landmark) == landmark }
    previous = current
  }
}

// What she should have done to an item, kept from the keys and the screen alone.
data Noted { schedule: Schedule? = none, reminder: Text = "" }

type Move = remember | miss | hint | write | skip | back | leave | next_day
type Moves = List<Move> where it.size <= 30

// The lines of both lists, in order. Each is found on the screen by its label, since two have the
// same text.
const facts: [Str] = ["1. Mercury", "2. Venus", "3. Mercury", "4. Mars", "5. Earth", "6. red"]

fn waiting(noted: [Noted], today: Day) -> List<Size> {
  List
    .filled_by(noted.size, at => Size(at))
    .filter(at => (noted[at].schedule?.due else today) <= today)
}

test "the screen shows each stop in turn, and her keys change just the item that's shown" (
  moves: Moves,
) {
  var visitor = visitor_with(facts[..5].join("\n"))
  visitor.app.load("colors", facts[5])
  homes = visitor.app.house.floors.flat_map(floor => copy floor.route)
  var noted = List.filled(facts.size, Noted {}), stops = List<Size>(), at = 0

  // The second time round, she starts with what the first has left.
  for move in moves + moves {
    if at == stops.size {
      (stops, at) = (waiting(noted, visitor.today), 0)
      if stops.is_empty() {
        visitor.today += 1
        continue
      }

      _ = visitor.press("\r")
    }

    edit item = noted[stops[at]]
    screen = visitor.press("")
    expect screen.contains("stop {at + 1} of {stops.size}")
    expect screen.contains(look_of(7, homes[stops[at]]).name())
    expect facts.filter(fact => screen.contains(fact))
      == facts[stops[at]..].first_items(Int(item.schedule is none))

    match move {
      :remember | :miss | :write => {
        if item.schedule is not none {
          revealed = visitor.press(" ")
          expect facts.filter(fact => revealed.contains(fact)) == [facts[stops[at]]]
        }

        if move is :write { item.reminder.add("z") }
        writing = if move is :write { "\rz\r" } else { "" }
        if item.schedule is some(before) {
          answer: Answer = if move is :miss { :missed } else { :remembered }
          item.schedule = before.after(answer, visitor.today)
          if visitor.press("{writing}{if move is :miss { "n" } else { "y" }}")
              .contains("swings open") {
            _ = visitor.press(" ")
          }
        } else {
          item.schedule = Schedule { due: visitor.today }
          _ = visitor.press(if move is :write { writing } else { " " })
        }

        at += 1
      }
      :hint => _ = visitor.press("h")
      :skip => {
        _ = visitor.press(right)
        at += 1
      }
      :back => {
        _ = visitor.press(left)
        at = max(at - 1, 0)
      }
      :leave => {
        _ = visitor.press(escape)
        at = stops.size
      }
      :next_day => visitor.today += 1
    }

    expect (visitor.app.tour is none) == (at == stops.size)
    expect noted == homes.map(landmark => {
      Item { schedule, reminder, .. } = visitor.app.house.items[landmark]
      Noted { schedule, reminder }
    })
  }
}

fn App.load_monarchs(edit self, name: Str, monarchs: [Monarch]) -> List<Landmark> {
  @replace(name, monarchs.map(monarch => monarch.text).join("\n"))
  floor = @house.find_floor(name) else panic("it was just loaded")
  @house.floors[floor].route
}

test "with repeats and near misses, a corrected item is walked, and the house reads back" (
  versions: List<(Bool, List<Monarch>)>,
) {
  var app = App.new(House.new(7))
  for (is_upstairs, monarchs) in versions {
    before = app.house.items
    route = app.load_monarchs(if is_upstairs { "up" } else { "down" }, monarchs)
    for landmark, item in before {
      expect app.house.items[landmark] == item or route.has(landmark)
    }

    // Loading the same file again changes nothing.
    loaded = app.house
    _ = app.load_monarchs(if is_upstairs { "up" } else { "down" }, monarchs)
    expect app.house == loaded
    expect json.decode_saved<House>(json.encode(loaded)) == loaded
  }
}

test "she can see which list she's choosing after loading sixty" {
  var visitor = visitor_with("")
  for number in 0..60 { visitor.app.load("spanish lesson {number}", "fact") }

  expect visitor.press(down).contains("▸ spanish lesson 58")
}

test "however many lists were loaded, each key that chooses one shows it" (
  count: u8,
  climbs: Bool,
) {
  var visitor = visitor_with("")
  for number in 0..=Int(count) + 1 { visitor.app.load("lesson {number}", "fact") }

  expect visitor.press("").contains("lesson 0: 1 added")
  chosen = Int(count) + Int(climbs)
  expect visitor.press(if climbs { up } else { down }).contains("▸ lesson {chosen} ")
}
