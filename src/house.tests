import random
import ./material

fn House.texts(self, floor: Size) -> List<Text> {
  @floors[floor].route.map(landmark => @items[landmark].text)
}

test "a list that's loaded again under its name stays on its floor" {
  var house = House.new(0)
  expect house.load("planets", material.cut("Mercury\nEarth")) == 0
  expect house.load("colors", material.cut("red")) == 1
  expect house.load("planets", material.cut("Mercury\nVenus\nEarth")) == 0
  expect house.texts(0) == ["Mercury", "Venus", "Earth"] and house.texts(1) == ["red"]
}

test "renumbering a list moves nothing" {
  var house = House.new(0)
  _ = house.load("planets", material.cut("1. Venus\n2. Earth"))
  _ = house.load("planets", material.cut("1. Mercury\n2. Venus\n3. Earth"))
  expect house.floors[0].route == [0, 1, 3] and house.floors[0].labels == ["1.", "2.", "3."]
}

test "a line that comes back has its reminder and its reviews" {
  var house = House.new(0)
  _ = house.load("planets", material.cut("Mercury\nVenus"))
  house.place(3, 100)
  house.set_reminder(3, "a flytrap")
  house.record(3, :remembered, 100)
  _ = house.load("planets", material.cut("Mercury"))
  _ = house.load("planets", material.cut("Venus\nMercury"))
  expect house.floors[0].route == [3, 1]
  expect house.items[3].reminder == "a flytrap" and house.items[3].schedule?.due == 101
}

type Word = ant | bee | cow | dog | eel | fox

test "a line has the same landmark in every version of its list" (
  versions: List<(Bool, List<Word>)>,
) {
  var house = House.new(0), first_seen = Map<Text, Landmark>()
  for (is_upstairs, words) in versions {
    name = if is_upstairs { "up" } else { "down" }
    texts = Set.of(words.map(word => "{word.name}")).keys()
    floor = house.load(name, texts.map(text => Line { text }))
    expect house.texts(floor) == texts
    for at, landmark in house.floors[floor].route {
      expect first_seen.get_or_insert("{name} {texts[at]}", landmark) == landmark
    }
  }

  expect Set.of(first_seen.values()).size == first_seen.size
}

test "adding lines around repeated ones keeps the old landmarks in their order" (
  lines: List<(Word, Bool)>,
) {
  var house = House.new(0)
  first = lines.filter(((_, is_added)) => not is_added)
  _ = house.load("song", first.map(((word, _)) => Line { text: word.name }))
  before = house.floors[0].route
  _ = house.load("song", lines.map(((word, _)) => Line { text: word.name }))
  expect house.floors[0].route.filter(landmark => before.has(landmark)) == before
}

// Loads a version of the song, with a line for each letter, and returns its route.
fn House.sing(edit self, letters: Str) -> List<Landmark> {
  floor = @load("song", letters.char_list().map(letter => Line { text: "{letter}" }))
  @floors[floor].route
}

// Loads each version in turn, and returns the last route.
fn route_after(versions: [Str]) -> List<Landmark> {
  var house = House.new(0)
  for version in versions { _ = house.sing(version) }
  house.floors[0].route
}

test "each copy of a refrain has its own landmark when the whole list comes back" {
  expect route_after(["ARBRCR", "AR", "ARCR", "ARBRCR"]) == [1, 3, 5, 7, 9, 11]
  expect route_after(["ARBRCR", "BR", "R", "ARB", "ARBRCR"]) == [1, 3, 5, 7, 9, 11]
}

test "the whole list is the latest one, with its added and moved lines" {
  expect route_after(["ARBR", "ARXRBR", "XR", "ARXRBR"]) == route_after(["ARBR", "ARXRBR"])
  expect route_after(["ARBRCR", "CRARBR", "AR", "CRARBR"]) == [9, 11, 1, 3, 5, 7]
}

test "a house that was saved without full routes gets its refrains back" {
  var house = json.decode_saved<House>(
    `{"seed":1,"floors":[{"name":"song","route":[1,3],"labels":["",""]}],"items":[`
      + `[1,{"floor":0,"text":"A"}],[3,{"floor":0,"text":"R"}],[5,{"floor":0,"text":"B"}],`
      + `[7,{"floor":0,"text":"R"}],[9,{"floor":0,"text":"C"}],[11,{"floor":0,"text":"R"}]]}`
  )
  _ = house.sing("ARCR")
  expect house.sing("ARBRCR") == [1, 3, 5, 7, 9, 11]
}

test "a refrain comes back with its verse" {
  expect route_after(["ARBRCR", "AR", "ARCR"]) == [1, 3, 9, 11]
  expect route_after(["ARBRCR", "AR", "BR"]) == [5, 7]
  expect route_after(["ARBRCR", "AR", "CRAR"]) == [9, 11, 1, 3]
  expect route_after(["RARBRC", "C", "RC"]) == [9, 11]
}

test "a refrain comes back although other lines have come and gone" {
  expect route_after(["ARBRCR", "AR", "ARCRX", "YARBRCR"])[1..] == [1, 3, 5, 7, 9, 11]
  expect route_after(["ARBRCRZ", "ARBRCR", "AR", "ARCR", "ARBRCR"]) == [1, 3, 5, 7, 9, 11]
}

test "a copy that she's using isn't traded for one that was put away" {
  expect route_after(["ARBRCR", "BR", "R", "ARB"]) == [1, 7, 5]
  expect route_after(["ARBRCXY", "ABRCX", "ARCX", "ARCY"]) == [1, 7, 9, 13]
}

// The model knows which copy each line is. `kept` says which parts of the song are in a version.
fn only_kept<T: Copy>(parts: [List<T>], kept: u8) -> List<T> {
  var chosen = List<T>()
  for at, part in parts {
    if (kept >> at) & 1 == 1 { chosen.extend(part) }
  }

  chosen
}

test "whichever verses she keeps, each has its own refrain" (versions: List<u8>) {
  refrain = each("R", "RS", "RSR")
  verses = ["A", "B", "C", "D", "E"].map(verse => "{verse}{refrain}".char_list())
  var house = House.new(0)
  homes = house.sing(only_kept(verses, 31).map(letter => "{letter}").join(""))
  for kept in versions {
    route = house.sing(only_kept(verses, kept).map(letter => "{letter}").join(""))
    expect route == only_kept(homes.chunks(refrain.size + 1).map(verse => copy verse), kept)
  }
}

// Z is dropped for good, so the song is no longer the whole of its full route.
test "however a song is cut down, it comes back as it was" (versions: List<u8>) {
  song = each("ARBRCRDR", "RARBRCRD", "RSRSRSRS", "RRRRARRR", "ARSRBSRR")
  var house = House.new(0)
  _ = house.sing("{song[..3]}Z{song[3..]}")
  first = house.sing(song)
  letters = song.char_list().map(letter => List.filled(1, "{letter}"))
  for kept in versions { _ = house.sing(only_kept(letters, kept).join("")) }
  expect house.sing(song) == first
}

type Letter = a | b | r | s

fn spelled(letters: [Letter]) -> Text { letters.map(letter => letter.name).join("") }

test "after any edits, adding lines puts none away, and removing lines moves none" (
  earlier: List<List<Letter>>,
  last: List<(Letter, Bool)>,
) {
  var house = House.new(0)
  for version in earlier { _ = house.sing(spelled(version)) }
  longer = spelled(last.map(((letter, _)) => letter))
  shorter = spelled(last.filter(((_, stays)) => stays).map(((letter, _)) => letter))

  before = house.sing(shorter)
  added = house.sing(longer)
  expect before.all(landmark => added.has(landmark))
  left = house.sing(shorter)
  expect added.filter(landmark => left.has(landmark)) == left
  expect house.sing(shorter) == left
}

// A diff of this many changes isn't always the shortest, so it can't be left to decide.
test "a long edit of a list of repeats moves nothing either" {
  var rng = random.new(each(0..3)), longer = "", shorter = ""
  for at in 0..3000 {
    letter = if at == 1500 { "X" } else { ["R", "S", "T"][rng.below(3)] }
    longer.add(letter)
    if rng.below(2) == 0 { shorter.add(letter) }
  }

  var growing = House.new(0), shrinking = House.new(0)
  before = growing.sing(shorter)
  expect growing.sing(longer).filter(landmark => before.has(landmark)) == before
  whole = shrinking.sing(longer)
  left = shrinking.sing(shorter)
  expect whole.filter(landmark => left.has(landmark)) == left
}

test "a verse keeps its refrain when one verse is dropped and another is added" {
  expect route_after(["ARSBRS", "BRSCRS"])[..3] == [7, 9, 11]
  expect route_after(["ARSBRSZ", "ARSBRS", "BRSCRSZ"])[..3] == [7, 9, 11]
}

test "cutting the opening, or adding one, moves none of the rest" {
  expect route_after(["ARBRC", "RC"]) == [7, 9]
  expect route_after(["31415926535", "15926535"]) == [7, 9, 11, 13, 15, 17, 19, 21]
  expect route_after(["RSC", "ARSBRSC"])[4..] == [1, 3, 5]
}

// The verses aren't all loaded first, so one edit can add some, drop some and bring some back.
test "a verse that stays keeps its refrain, whatever comes and goes around it" (
  versions: List<u8>,
) {
  refrain = each("R", "RS", "RSR")
  var house = House.new(0), previous = Map<Text, List<Landmark>>()
  for kept in versions {
    verses =
      only_kept(["A", "B", "C", "D", "E"].map(verse => List.filled(1, "{verse}{refrain}")), kept)
    before = house
    route = house.sing(verses.join(""))
    var current = Map<Text, List<Landmark>>()
    for at, homes in route.chunks(refrain.size + 1) { current[verses[at]] = copy homes }

    // The exception in NOTES.md: every copy is back, and each is where it belongs.
    whole = (before.floors.first()?.full_route else []).filter(landmark => {
      "{refrain}{verses.join("")}".contains(before.items[landmark].text)
    })

    // The verses themselves may be in a new order.
    is_whole = route.chunks(refrain.size + 1).map(verse => copy verse).sorted()
      == whole.chunks(refrain.size + 1).map(verse => copy verse).sorted()
    for verse, homes in current { expect (previous.get(verse) else homes) == homes or is_whole }

    previous = current
  }
}

test "every refrain goes back to its own verse, even if the verses are in a new order" {
  versions = ["ARBRCRER", "ARBRCR", "BRCRDR", "ARER", "ARCRDR", "BRCRDRER"]
  expect route_after(versions) == [5, 7, 9, 11, 12, 3, 13, 15]
}

// `short` is `long` with one unbroken stretch left out.
fn is_one_cut(long: [Landmark], short: [Landmark]) -> Bool {
  any at in 0..=short.size {
    long[..at] == short[..at] and long.last_items(short.size - at) == short[at..]
  }
}

// Several stretches may read the same, so any one of them will do.
test "cutting or adding one passage changes the route in just one place" (
  before: List<Letter>,
  passage: List<Letter>,
  after: List<Letter>,
) {
  (long, short) = (spelled(before + passage + after), spelled(before + after))
  expect is_one_cut(route_after([long]), route_after([long, short]))
  expect is_one_cut(route_after([short, long]), route_after([short]))
}

test "a verse keeps its refrain when the verses that had it before come back" {
  expect route_after(["CRDRER", "BR", "BRCRDRER"])[..2] == route_after(["CRDRER", "BR"])
  expect route_after(["CRER", "DRER", "CR", "CRDR"])[..2] == route_after(["CRER", "DRER", "CR"])
  expect route_after(["ARCR", "BRCRDRER", "ARER", "ARDR"])[..2] == [1, 11]
}

fn House.date(edit self, events: Str) -> List<Landmark> {
  floor = @load("history", material.cut(events))
  @floors[floor].route
}

test "two lines that differ only in their numbers don't trade landmarks" {
  var cut = House.new(0), grown = House.new(0)
  _ = cut.date("1900. Quanta\n1914. War begins\n1939. War begins")
  expect cut.date("1900. Quanta\n1939. War begins") == [1, 5]
  _ = grown.date("1939. War begins")
  expect grown.date("1914. War begins\n1939. War begins") == [0, 1]

  // It's the same when the line that's added takes over a copy that was put away.
  _ = cut.date("1900. Quanta\n1914. War begins\n1939. War begins\n1950. War begins")
  expect cut.date("1939. War begins") == [5]
  expect cut.date("1939. War begins\n1950. War begins")[0] == 5
}

fn timeline(events: [(Int, Letter)]) -> Text {
  events.map(((number, letter)) => "{number}. {letter.name}").join("\n")
}

test "a line whose number and text are unchanged keeps its landmark" (
  events: List<(Letter, Bool)>,
  shrinks: Bool,
) {
  all = List.filled_by(events.size, at => (1900 + at, events[at].0))
  some_of = all.filter(((year, _)) => events[year - 1900].1)
  var house = House.new(0), homes = Map<Int, Landmark>()
  for version in if shrinks { [all, some_of] } else { [some_of, all] } {
    for at, landmark in house.date(timeline(version)) {
      expect homes.get_or_insert(version[at].0, landmark) == landmark
    }
  }
}

test "numbers that only count the lines don't decide which copy is which" (
  events: List<(Letter, Bool)>,
  shrinks: Bool,
) {
  all = events.map(((letter, _)) => letter)
  some_of = events.filter(((_, stays)) => stays).map(((letter, _)) => letter)
  var numbered = House.new(0), plain = House.new(0)
  for version in if shrinks { [all, some_of] } else { [some_of, all] } {
    counted = List.filled_by(version.size, at => (at + 1, version[at]))
    expect numbered.date(timeline(counted)) == plain.sing(spelled(version))
  }
}

// There are few texts and numbers, so lines often share them. A number of 0 stands for a bullet.
type Event = war | peace
type Number = Int where 0 <= it <= 4
data Entry { number: Int, event: Event }

type Edit =
  | add(at: u8, Number, Event)
  | remove(at: u8)
  | move(from: u8, to: u8)
  | renumber(at: u8, Number)
  | go_back(to: u8)

// Each load follows some edits.
type Loads = List<(Edit, Edit?)>

// A list and its house, with what the rules need to know of its past.
type Chronicle {
  house: House,
  versions: List<List<Entry>> = [[]],
  route: List<Landmark> = [],
  last_whole: (List<Entry>, List<Landmark>) = ([], []),
}

fn Chronicle.entries(self) -> List<Entry> { @versions[@versions.size - 1] }

fn Chronicle.load(edit self, entries: [Entry]) {
  // The way that a number or a bullet is written changes with every load, and doesn't matter.
  (bullet, stop) = if @versions.size % 2 == 0 { ("-", ".") } else { ("*", ")") }
  lines = entries.map(entry => Line {
    text: entry.event.name,
    label: if entry.number == 0 { bullet } else { "{entry.number}{stop}" },
  })

  floor = @house.load("history", lines)
  @route = @house.floors[floor].route
  @versions.push(copy entries)
  if @route.size == @house.items.size { @last_whole = (copy entries, @route) }
}

fn Chronicle.edited(self, edits: (Edit, Edit?)) -> List<Entry> {
  var entries = @entries()
  for change in [some(edits.0), edits.1].filter_map(change => change) {
    size = entries.size
    match change {
      :add(at, number, event) => entries.insert(at % (size + 1), Entry { number, event })
      :remove(at) => if size > 0 { _ = entries.remove(at % size) }
      :move(from, to) => if size > 0 {
        moved = entries.remove(from % size)
        entries.insert(to % size, moved)
      }
      :renumber(at, number) => if size > 0 { entries[at % size].number = number }
      :go_back(to) => entries = @versions[to % @versions.size]
    }
  }

  entries
}

fn chronicle_of(first: [(Number, Event)]) -> Chronicle {
  var chronicle = Chronicle { house: House.new(0) }
  chronicle.load(first.first_items(6).map(((number, event)) => Entry { number, event }))
  chronicle
}

fn Chronicle.homes_of(self, entry: Entry) -> List<Landmark> {
  entries = @entries()
  @route.filter(landmark => entries[@route.find(landmark) else panic("it's there")] == entry)
}

// Some text has lost one number and gained another.
fn is_renumbered(was: [Entry], now: [Entry]) -> Bool {
  gain = was.map(entry => now.count(other => other == entry) - was.count(other => other == entry))
  now.any(entry => {
    now.count(other => other == entry) > was.count(other => other == entry)
      and any at, lost in was { lost.event == entry.event and gain[at] < 0 }
  })
}

test "a line that keeps its number keeps its landmark, unless the list is whole as it was" (
  first: List<(Number, Event)>,
  loads: Loads,
) {
  var now = chronicle_of(first)
  for edits in loads {
    (was, entries) = (now, now.edited(edits))
    now.load(entries)
    is_back = entries == was.last_whole.0 and entries.size == was.house.items.size
    numbered = entries.filter(entry => entry.number > 0)
    if is_back and not numbered.is_empty() {
      expect now.route == was.last_whole.1
    } else if not is_renumbered(was.entries(), entries) {
      for entry in numbered {
        (before, after) = (was.homes_of(entry), now.homes_of(entry))
        expect after.count(landmark => before.has(landmark)) == min(before.size, after.size)
      }
    }
  }
}

test "after any edits, adding a line with a new number moves no numbered line" (
  first: List<(Number, Event)>,
  loads: Loads,
  event: Event,
) {
  var was = chronicle_of(first)
  for edits in loads.first_items(8) {
    was.load(was.edited(edits))
    entries = was.entries()
    for place in 0..=entries.size {
      var now = copy was
      now.load(entries[..place] + [Entry { number: 1950, event }] + entries[place..])
      for at, entry in entries {
        expect entry.number == 0 or now.route[at + Int(at >= place)] == was.route[at]
      }
    }
  }
}

// Loads each version in turn, with a comma between its lines, and returns the last route.
fn dated_route(versions: [Str]) -> List<Landmark> {
  var house = House.new(0)
  for version in versions { _ = house.date(version.replace(",", "\n")) }
  house.floors[0].route
}

test "a list that's whole with the numbers that it had gives each copy its own landmark" {
  song = "1. Rain, 2. Chorus, 3. Snow, 4. Chorus"
  cuts = [song, "1. Rain, 2. Snow, 3. Chorus", "1. Rain, 2. Chorus"]
  expect dated_route(cuts) == [1, 7]
  expect dated_route(cuts + [song]) == [1, 3, 5, 7]
  expect dated_route(cuts + ["1. Rain, 2. Chorus, 3. Snow, 5. Chorus"]) == [1, 7, 5, 3]
}

test "the numbers that count are those of the last time that the list was whole" {
  renumbered = ["1. War, 2. War", "2. War, 3. War", "2. War"]
  expect dated_route(renumbered + ["1. War, 2. War"]) == [3, 1]
}

test "a date stays put through the edits after another has taken a put-away copy's landmark" {
  wars = ["1914. War, 1939. War", "1939. War", "1939. War, 1950. War"]
  expect dated_route(wars + ["1939. War, 1951. War"]) == [3, 1]
  expect dated_route(wars + ["War, War"]) == [3, 1]
  expect dated_route(wars + ["1. War", "1939. War, 1950. War"]) == [3, 1]
  expect dated_route(wars + ["1939. War, 1950. War", "1914. War, 1939. War"]) == [1, 3]
}

test "renumbering moves nothing, even if a copy gets the number that another had" {
  expect dated_route(["1. War, 2. War", "2. War, 3. War"]) == [1, 3]
  expect dated_route(["1. War, 1. War, 2. War", "1. War, 2. War, 3. War"]) == [1, 3, 5]
}

test "copies that share a number go by their verses" {
  song = "1. A, 1. R, 1. B, 1. R, 1. C, 1. R"
  expect dated_route([song, "1. C, 1. R, 1. A, 1. R"]) == [9, 11, 1, 3]
  expect dated_route([song, "1. A, 1. R", "1. A, 1. R, 1. C, 1. R"]) == [1, 3, 9, 11]
}

test "copies without numbers go back to their own landmarks beside a date that stays" {
  cuts = [
    "A, R, B, R, 1914. War, 1939. War",
    "B, R, 1939. War",
    "R, 1939. War",
    "A, R, B, 1939. War",
  ]
  expect dated_route(cuts) == [1, 7, 5, 11]
  expect dated_route(cuts + ["A, R, B, R, 1939. War, 1950. War"]) == [1, 3, 5, 7, 11, 9]
}

test "an older house knows a list's numbers only if it was saved whole" {
  older = `{"seed":1,"floors":[{"name":"history","route":ROUTE,"full_route":[1,3]}],`
    + `"items":[[1,{"floor":0,"text":"War"}],[3,{"floor":0,"text":"War"}]]}`
  var cut = json.decode_saved<House>(older.replace("ROUTE", `[3],"labels":["1."]`))
  expect cut.date("1. War\n2. War") == [3, 1]

  var whole = json.decode_saved<House>(older.replace("ROUTE", `[1,3],"labels":["1.","2."]`))
  expect whole.date("2. War") == [3] and whole.date("1. War") == [3]
  expect whole.date("1. War\n2. War") == [1, 3]
}
