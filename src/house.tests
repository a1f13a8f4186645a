import ./material

fn House.texts(self, floor: Size) -> List<Text> {
  @floors[floor].route.map(landmark => @items[landmark].text)
}

test "a list that's loaded again under its name stays on its floor" {
  var house = House.new(0)
  expect house.load("planets", material.cut("Mercury\nEarth")) == 0
  expect house.load("colors", material.cut("red")) == 1
  expect house.load("planets", material.cut("Mercury\nVenus\nEarth")) == 0
  expect house.texts(0) == ["Mercury", "Venus", "Earth"] and house.texts(1) == ["red"]
}

test "renumbering a list moves nothing" {
  var house = House.new(0)
  _ = house.load("planets", material.cut("1. Venus\n2. Earth"))
  _ = house.load("planets", material.cut("1. Mercury\n2. Venus\n3. Earth"))
  expect house.floors[0].route == [0, 1, 3] and house.floors[0].labels == ["1.", "2.", "3."]
}

test "a line that comes back has its reminder and its reviews" {
  var house = House.new(0)
  _ = house.load("planets", material.cut("Mercury\nVenus"))
  house.place(3, 100)
  house.set_reminder(3, "a flytrap")
  house.record(3, :remembered, 100)
  _ = house.load("planets", material.cut("Mercury"))
  _ = house.load("planets", material.cut("Venus\nMercury"))
  expect house.floors[0].route == [3, 1]
  expect house.items[3].reminder == "a flytrap" and house.items[3].schedule?.due == 101
}

type Word = ant | bee | cow | dog | eel | fox

test "a line has the same landmark in every version of its list" (
  versions: List<(Bool, List<Word>)>,
) {
  var house = House.new(0), first_seen = Map<Text, Landmark>()
  for (is_upstairs, words) in versions {
    name = if is_upstairs { "up" } else { "down" }
    texts = Set.of(words.map(word => "{word.name}")).keys()
    floor = house.load(name, texts.map(text => Line { text }))
    expect house.texts(floor) == texts
    for at, landmark in house.floors[floor].route {
      expect first_seen.get_or_insert("{name} {texts[at]}", landmark) == landmark
    }
  }

  expect Set.of(first_seen.values()).size == first_seen.size
}

test "adding lines around repeated ones keeps the old landmarks in their order" (
  lines: List<(Word, Bool)>,
) {
  var house = House.new(0)
  first = lines.filter(((_, is_added)) => not is_added)
  _ = house.load("song", first.map(((word, _)) => Line { text: word.name }))
  before = house.floors[0].route
  _ = house.load("song", lines.map(((word, _)) => Line { text: word.name }))
  expect house.floors[0].route.filter(landmark => before.has(landmark)) == before
}

// Loads a version of the song, with a line for each letter, and returns its route.
fn House.sing(edit self, letters: Str) -> List<Landmark> {
  floor = @load("song", letters.char_list().map(letter => Line { text: "{letter}" }))
  @floors[floor].route
}

// Loads each version in turn, and returns the last route.
fn route_after(versions: [Str]) -> List<Landmark> {
  var house = House.new(0)
  for version in versions { _ = house.sing(version) }
  house.floors[0].route
}

test "each copy of a refrain has its own landmark when the whole list comes back" {
  expect route_after(["ARBRCR", "AR", "ARCR", "ARBRCR"]) == [1, 3, 5, 7, 9, 11]
  expect route_after(["ARBRCR", "BR", "R", "ARB", "ARBRCR"]) == [1, 3, 5, 7, 9, 11]
}

test "the whole list is the latest one, with its added and moved lines" {
  expect route_after(["ARBR", "ARXRBR", "XR", "ARXRBR"]) == route_after(["ARBR", "ARXRBR"])
  expect route_after(["ARBRCR", "CRARBR", "AR", "CRARBR"]) == [9, 11, 1, 3, 5, 7]
}

test "a house that was saved without full routes gets its refrains back" {
  var house = json.decode_saved<House>(
    `{"seed":1,"floors":[{"name":"song","route":[1,3],"labels":["",""]}],"items":[`
      + `[1,{"floor":0,"text":"A"}],[3,{"floor":0,"text":"R"}],[5,{"floor":0,"text":"B"}],`
      + `[7,{"floor":0,"text":"R"}],[9,{"floor":0,"text":"C"}],[11,{"floor":0,"text":"R"}]]}`
  )
  _ = house.sing("ARCR")
  expect house.sing("ARBRCR") == [1, 3, 5, 7, 9, 11]
}
