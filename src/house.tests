import ./material

fn House.texts(self, floor: Size) -> List<Text> {
  @floors[floor].route.map(landmark => @items[landmark].text)
}

test "a list that's loaded again under its name stays on its floor" {
  var house = House.new(0)
  expect house.load("planets", material.cut("Mercury\nEarth")) == 0
  expect house.load("colors", material.cut("red")) == 1
  expect house.load("planets", material.cut("Mercury\nVenus\nEarth")) == 0
  expect house.texts(0) == ["Mercury", "Venus", "Earth"] and house.texts(1) == ["red"]
}

test "renumbering a list moves nothing" {
  var house = House.new(0)
  _ = house.load("planets", material.cut("1. Venus\n2. Earth"))
  _ = house.load("planets", material.cut("1. Mercury\n2. Venus\n3. Earth"))
  expect house.floors[0].route == [0, 1, 3] and house.floors[0].labels == ["1.", "2.", "3."]
}

test "a line that comes back has its reminder and its reviews" {
  var house = House.new(0)
  _ = house.load("planets", material.cut("Mercury\nVenus"))
  house.place(3, 100)
  house.set_reminder(3, "a flytrap")
  house.record(3, :remembered, 100)
  _ = house.load("planets", material.cut("Mercury"))
  _ = house.load("planets", material.cut("Venus\nMercury"))
  expect house.floors[0].route == [3, 1]
  expect house.items[3].reminder == "a flytrap" and house.items[3].schedule?.due == 101
}

type Word = ant | bee | cow | dog | eel | fox

test "a line has the same landmark in every version of its list" (
  versions: List<(Bool, List<Word>)>,
) {
  var house = House.new(0), first_seen = Map<Text, Landmark>()
  for (is_upstairs, words) in versions {
    name = if is_upstairs { "up" } else { "down" }
    texts = Set.of(words.map(word => "{word.name}")).keys()
    floor = house.load(name, texts.map(text => Line { text }))
    expect house.texts(floor) == texts
    for at, landmark in house.floors[floor].route {
      expect first_seen.get_or_insert("{name} {texts[at]}", landmark) == landmark
    }
  }

  expect Set.of(first_seen.values()).size == first_seen.size
}

test "adding lines around repeated ones keeps the old landmarks in their order" (
  lines: List<(Word, Bool)>,
) {
  var house = House.new(0)
  first = lines.filter(((_, is_added)) => not is_added)
  _ = house.load("song", first.map(((word, _)) => Line { text: word.name }))
  before = house.floors[0].route
  _ = house.load("song", lines.map(((word, _)) => Line { text: word.name }))
  expect house.floors[0].route.filter(landmark => before.has(landmark)) == before
}
