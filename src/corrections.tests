import ./material

// Loads each version but the last, and returns the corrections that the last one makes.
fn corrected(versions: [Str]) -> List<Text> {
  var house = House.new(0)
  for version in versions[..versions.size - 1] { _ = house.load("list", material.cut(version)) }
  find(house, 0, material.cut(versions[versions.size - 1]))
    .map(correction => "{house.items[correction.landmark].text} > {correction.text}")
}

test "a typo is a correction, even beside a new line" {
  expect corrected(["Mercruy\nVenus", "Sun\nMercury\nVenus"]) == ["Mercruy > Mercury"]
  expect corrected(["Earth\nMras", "earth\nMars"]) == ["Earth > earth", "Mras > Mars"]
}

test "a different fact in the same words isn't a correction" {
  expect corrected(["The capital of France is Paris", "The capital of Spain is Madrid"]).is_empty()
  expect corrected(["cat", "bat"]).is_empty()
}

test "a line that only moved isn't taken over by one like it" {
  expect corrected(["Henry VII\na\nb", "Henry VIII\na\nb\nHenry VII"]).is_empty()
}

test "a line that comes back isn't a correction of one like it" {
  expect corrected(["Henry VII\nHenry VIII", "Henry VII", "Henry VIII"]).is_empty()
}

test "a line of another list is never corrected" {
  var house = House.new(0)
  _ = house.load("first", material.cut("Mercruy"))
  _ = house.load("second", material.cut("Venus\nMercruy"))
  expect apply(edit house, "third", material.cut("Mercury")) == 0
  expect apply(edit house, "second", material.cut("Venus\nMercury")) == 1
  expect house.items.values().map(item => item.text) == ["Mercruy", "Venus", "Mercury"]
}

// Returns the route after a typo is mended in the dated lines that she keeps.
fn mended(years: [Int], kept: [Int]) -> List<Landmark> {
  var house = House.new(0)
  _ = house.load("wars", years.map(year => Line { text: "War begns", label: "{year}." }))
  lines = kept.map(year => Line { text: "War begins", label: "{year}." })
  _ = apply(edit house, "wars", lines)
  _ = house.load("wars", lines)
  house.floors[0].route
}

test "a correction goes to the copy that has its number" {
  expect mended([1914, 1939], [1939]) == [3]
  expect mended([2, 3], [1, 2]) == [1, 3]
}

test "whichever dates she keeps as she mends a typo, each has its own landmark" (
  stays: List<Bool>,
) {
  places = List.filled_by(stays.size, at => Int(at))
  kept = places.filter(at => stays[at])
  expect mended(places, kept) == kept.map(at => Landmark(2 * at + 1))
}

test "a correction clears its item's weak words, and no other's" {
  var house = House.new(0)
  _ = house.load("song", material.cut("Rain on the roof\nSnow on the hill"))
  for landmark in [1, 3] { house.set_weak_words(landmark, [3]) }

  expect apply(edit house, "song", material.cut("Rain on the roofs\nSnow on the hill")) == 1
  expect house.items[1].weak_words.is_empty() and house.items[3].weak_words == [3]
}
