import ./material

fn texts(house: House, stops: [Stop]) -> Text {
  stops.map(stop => house.items[stop.landmark(house)].text).join(" ")
}

fn learn(edit house: House, stop: Stop, today: Day) {
  landmark = stop.landmark(house)
  house.place(landmark, today)
  house.record(landmark, :remembered, today)
}

test "an empty house has no walk" { expect todays_walk(House.new(0), 100).is_empty() }

test "the walk passes what's new or due, one list after another" {
  var house = House.new(0)
  _ = house.load("letters", material.cut("a\nb\nc"))
  _ = house.load("numbers", material.cut("1\n2"))
  learn(edit house, Stop { floor: 0, line: 1 }, 100)
  learn(edit house, Stop { floor: 1, line: 0 }, 99)
  expect texts(house, todays_walk(house, 99)) == "a c 2"
  expect texts(house, todays_walk(house, 100)) == "a c 1 2"
  expect texts(house, todays_walk(house, each(101, 2_000_000))) == "a b c 1 2"
  expect texts(house, whole_floor(house, 0)) == "a b c"
}

test "the walk follows the list and not the rooms, and leaves out removed lines" {
  var house = House.new(0)
  _ = house.load("letters", material.cut("a\nb\nc\nd\ne"))
  _ = house.load("letters", material.cut("e\nb\nx\ny\nz\na"))
  expect texts(house, todays_walk(house, 100)) == "e b x y z a"
}
