import ./material

// The first room has the landmarks 1, 3, 5 and 7, which were placed on day 100. The second has one
// that's new.
fn two_rooms() -> House {
  var house = House.new(0)
  _ = house.load("letters", material.cut("a\nb\nc\nd\ne"))
  for landmark in [1, 3, 5, 7] { house.place(landmark, 100) }
  house
}

test "a door opens at the last recall in its room, and shuts when an item is due again" {
  var house = two_rooms()
  for landmark in [1, 3, 5, 7] {
    expect not survey(house, 0, 100)[0].is_open
    house.record(landmark, :remembered, 100)
  }

  expect survey(house, 0, 100).values()
    == [Condition { is_open: true, is_explored: true }, Condition { is_open: false }]
  expect not survey(house, 0, 101)[0].is_open
}

test "dust thickens while a room is left, but not in one that she has never seen" {
  house = two_rooms()
  expect [99, 100, 101, 103, 104, 113, 114, 9999].map(day => survey(house, 0, day)[0].dust)
    == [0, 0, 1, 1, 2, 2, 3, 3]
  expect survey(house, 0, 9999)[1].dust == 0
}

test "a miss leaves dust until the item is recalled" {
  var house = two_rooms()
  house.record(3, :missed, 100)
  expect survey(house, 0, 100)[0].dust == 1
  house.record(3, :remembered, 100)
  expect survey(house, 0, 100)[0].dust == 0
}

test "a removed line doesn't hold a door shut" {
  var house = two_rooms()
  house.record(1, :remembered, 100)
  _ = house.load("letters", material.cut("a"))
  expect survey(house, 0, 100).values() == [Condition { is_open: true, is_explored: true }]
}
