import ./material

fn five_letters() -> House {
  var house = House.new(0)
  _ = house.load("letters", material.cut("a\nb\nc\nd\ne"))
  house
}

fn start_walk(house: House) -> Tour {
  Tour.start(walk.todays_walk(house, 100), house) else panic("nothing is due")
}

fn place_all(edit house: House) {
  var tour = start_walk(house)
  while tour.phase is :studying { tour.place(edit house, 100) }
  expect tour.phase is :over and tour.summary() == "On that walk: 5 placed."
}

test "new items are shown on the first walk, and asked for on the next" {
  var house = five_letters()
  place_all(edit house)
  tour = start_walk(house)
  expect tour.phase is :recalling and tour.stops.size == 5
}

test "she stops at a door that opens, and goes round one that stays shut" {
  var house = five_letters()
  place_all(edit house)
  var tour = start_walk(house), phases = List<Phase>()
  for answer in [Answer.remembered, :missed, :remembered, :remembered, :remembered] {
    tour.reveal()
    tour.answer(edit house, answer, 100)
    phases.push(tour.phase)
  }

  expect phases == [:recalling, :recalling, :recalling, :recalling, :at_door]
  expect tour.summary() == "On that walk: 4 recalled, 1 missed."
  expect start_walk(house).stops == [Stop { floor: 0, line: 1 }]
}

test "an item that she has just placed is hidden if she goes back to it" {
  var house = five_letters(), tour = start_walk(house)
  tour.go_back(house)
  tour.place(edit house, 100)
  tour.go_back(house)
  expect tour.at == 0 and tour.phase is :recalling
}

test "a walk needs a stop" { expect Tour.start([], five_letters()) is none }
