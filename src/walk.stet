// The routes that she can take through the house.
import ./house { House }
import ./landmarks { Landmark }
import ./schedule { Day }

// A line of one of the lists.
pub data Stop { floor: Size, line: Size }

pub fn Stop.landmark(self, house: House) -> Landmark { house.floors[@floor].route[@line] }

// Written out from the saved date, so that a slip in `is_due` can't hide behind it.
spec fn is_waiting(house: House, stop: Stop, today: Day) -> Bool {
  house.floors.get(stop.floor) is some(floor)
    and not floor.is_closed
    and floor.route.get(stop.line) is some(landmark)
    and house.items.get(landmark) is some(item)
    and (item.schedule is none or (item.schedule is some(schedule) and schedule.due <= today))
}

spec fn comes_before(a: Stop, b: Stop) -> Bool {
  a.floor < b.floor or (a.floor == b.floor and a.line < b.line)
}

// The suggested walk, past the items that are new or due for review.
pub fn todays_walk(house: House, today: Day) -> List<Stop> {
  claim every stop: Stop { result.has(stop) == is_waiting(house, stop, today) }
  claim every b in 0..result.size {
    every a in 0..b { comes_before(result[a], result[b]) }
  }

  var stops = List<Stop>()
  for at, floor in house.floors {
    if floor.is_closed { continue }
    for line, landmark in floor.route {
      if house.items[landmark].is_due(today) { stops.push(Stop { floor: at, line }) }
    }
  }

  stops
}

// A walk past every line of one list, for practice.
pub fn whole_floor(house: House, floor: Size) -> List<Stop> {
  claim house.floors.get(floor)?.route.size == result.size
  claim every line, stop in result { stop.floor == floor and stop.line == line }

  List.filled_by(house.floors[floor].route.size, line => Stop { floor, line })
}

spec fn is_weak(house: House, stop: Stop) -> Bool {
  house.floors.get(stop.floor) is some(floor)
    and floor.route.get(stop.line) is some(landmark)
    and house.items.get(landmark) is some(item)
    and item.weak_words.size > 0
}

// A walk past the lines of one list that have weak words.
pub fn weak_stops(house: House, floor: Size) -> List<Stop> {
  claim every stop: Stop {
    result.has(stop) == (stop.floor == floor and is_weak(house, stop))
  }

  claim every b in 0..result.size {
    every a in 0..b { comes_before(result[a], result[b]) }
  }

  var stops = List<Stop>()
  for line, landmark in house.floors[floor].route {
    invariant every stop: Stop {
      stops.has(stop) == (stop.floor == floor and stop.line < line and is_weak(house, stop))
    }

    if not house.items[landmark].weak_words.is_empty() { stops.push(Stop { floor, line }) }
  }

  stops
}
