// How the rooms are doing: which doors are open, and where the dust lies.
import ./house { House }
import ./item { Item }
import ./landmarks { Room, room_of }
import ./schedule { Day }

// 0 is clean, 1 is a film, 2 is thick, and 3 has cobwebs.
pub type Dust = Int where 0 <= it <= 3

spec fn is_forgotten(item: Item, today: Day) -> Bool {
  item.schedule is some(schedule)
    and (schedule.due < today or (schedule.due == today and schedule.was_missed))
}

pub fn dust_on(item: Item, today: Day) -> Dust {
  claim if result > 0 { item.is_due(today) }
  claim if is_forgotten(item, today) { result > 0 }

  schedule = item.schedule else return 0
  if not schedule.is_due(today) { return 0 }
  if schedule.due <= today - 14 { return 3 }
  if schedule.due <= today - 4 { return 2 }
  if schedule.due < today or schedule.was_missed { 1 } else { 0 }
}

// Waiting never clears dust.
pub proof fn dust_only_gathers(item: Item, today: Day, later: Day) {
  claim if today <= later { dust_on(item, today) <= dust_on(item, later) }
}

pub data Condition { is_open: Bool = true, is_explored: Bool = false, dust: Dust = 0 }

// The rooms that a floor's list passes through, in the order that it first enters them.
pub fn survey(house: House, floor: Size, today: Day) -> Map<Room, Condition> {
  require floor < house.floors.size

  claim every landmark in house.floors[floor].route { result.has(room_of(landmark)) }

  // A door is open just when nothing in its room is new or due.
  claim every room, condition in result {
    condition.is_open == every landmark in house.floors[floor].route {
      room_of(landmark) != room or not house.items[landmark].is_due(today)
    }
  }

  // A room is dusty if she has forgotten anything in it, and never while its door is open.
  claim every landmark in house.floors[floor].route {
    not is_forgotten(house.items[landmark], today) or result[room_of(landmark)].dust > 0
  }

  claim every _, condition in result { not condition.is_open or condition.dust == 0 }

  var rooms = Map<Room, Condition>()
  route = house.floors[floor].route
  for at, landmark in route {
    invariant every done in 0..at { rooms.has(room_of(route[done])) }
    invariant every done in 0..at {
      not is_forgotten(house.items[route[done]], today) or rooms[room_of(route[done])].dust > 0
    }

    invariant every _, condition in rooms { not condition.is_open or condition.dust == 0 }
    invariant every room, condition in rooms {
      condition.is_open == every done in 0..at {
        room_of(route[done]) != room or not house.items[route[done]].is_due(today)
      }
    }

    item = house.items[landmark]
    edit condition = rooms.get_or_insert(room_of(landmark), Condition {})
    if item.is_due(today) { condition.is_open = false }
    if not item.is_new() { condition.is_explored = true }
    condition.dust = max(condition.dust, dust_on(item, today))
  }

  rooms
}
