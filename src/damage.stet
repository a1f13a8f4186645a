// Says in plain words why a saved house was refused. It's House's own claims that refuse one, so a
// new claim there needs its words here.
import json { Json }
import ./item { are_words_of }

// The parts of a saved house that have to agree, read without its rules.
data Plan is Json { floors: List<FloorPlan> = [], items: List<(Int, ItemPlan)> = [] }
data FloorPlan is Json { name: Text, route: List<Int> = [], full_route: List<Int> = [] }
data ItemPlan is Json { floor: Int, text: Text = "", weak_words: List<Size> = [] }

// `owners` has the name of the list that each landmark's item belongs to.
fn route_fault(route: [Int], name: Str, owners: Map<Int, Str>) -> LogLine? {
  var passed = Set<Int>()
  for landmark in route {
    owner = owners.get(landmark) else return "passes landmark {landmark}, which has no item"
    if owner != name {
      return "passes landmark {landmark}, whose item belongs to {owner}"
    }

    if passed.has(landmark) { return "passes landmark {landmark} twice" }
    passed.add(landmark)
  }

  none
}

fn full_route_fault(full: [Int], name: Str, owners: Map<Int, Str>) -> LogLine? {
  if full.is_empty() { return none }  // An older house has none.
  if route_fault(full, name, owners) is some(fault) { return fault }
  passed = Set.of(full)
  for landmark, owner in owners {
    if owner == name and not passed.has(landmark) { return "leaves out landmark {landmark}" }
  }

  none
}

// Returns none if the floors and items agree, or if they can't even be read.
pub fn first_fault(saved: [u8]) -> LogLine? {
  plan = json.decode<Plan>(saved) catch _ { return none }
  var names = Set<Text>()
  for floor in plan.floors {
    if names.has(floor.name) { return "two lists are called {floor.name}" }
    names.add(floor.name)
  }

  var owners = Map<Int, Str>()
  for (landmark, item) in plan.items {
    if owners.has(landmark) { return "two items are at landmark {landmark}" }
    floor = plan.floors.get(item.floor)
      else return "the item at landmark {landmark} is on floor {item.floor}, which is missing"
    if not are_words_of(item.text, item.weak_words) {
      return "the weak_words at landmark {landmark} aren't words of its item, each once and in order"
    }

    owners[landmark] = floor.name
  }

  for floor in plan.floors {
    if route_fault(floor.route, floor.name, owners) is some(fault) {
      return "the route of {floor.name} {fault}"
    }

    if full_route_fault(floor.full_route, floor.name, owners) is some(fault) {
      return "the full_route of {floor.name} {fault}"
    }
  }

  none
}
