// Loads each version of a list in turn, with a line for each letter, and returns the last route.
fn route_after(versions: [Str]) -> List<Landmark> {
  var items = Items(), route = List<Landmark>()
  for version in versions {
    full = full_route.guess(items, 0, route)
    lines = version.char_list().map(c => Line { text: "{c}" })
    was = texts_at(items, route).map(text => Line { text })
    route = furnish(edit items, 0, route, was, full, lines)
  }

  route
}

test "a new list has four landmarks in each room" {
  expect route_after(["abcdef"]) == [1, 3, 5, 7, 9, 11]
}

test "a line that's added goes between its neighbors" {
  expect route_after(["abcde", "XaYbcdZeW"]) == [0, 1, 2, 3, 5, 7, 8, 9, 11]
}

test "lines that don't fit between their neighbors get a new room" {
  expect route_after(["ab", "aXYZb"]) == [1, 2, 9, 11, 3]
}

test "a removed line's landmark waits for it" {
  expect route_after(["abc", "ac", "aXc"]) == [1, 2, 5]
  expect route_after(["abc", "ac", "aXc", "abXc"]) == [1, 3, 2, 5]
}

test "two lists never share a room" {
  var items = Items()
  expect furnish(edit items, 0, [], [], [], [Line { text: "a" }]) == [1]
  expect furnish(edit items, 1, [], [], [], [Line { text: "a" }]) == [9]
  expect furnish(
    edit items,
    0,
    [1],
    [Line { text: "a" }],
    [1],
    [Line { text: "a" }, Line { text: "b" }],
  ) == [1, 3]
}

test "lines can be added on both sides of a landmark with any number" (number: Landmark) {
  landmark = each(number, Landmark((1 << 56) - number))
  var items: Items = Map.of_pairs([(landmark, Item { floor: 0, text: "a" })])
  lines = "WXaYZ".char_list().map(c => Line { text: "{c}" })
  expect furnish(edit items, 0, [landmark], [Line { text: "a" }], [landmark], lines)[2] == landmark
}
