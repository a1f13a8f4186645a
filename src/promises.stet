// Rules about many steps in a row. Nothing calls these functions, which are here to be proved.
part of app

// However a new list is cut down, and however often, every line has its first landmark when the
// whole list is loaded again. That includes each copy of a repeated line.
pub fn whole_list_comes_back(
  edit app: App,
  name: Str,
  whole: Str,
  cuts: [Text],
  split: Split,
) -> Bool {
  proved require app.house.find_floor(name) is none
  proved require every cut in cuts {
    is_excerpt(texts_of(material.cut(cut, split)), texts_of(material.cut(whole, split)))
  }

  proved require not material.cut(whole, split).is_empty()

  claim result

  lines = material.cut(whole, split)
  at = app.house.floors.size
  app.load(name, whole, split)
  first = copy app.house.floors[at].route
  for cut in cuts {
    invariant app.house.find_floor(name) == at
    invariant app.house.floors[at].full_route == first
    invariant spells_out(app.house.items, at, first, lines)

    prove wording(app.house.items, first) == texts_of(lines)
    prove is_excerpt(texts_of(material.cut(cut, split)), wording(app.house.items, first))
    spec before = app.house
    app.load(name, cut, split)
    prove restores_copies(before, app.house, at, material.cut(cut, split))
  }

  prove wording(app.house.items, first) == texts_of(lines)
  proof excerpts.is_its_own_excerpt(texts_of(lines))
  app.load(name, whole, split)
  app.house.floors[at].route == first
}

// Takes today's walk to its end, and returns the stops at which she placed an item or answered.
// Whatever her answers are, that's every stop of the suggested walk, once each and in turn.
pub fn walk_to_the_end(edit app: App, today: Day, answers: Map<Size, Answer>) -> List<Stop> {
  claim result == walk.todays_walk((old app).house, today)

  var visited = List<Stop>()
  stops = walk.todays_walk(app.house, today)
  app.start_todays_walk(today)
  while app.tour is some(tour) {
    invariant if app.tour is some(now) {
      now.stops == stops and visited == stops[..now.at + Int(now.phase is :at_door)]
    } else {
      visited == stops
    }

    if tour.phase is :studying | :checking { visited.push(tour.stop()) }
    match tour.phase {
      :studying => app.place(today)
      :recalling => app.reveal()
      :checking => app.answer(answers.get(tour.at) else :missed, today)
      :at_door | :over => app.go_on()
    }
  }

  visited
}
