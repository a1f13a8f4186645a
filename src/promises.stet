// Rules about many steps in a row. Nothing calls these functions, which are here to be proved.
part of app

proof fn has_had_a_cut(house: House, at: Size, whole: [landmarks.Landmark], lines: [Line]) {
  require full_route.is_route(whole, house.items, at)
  require is_excerpt(texts_of(lines), wording(house.items, whole))

  claim lines.is_empty() or house.has_had_any(at, lines)
}

// However a new list is cut down, and however often, the whole list is accepted when it's loaded
// again, and every line has its first landmark. That includes each copy of a repeated line. A cut
// may renumber its lines, but a version that leaves out none and has other numbers isn't a cut.
pub fn whole_list_comes_back(
  edit app: App,
  name: Str,
  whole: Str,
  cuts: [Text],
  split: Split,
) -> Bool {
  proved require app.house.find_floor(name) is none
  proved require every cut in cuts {
    is_excerpt(texts_of(material.cut(cut, split)), texts_of(material.cut(whole, split)))
  }

  proved require every cut in cuts {
    material.cut(cut, split).size < material.cut(whole, split).size
      or numbers_of(material.cut(cut, split)) == numbers_of(material.cut(whole, split))
  }

  proved require not material.cut(whole, split).is_empty()

  claim succeeds and result

  lines = material.cut(whole, split)
  at = app.house.floors.size
  app.load(name, whole, split)
  first = copy app.house.floors[at].route
  for cut in cuts {
    invariant app.house.find_floor(name) == at
    invariant app.house.floors[at].full_route == first
    invariant app.house.floors[at].had_numbers(numbers_of(lines))
    invariant spells_out(app.house.items, at, first, lines)

    prove wording(app.house.items, first) == texts_of(lines)
    spec before = app.house
    proof has_had_a_cut(before, at, first, material.cut(cut, split))
    app.load(name, cut, split) catch _ {
      if material.cut(cut, split).is_empty() { continue }
      return false
    }

    prove restores_copies(before, app.house, at, material.cut(cut, split))
  }

  prove wording(app.house.items, first) == texts_of(lines)
  proof excerpts.is_its_own_excerpt(texts_of(lines))
  proof has_had_a_cut(app.house, at, first, lines)
  app.load(name, whole, split)
  app.house.floors[at].route == first
}

// Takes today's walk to its end, and returns the stops at which she placed an item or answered.
// Whatever her answers are, that's every stop of the suggested walk, once each and in turn. At
// the stops in `recites` she recites if she can, and asks for every word.
pub fn walk_to_the_end(
  edit app: App,
  today: Day,
  answers: Map<Size, Answer>,
  recites: Set<Size>,
) -> List<Stop> {
  claim result == walk.todays_walk((old app).house, today)

  var visited = List<Stop>()
  stops = walk.todays_walk(app.house, today)
  app.start_todays_walk(today)
  while app.tour is some(tour) {
    invariant if app.tour is some(now) {
      now.stops == stops and visited == stops[..now.at + Int(now.phase is :at_door)]
    } else {
      visited == stops
    }

    is_verdict = tour.phase is :reciting(recital) and recital.is_finished()
    if is_verdict or tour.phase is :studying | :checking { visited.push(tour.stop()) }
    match tour.phase {
      :studying => app.place(today)
      :recalling if recites.has(tour.at) and tour.can_recite(app.house) => app.start_recital()
      :recalling => app.reveal()
      :reciting(_) => if is_verdict { app.record_verdict(today) } else { app.give_word() }
      :checking => app.answer(answers.get(tour.at) else :missed, today)
      :at_door | :over => app.go_on()
    }
  }

  visited
}
