import crc

fn every_yard() -> List<FreshYard> { Grade.all.flat_map(grade => grade.yards()) }

// What the lead and the sidings hold, whichever way round the sidings are.
fn tracks(layout: Layout) -> (Size, List<Size>) { (layout.lead_room, layout.siding_rooms.sorted()) }

fn letters(cars: [Car]) -> Text { cars.map(car => car.letter).join("") }

fn written(start: Yard) -> Text {
  layout = start.layout
  sidings = start.cars.sidings.map(letters).join("|")
  "{layout.lead_room} {layout.siding_rooms} {sidings} for {letters(layout.order)}"
}

// Only a yard's puzzle: its tracks, and where each car stands by its place in the train.
fn unpainted(start: Yard) -> Text {
  layout = start.layout
  "{layout.lead_room} {layout.siding_rooms} {places_in_train(start)}"
}

test "a grade and a number give the yard that they always have" {
  (grade, number, expected) = each(
    (Grade.easy, 1, "2 [3, 2, 2] V|BG|T for BGTV"),
    (Grade.medium, 42, "2 [5, 6] TCL|V·L for LLTCV"),
    (Grade.hard, 999, "1 [2, 5, 3] CG||LVC for CGCLV"),
  )

  expect written(deal(FreshYard { grade, number }).start) == expected
}

// Yards in different grades differ too, since their pars do.
test "all the yards in a grade differ, keep to the limits, and are what they've always been" {
  set_time_limit(300s)

  // If one of these changes, players' numbers and scores no longer stand for the same yards.
  (grade, checksum) =
    each((Grade.easy, 0x742b4f55), (Grade.medium, 0x816e16b0), (Grade.hard, 0x72fd2571))

  starts = grade.yards().map(fresh => deal(fresh).start)
  for start in starts {
    order = start.layout.order
    expect 2 <= start.cars.sidings.size <= 4
    expect start.cars.train.is_empty() and not start.is_pushed_in
    expect order.find(:van) == order.size - 1 and not order.has(:spare)
    expect start.cars.sidings.sum(cars => cars.count(car => car is :van)) == 1
    expect levels.all.all(level => level.start != start)
  }

  expect Set.of(starts).size == 999 and Set.of(starts.map(unpainted)).size == 999
  expect Int(crc.crc32(0, starts.map(written).join("\n").bytes)) == checksum
}

test "no two yards share a name, and so a score" {
  names = every_yard().map(fresh => fresh.name()) + levels.all.map(level => level.name)
  expect Set.of(names).size == 3 * 999 + 12
}

test "any ten numbers in a row have three sets of tracks or more, even across 999" {
  yards = each(Grade.all).yards()
  sets = (yards + yards[..9]).map(fresh => tracks(layout_of(fresh)))
  for first in 0..999 { expect Set.of(sets[first..first + 10]).size >= 3 }
}

test "a yard that's solved afresh has the par of its number" (fresh: FreshYard) {
  set_time_limit(120s)
  start = deal(fresh).start
  solution = solver.solve(start) else panic("it can be finished")
  expect solution.fewest_couplings(start) == fresh.par()
}
