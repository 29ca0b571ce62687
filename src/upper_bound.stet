part of solver

// Why par can be matched. None of this is built into the game.
//
// Each effort in the table came from a trip that's really possible.

spec fn ends_at(
  layout: Layout,
  keys: [Cars],
  train: [Car],
  sidings: [List<Car>],
  trip: Trip,
  end: Int,
) -> Bool {
  can_keep(layout, train, sidings, trip.siding, trip.keep)
    and 0 <= end < keys.size
    and is_after_trip(keys[end], train, sidings, trip.siding, trip.keep)
}

// Each link stands for a trip that's possible, and changes something.
spec fn has_only_trips(layout: Layout, keys: [Cars], links: [Link], cars: Cars) -> Bool {
  every link in links {
    any trip: Trip {
      trip.keep != cars.train.size
        and link.couplings == trip_cost(cars.train, trip.keep)
        and ends_at(layout, keys, cars.train, cars.sidings, trip, link.to)
    }
  }
}

// One more trip and then `rest` takes no more than `effort`.
spec fn is_within(effort: Effort, added_couplings: Int, rest: Effort) -> Bool {
  rest.couplings + added_couplings < effort.couplings
    or (rest.couplings + added_couplings == effort.couplings and rest.trips < effort.trips)
}

// Some link offers this effort or a lower one, unless the search hasn't found one yet.
spec fn is_offered(effort: Effort?, links: [Link], efforts: [Effort?]) -> Bool {
  known = effort else return true
  any link in links {
    link.to < efforts.size
      and efforts[link.to] is some(rest)
      and is_within(known, link.couplings, rest)
  }
}

spec fn is_attained_at(layout: Layout, keys: [Cars], efforts: [Effort], at: Int) -> Bool {
  if not (0 <= at < keys.size == efforts.size) { return false }
  cars = keys[at]
  cars.train == layout.order or any trip: Trip {
    any end in 0..keys.size {
      trip.keep != cars.train.size
        and ends_at(layout, keys, cars.train, cars.sidings, trip, end)
        and is_within(efforts[at], trip_cost(cars.train, trip.keep), efforts[end])
    }
  }
}

spec fn is_attained(layout: Layout, keys: [Cars], efforts: [Effort]) -> Bool {
  every at in 0..keys.size { is_attained_at(layout, keys, efforts, at) }
}
