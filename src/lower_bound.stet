part of solver

// Why par can't be beaten. None of this is built into the game.
//
// The search ends with a number for each arrangement, which no trip lowers by more than that trip
// costs. The lemmas carry that over from trips to the player's single moves.

spec fn can_keep(
  layout: Layout,
  train: [Car],
  sidings: [List<Car>],
  siding: Int,
  keep: Int,
) -> Bool {
  if not (0 <= siding < sidings.size == layout.siding_rooms.size) { return false }
  line = train + sidings[siding]
  0 <= keep <= line.size
    and line.size - keep <= layout.siding_rooms[siding]
    and (keep <= layout.lead_room or line[..keep] == layout.order)
}

spec fn is_after_trip(
  after: Cars,
  train: [Car],
  sidings: [List<Car>],
  siding: Int,
  keep: Int,
) -> Bool {
  if not (0 <= siding < sidings.size) { return false }
  line = train + sidings[siding]
  0 <= keep <= line.size
    and after.train == line[..keep]
    and after.sidings == sidings.with_item_at(siding, line[keep..])
}

spec fn trip_cost(train: [Car], keep: Int) -> Int {
  if keep > train.size { 1 } else { 0 }
}

// One of the links stands for this trip.
spec fn has_link(keys: [Cars], links: [Link], cars: Cars, siding: Int, keep: Int) -> Bool {
  any link in links {
    link.to < keys.size
      and link.couplings == trip_cost(cars.train, keep)
      and is_after_trip(keys[link.to], cars.train, cars.sidings, siding, keep)
  }
}

spec fn has_links_into(
  layout: Layout,
  keys: [Cars],
  links: [Link],
  cars: Cars,
  siding: Int,
) -> Bool {
  0 <= siding < cars.sidings.size
    and every keep in 0..=cars.train.size + cars.sidings[siding].size {
      if keep != cars.train.size and can_keep(layout, cars.train, cars.sidings, siding, keep) {
        has_link(keys, links, cars, siding, keep)
      }
    }
}

spec fn has_all_links(layout: Layout, keys: [Cars], links: [Link], cars: Cars) -> Bool {
  cars.train == layout.order
    or every siding in 0..cars.sidings.size { has_links_into(layout, keys, links, cars, siding) }
}

// No link offers fewer couplings than `effort` has.
spec fn is_best(effort: Effort?, links: [Link], efforts: [Effort?]) -> Bool {
  every link in links {
    if link.to < efforts.size and efforts[link.to] is some(rest) {
      effort is some(known) and known.couplings <= rest.couplings + link.couplings
    }
  }
}

// By the table, a finish that begins with this trip takes at least `count` couplings.
spec fn trip_needs(
  keys: [Cars],
  efforts: [Effort],
  train: [Car],
  sidings: [List<Car>],
  siding: Int,
  keep: Int,
  count: Int,
) -> Bool {
  any at in 0..min(keys.size, efforts.size) {
    is_after_trip(keys[at], train, sidings, siding, keep)
      and count <= trip_cost(train, keep) + efforts[at].couplings
  }
}

// The same, for every trip into this siding.
spec fn siding_needs(
  layout: Layout,
  keys: [Cars],
  efforts: [Effort],
  train: [Car],
  sidings: [List<Car>],
  siding: Int,
  count: Int,
) -> Bool {
  0 <= siding < sidings.size and every keep in 0..=train.size + sidings[siding].size {
    if can_keep(layout, train, sidings, siding, keep) {
      trip_needs(keys, efforts, train, sidings, siding, keep, count)
    }
  }
}

spec fn is_settled_at(layout: Layout, keys: [Cars], efforts: [Effort], at: Int) -> Bool {
  if not (0 <= at < keys.size == efforts.size) { return false }
  cars = keys[at]
  if cars.train == layout.order { return efforts[at].couplings == 0 }
  every siding in 0..cars.sidings.size {
    siding_needs(layout, keys, efforts, cars.train, cars.sidings, siding, efforts[at].couplings)
  }
}

spec fn is_settled(layout: Layout, keys: [Cars], efforts: [Effort]) -> Bool {
  keys.size == efforts.size
    and every at in 0..keys.size { is_settled_at(layout, keys, efforts, at) }
}

spec fn fits(layout: Layout, now: Position) -> Bool {
  0 <= now.set_siding < now.sidings.size == layout.siding_rooms.size
    and (now.is_pushed_in or now.train.size <= layout.lead_room)
    and now.train.size + now.sidings[now.set_siding].size
      <= layout.lead_room + layout.siding_rooms[now.set_siding]
    and every at, siding in now.sidings { siding.size <= layout.siding_rooms[at] }
}

spec fn needs(layout: Layout, keys: [Cars], efforts: [Effort], now: Position, count: Int) -> Bool {
  fits(layout, now)
    and siding_needs(layout, keys, efforts, now.train, now.sidings, now.set_siding, count)
}

// A move lowers what's needed by no more than it costs.
proof fn after_move(
  layout: Layout,
  keys: [Cars],
  efforts: [Effort],
  now: Position,
  count: Int,
  move: Move,
) {
  require is_settled(layout, keys, efforts), needs(layout, keys, efforts, now, count)
  claim needs(
    layout,
    keys,
    efforts,
    moved(layout, now, move),
    count - if move is :couple { 1 } else { 0 },
  )

  if is_allowed(layout, now, move) and move is :throw_switches(_) | :run_to(_) {
    // The train fits the lead, so the trip that changes nothing finds this arrangement in the
    // table.
    prove can_keep(layout, now.train, now.sidings, now.set_siding, now.train.size)
  } else {
    next = moved(layout, now, move)

    // Any other move leaves the same cars on the same track, so the same trips are possible.
    prove next.train + next.sidings[next.set_siding] == now.train + now.sidings[now.set_siding]
  }
}

proof fn after_moves(
  layout: Layout,
  keys: [Cars],
  efforts: [Effort],
  now: Position,
  count: Int,
  moves: [Move],
) {
  require is_settled(layout, keys, efforts), needs(layout, keys, efforts, now, count)
  claim needs(layout, keys, efforts, played(layout, now, moves), count - moves.count_of(:couple))

  if moves.last() is some(last) {
    earlier = moves[..moves.size - 1]
    after_moves(layout, keys, efforts, now, count, earlier)
    after_move(
      layout,
      keys,
      efforts,
      played(layout, now, earlier),
      count - earlier.count_of(:couple),
      last,
    )
  }
}

proof fn at_finish(layout: Layout, keys: [Cars], efforts: [Effort], now: Position, count: Int) {
  require is_settled(layout, keys, efforts), needs(layout, keys, efforts, now, count)
  claim if now.train == layout.order { count <= 0 }

  if now.train == layout.order {
    prove can_keep(layout, now.train, now.sidings, now.set_siding, now.train.size)
  }
}

// No moves at all, however many, finish the yard in fewer couplings than the table says.
proof fn nothing_beats(layout: Layout, keys: [Cars], efforts: [Effort], now: Position, count: Int) {
  require is_settled(layout, keys, efforts), needs(layout, keys, efforts, now, count)
  claim every moves: Moves {
    if finishes(layout, now, moves.list) { moves.list.count_of(:couple) >= count }
  } by {
    after_moves(layout, keys, efforts, now, count, moves.list)
    at_finish(
      layout,
      keys,
      efforts,
      played(layout, now, moves.list),
      count - moves.list.count_of(:couple),
    )
  }
}
