part of solver

// Why par can be matched. None of this is built into the game.
//
// Each effort in the table came from a trip that's really possible, and that leaves less to do. A
// trip can be made by the player's own moves, so trip after trip comes to a finish.

spec fn ends_at(
  layout: Layout,
  keys: [Cars],
  train: [Car],
  sidings: [List<Car>],
  trip: Trip,
  end: Int,
) -> Bool {
  can_keep(layout, train, sidings, trip.siding, trip.keep)
    and 0 <= end < keys.size
    and is_after_trip(keys[end], train, sidings, trip.siding, trip.keep)
}

// Each link stands for a trip that's possible, and changes something.
spec fn has_only_trips(layout: Layout, keys: [Cars], links: [Link], cars: Cars) -> Bool {
  every link in links {
    any trip: Trip {
      trip.keep != cars.train.size
        and link.couplings == trip_cost(cars.train, trip.keep)
        and ends_at(layout, keys, cars.train, cars.sidings, trip, link.to)
    }
  }
}

// One more trip and then `rest` takes no more than `effort`.
spec fn is_within(effort: Effort, added_couplings: Int, rest: Effort) -> Bool {
  rest.couplings + added_couplings < effort.couplings
    or (rest.couplings + added_couplings == effort.couplings and rest.trips < effort.trips)
}

// Some link offers this effort or a lower one, unless the search hasn't found one yet.
spec fn is_offered(effort: Effort?, links: [Link], efforts: [Effort?]) -> Bool {
  known = effort else return true
  any link in links {
    link.to < efforts.size
      and efforts[link.to] is some(rest)
      and is_within(known, link.couplings, rest)
  }
}

// A finished arrangement takes no trips. From any other, some trip is as good as the table says.
spec fn is_attained_at(layout: Layout, keys: [Cars], efforts: [Effort], at: Int) -> Bool {
  if not (0 <= at < keys.size == efforts.size) { return false }
  cars = keys[at]
  if cars.train == layout.order { return efforts[at].trips == 0 }
  any trip: Trip {
    any end in 0..keys.size {
      trip.keep != cars.train.size
        and ends_at(layout, keys, cars.train, cars.sidings, trip, end)
        and is_within(efforts[at], trip_cost(cars.train, trip.keep), efforts[end])
    }
  }
}

spec fn is_attained(layout: Layout, keys: [Cars], efforts: [Effort]) -> Bool {
  every at in 0..keys.size { is_attained_at(layout, keys, efforts, at) }
}

// A trip that can come next, or that can be the one under way.
spec fn is_option(layout: Layout, now: Position, trip: Trip) -> Bool {
  can_keep(layout, now.train, now.sidings, trip.siding, trip.keep)
    and if now.is_pushed_in { trip.siding == now.set_siding } else { trip.keep != now.train.size }
}

spec fn first_move(now: Position, trip: Trip) -> Move {
  if trip.siding != now.set_siding { return :throw_switches(trip.siding) }
  if not now.is_pushed_in { return :push_in }
  if trip.keep > now.train.size { return :couple }
  if trip.keep < now.train.size { :uncouple } else { :pull_out }
}

// How far off the finish is. `stage` falls with each move that leaves the other two as they were.
spec data Distance { couplings: Int, trips: Int, stage: Int }

// By way of this trip, after which the table gives `rest`.
spec fn distance(now: Position, trip: Trip, rest: Effort) -> Distance {
  Distance {
    couplings: rest.couplings + trip_cost(now.train, trip.keep),
    trips: rest.trips + if trip.keep == now.train.size { 0 } else { 1 },
    stage: now.train.size + match first_move(now, trip) {
      :pull_out => 3
      :throw_switches(_) => 2
      :push_in => 1
      :couple | :uncouple | :run_to(_) => 0
    },
  }
}

spec fn is_nearer(one: Distance, other: Distance) -> Bool {
  if one.couplings != other.couplings { return one.couplings < other.couplings }
  if one.trips != other.trips { one.trips < other.trips } else { one.stage < other.stage }
}

// An option, and the position in the table of the arrangement that it leaves.
spec data Plan { trip: Trip, end: Int }

spec fn is_plan(layout: Layout, keys: [Cars], now: Position, plan: Plan) -> Bool {
  is_option(layout, now, plan.trip)
    and ends_at(layout, keys, now.train, now.sidings, plan.trip, plan.end)
}

spec fn Plan.distance(self, efforts: [Effort], now: Position) -> Distance {
  distance(now, @trip, efforts.get(@end) else Effort { couplings: 0, trips: 0 })
}

// By the table, some trip into the siding that's set leads to a finish within `count` couplings.
spec fn is_enough(
  layout: Layout,
  keys: [Cars],
  efforts: [Effort],
  now: Position,
  count: Int,
) -> Bool {
  any plan: Plan {
    plan.trip.siding == now.set_siding
      and ends_at(layout, keys, now.train, now.sidings, plan.trip, plan.end)
      and plan.distance(efforts, now).couplings <= count
  }
}

spec fn is_exact(layout: Layout, keys: [Cars], efforts: [Effort]) -> Bool {
  is_settled(layout, keys, efforts) and is_attained(layout, keys, efforts)
}

// The table has every trip from every position that the player can get into.
proof fn reached_is_covered(solution: Solution, yard: Yard) {
  require reaches(solution.start, yard)
  claim yard.is_finished()
    or needs(yard.layout, solution.arrangements.keys(), solution.efforts, yard.position(), 0)

  (layout, keys, start) = (yard.layout, solution.arrangements.keys(), solution.start.position())
  prove every moves: Moves {
    played(layout, start, moves.list).train == layout.order
      or needs(layout, keys, solution.efforts, played(layout, start, moves.list), 0)
  } by {
    if start.train == layout.order {
      stays_finished(layout, start, moves.list)
    } else {
      after_moves(layout, keys, solution.efforts, start, 0, moves.list)
    }
  }
}

proof fn stays_finished(layout: Layout, now: Position, moves: [Move]) {
  require now.train == layout.order
  claim played(layout, now, moves) == now
}

proof fn finished_is_fewest(layout: Layout, now: Position) {
  require now.train == layout.order
  claim is_fewest(layout, now, 0)

  prove finishes(layout, now, Moves { list: [] }.list)
}

// A train can always get back out of a siding, by leaving what the lead doesn't hold.
proof fn has_a_way_out(layout: Layout, now: Position) {
  require fits(layout, now)
  claim can_keep(
    layout,
    now.train,
    now.sidings,
    now.set_siding,
    min(now.train.size + now.sidings[now.set_siding].size, layout.lead_room),
  )
}

// A plan's first move is allowed, and leaves a plan that's nearer the finish.
proof fn one_move_nearer(
  layout: Layout,
  keys: [Cars],
  efforts: [Effort],
  now: Position,
  plan: Plan,
) {
  require is_exact(layout, keys, efforts),
    fits(layout, now),
    now.train != layout.order,
    is_plan(layout, keys, now, plan)

  spec move = first_move(now, plan.trip)
  spec next = moved(layout, now, move)
  claim is_allowed(layout, now, move) and fits(layout, next)
  claim any rest: Plan {
    is_plan(layout, keys, next, rest)
      and is_nearer(rest.distance(efforts, next), plan.distance(efforts, now))
      and rest.distance(efforts, next).couplings + Int(move is :couple)
        <= plan.distance(efforts, now).couplings
  }

  if move is :pull_out { sets_out(layout, keys, efforts, next, plan.end) }
}

// On the lead, there's a plan that's as good as the table says.
proof fn sets_out(layout: Layout, keys: [Cars], efforts: [Effort], now: Position, at: Int) {
  require is_attained(layout, keys, efforts), 0 <= at < keys.size == efforts.size
  require not now.is_pushed_in,
    now.train != layout.order,
    keys[at].train == now.train,
    keys[at].sidings == now.sidings
  claim any plan: Plan {
    is_plan(layout, keys, now, plan)
      and is_within(efforts[at], trip_cost(now.train, plan.trip.keep), efforts[plan.end])
  }
}

// Where a trip into the siding that's set isn't an option, since it changes nothing, another is as
// good.
proof fn has_a_plan(layout: Layout, keys: [Cars], efforts: [Effort], now: Position, visit: Plan) {
  require is_exact(layout, keys, efforts), now.train != layout.order
  require visit.trip.siding == now.set_siding,
    ends_at(layout, keys, now.train, now.sidings, visit.trip, visit.end)
  claim any plan: Plan {
    is_plan(layout, keys, now, plan)
      and plan.distance(efforts, now).couplings <= visit.distance(efforts, now).couplings
  }

  if not is_plan(layout, keys, now, visit) { sets_out(layout, keys, efforts, now, visit.end) }
}

// Plans go on getting nearer, so they come to a finish.
proof fn plan_finishes(
  layout: Layout,
  keys: [Cars],
  efforts: [Effort],
  from: Position,
  done: [Move],
  plan: Plan,
) {
  spec now = played(layout, from, done)

  require is_exact(layout, keys, efforts), fits(layout, now), is_plan(layout, keys, now, plan)

  claim any moves: Moves {
    finishes(layout, from, moves.list)
      and moves.list.count_of(:couple)
        <= done.count_of(:couple) + plan.distance(efforts, now).couplings
  }

  decreases (
    plan.distance(efforts, now).couplings,
    plan.distance(efforts, now).trips,
    plan.distance(efforts, now).stage,
  )

  if now.train != layout.order {
    move = first_move(now, plan.trip)
    next = moved(layout, now, move)
    one_move_nearer(layout, keys, efforts, now, plan)
    prove every rest: Plan {
      if is_plan(layout, keys, next, rest)
          and is_nearer(rest.distance(efforts, next), plan.distance(efforts, now)) {
        any moves: Moves {
          finishes(layout, from, moves.list)
            and moves.list.count_of(:couple)
              <= (done + [move]).count_of(:couple) + rest.distance(efforts, next).couplings
        }
      }
    } by {
      plan_finishes(layout, keys, efforts, from, done + [move], rest)
    }
  }
}

// A count that the table says is both needed and enough is the fewest.
proof fn bounds_meet(layout: Layout, keys: [Cars], efforts: [Effort], now: Position, count: Int) {
  require is_exact(layout, keys, efforts), now.train != layout.order
  require needs(layout, keys, efforts, now, count), is_enough(layout, keys, efforts, now, count)
  claim is_fewest(layout, now, count)

  nothing_beats(layout, keys, efforts, now, count)
  prove every visit: Plan {
    if visit.trip.siding == now.set_siding
        and ends_at(layout, keys, now.train, now.sidings, visit.trip, visit.end) {
      any plan: Plan {
        is_plan(layout, keys, now, plan)
          and plan.distance(efforts, now).couplings <= visit.distance(efforts, now).couplings
      }
    }
  } by {
    has_a_plan(layout, keys, efforts, now, visit)
  }

  prove every plan: Plan {
    if is_plan(layout, keys, now, plan) and plan.distance(efforts, now).couplings <= count {
      is_fewest(layout, now, count)
    }
  } by {
    plan_finishes(layout, keys, efforts, now, [], plan)
  }
}

// On the lead, an arrangement's own entry in the table is the fewest.
proof fn table_is_fewest(layout: Layout, keys: [Cars], efforts: [Effort], now: Position, at: Int) {
  require is_exact(layout, keys, efforts), 0 <= at < keys.size == efforts.size
  require fits(layout, now), not now.is_pushed_in, now.train != layout.order
  require keys[at].train == now.train, keys[at].sidings == now.sidings
  claim is_fewest(layout, now, efforts[at].couplings)

  // The trip that changes nothing leads to that entry.
  stay = Plan { trip: Trip { siding: now.set_siding, keep: now.train.size }, end: at }
  prove ends_at(layout, keys, now.train, now.sidings, stay.trip, stay.end)
  prove stay.distance(efforts, now).couplings == efforts[at].couplings
  bounds_meet(layout, keys, efforts, now, efforts[at].couplings)
}
