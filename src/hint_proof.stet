part of solver

// Why the hints lead to a best finish, and never go round in a circle. None of this is built into
// the game.
//
// A hint begins the plan that's nearest the finish. That move leaves a plan that's nearer still, so
// the next hint's is nearer too.

spec fn plan_for(keys: [Cars], now: Position, trip: Trip) -> Plan {
  end = keys.find_where(cars => is_after_trip(cars, now.train, now.sidings, trip.siding, trip.keep))
  Plan { trip, end: end else -1 }
}

// The other plan is no nearer the finish, and if it's just as near, it keeps no more cars.
spec fn Plan.is_as_good_as(self, other: Plan, efforts: [Effort], now: Position) -> Bool {
  (mine, theirs) = (@distance(efforts, now), other.distance(efforts, now))
  is_nearer(mine, theirs) or (mine == theirs and @trip.keep >= other.trip.keep)
}

// No plan is better than this trip's.
spec fn is_best_trip(
  layout: Layout,
  keys: [Cars],
  efforts: [Effort],
  now: Position,
  trip: Trip,
) -> Bool {
  plan = plan_for(keys, now, trip)
  is_plan(layout, keys, now, plan) and every other: Plan {
    if is_plan(layout, keys, now, other) { plan.is_as_good_as(other, efforts, now) }
  }
}

// There's a hint until the yard is finished, which is the first move of a best trip.
spec fn Solution.is_hint(self, yard: Yard, next: Hint?) -> Bool {
  hint = next else return yard.is_finished()
  not yard.is_finished()
    and is_best_trip(yard.layout, @arrangements.keys(), @efforts, yard.position(), hint.trip)
    and hint.move == first_move(yard.position(), hint.trip)
}

spec fn Solution.distance_by(self, yard: Yard, next: Hint?) -> Distance {
  hint = next else return Distance { couplings: 0, trips: 0, stage: 0 }
  plan_for(@arrangements.keys(), yard.position(), hint.trip).distance(@efforts, yard.position())
}

proof fn ends_in_the_table(
  layout: Layout,
  keys: [Cars],
  efforts: [Effort],
  now: Position,
  trip: Trip,
) {
  require siding_needs(layout, keys, efforts, now.train, now.sidings, trip.siding, 0)
  require can_keep(layout, now.train, now.sidings, trip.siding, trip.keep)
  claim ends_at(layout, keys, now.train, now.sidings, trip, plan_for(keys, now, trip).end)
}

// An unfinished yard has a trip to make, and the table knows where each one ends.
proof fn has_an_option(layout: Layout, keys: [Cars], efforts: [Effort], now: Position) {
  require is_exact(layout, keys, efforts),
    needs(layout, keys, efforts, now, 0),
    now.train != layout.order
  claim any trip: Trip { is_option(layout, now, trip) }
  claim every trip: Trip {
    if is_option(layout, now, trip) { is_plan(layout, keys, now, plan_for(keys, now, trip)) }
  } by {
    if trip.siding != now.set_siding {
      after_move(layout, keys, efforts, now, 0, :throw_switches(trip.siding))
    }
  }

  has_a_way_out(layout, now)
}

// A hint is a move that's allowed, spends no coupling in vain, and brings the finish nearer.
proof fn hints_close_in(solution: Solution, yard: Yard, hint: Hint, after: Yard, next: Hint?) {
  require reaches(solution.start, yard), solution.is_hint(yard, hint), solution.is_hint(after, next)
  require after.layout == yard.layout,
    after.position() == moved(yard.layout, yard.position(), hint.move)
  claim is_allowed(yard.layout, yard.position(), hint.move)
  claim next is none
    or is_nearer(solution.distance_by(after, next), solution.distance_by(yard, hint))
  claim solution.distance_by(after, next).couplings + Int(hint.move is :couple)
    <= solution.distance_by(yard, hint).couplings

  keys = solution.arrangements.keys()
  reached_is_covered(solution, yard)
  one_move_nearer(
    yard.layout,
    keys,
    solution.efforts,
    yard.position(),
    plan_for(keys, yard.position(), hint.trip),
  )
}

// No finish takes fewer couplings than the hint's trip leads to.
proof fn hint_is_fewest(solution: Solution, yard: Yard, next: Hint?) {
  require reaches(solution.start, yard), solution.is_hint(yard, next)
  claim every moves: Moves {
    if finishes(yard.layout, yard.position(), moves.list) {
      moves.list.count_of(:couple) >= solution.distance_by(yard, next).couplings
    }
  }

  if next is not none {
    keys = solution.arrangements.keys()
    reached_is_covered(solution, yard)
    (layout, efforts, now) = (yard.layout, solution.efforts, yard.position())
    count = solution.distance_by(yard, next).couplings
    prove every keep in 0..=now.train.size + now.sidings[now.set_siding].size {
      if can_keep(layout, now.train, now.sidings, now.set_siding, keep) {
        trip_needs(keys, efforts, now.train, now.sidings, now.set_siding, keep, count)
      }
    } by {
      plan = plan_for(keys, now, Trip { siding: now.set_siding, keep })
      ends_in_the_table(layout, keys, efforts, now, plan.trip)
      has_a_plan(layout, keys, efforts, now, plan)
    }

    nothing_beats(layout, keys, efforts, now, count)
  }
}

// No hint takes back the one before it. The hints name one trip until the train pulls out or
// finishes, and it then has just the cars that they said. They don't send it straight back in.
pub proof fn hints_keep_their_word(
  solution: Solution,
  yard: Yard,
  hint: Hint,
  after: Yard,
  next: Hint?,
) {
  require reaches(solution.start, yard), reaches(solution.start, after)
  require solution.hint(yard) == hint, solution.hint(after) == next
  require after.position() == moved(yard.layout, yard.position(), hint.move)
  claim if hint.move is :pull_out or after.is_finished() {
    after.set_siding == hint.trip.siding and after.cars.train.size == hint.trip.keep
  }

  claim if next is some(second) {
    if hint.move is :pull_out {
      second.trip.siding != hint.trip.siding
    } else {
      second.trip == hint.trip
    }
  }

  (layout, keys, efforts) = (yard.layout, solution.arrangements.keys(), solution.efforts)
  reached_is_covered(solution, yard)
  if next is some(second) {
    keeps_to_its_trip(layout, keys, efforts, yard.position(), hint.trip, second.trip)
  } else {
    finishes_at_its_end(layout, keys, efforts, yard.position(), hint.trip)
  }
}

// Both trips are open to the train before the move and after it, and each is the best in its turn.
proof fn keeps_to_its_trip(
  layout: Layout,
  keys: [Cars],
  efforts: [Effort],
  now: Position,
  trip: Trip,
  next_trip: Trip,
) {
  spec move = first_move(now, trip)
  spec next = moved(layout, now, move)

  require is_exact(layout, keys, efforts), fits(layout, now), now.train != layout.order
  require is_best_trip(layout, keys, efforts, now, trip)
  require is_best_trip(layout, keys, efforts, next, next_trip)

  claim if move is :pull_out { next_trip.siding != trip.siding } else { next_trip == trip }

  (plan, next_plan) = (plan_for(keys, now, trip), plan_for(keys, next, next_trip))
  prove is_allowed(layout, now, move)
  if move is :pull_out {
    sets_out(layout, keys, efforts, next, plan.end)
    prove if next_trip.siding == trip.siding { is_plan(layout, keys, now, next_plan) }
  } else if move is :push_in and next_trip.keep == now.train.size {
    prove is_plan(layout, keys, next, plan)
    sets_out(layout, keys, efforts, now, next_plan.end)
  } else {
    prove next.train + next.sidings[now.set_siding] == now.train + now.sidings[now.set_siding]
    prove is_plan(layout, keys, next, plan)
    prove is_plan(layout, keys, now, next_plan)
  }
}

// A trip that would go on past the finish is worse than the one that stops there.
proof fn finishes_at_its_end(
  layout: Layout,
  keys: [Cars],
  efforts: [Effort],
  now: Position,
  trip: Trip,
) {
  spec next = moved(layout, now, first_move(now, trip))

  require is_exact(layout, keys, efforts), needs(layout, keys, efforts, now, 0)
  require now.train != layout.order, next.train == layout.order
  require is_best_trip(layout, keys, efforts, now, trip)

  claim next.set_siding == trip.siding and next.train.size == trip.keep

  to_finish = Trip { siding: now.set_siding, keep: next.train.size }
  ends_in_the_table(layout, keys, efforts, now, to_finish)
}
