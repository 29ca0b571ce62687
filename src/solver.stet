// Works out the fewest couplings that finish a yard, from every arrangement that its cars can
// reach. The search goes by trips and not by single moves, which leaves far fewer to visit.
part lower_bound, upper_bound, hint_proof

import ./yard {
  Car, Cars, Layout, Move, Moves, Position, Yard, are_allowed, couplings, finishes, is_allowed,
  is_fewest, moved, one_move_further, played, reaches,
}

// A visit to a siding, after which the engine has `keep` cars.
pub data Trip { siding: Size, keep: Size }

// The next move, and the trip that it's part of.
pub data Hint { move: Move, trip: Trip }

// What it takes to finish. Trips are free, and only break ties, so that no route dawdles. The
// fields are narrow because the search's speed depends on how many of these fit in the cache.
data Effort { couplings: u16, trips: u16 }

Effort is Ordered

// The same for a finish that begins with a given trip, which may not fit an Effort's fields.
data WideEffort { couplings: Size, trips: Size }

WideEffort is Ordered

// A trip that leads to the arrangement at position `to`.
data Link { to: u32, couplings: u16 }

// Every arrangement that trips can reach, and the links from each.
data Graph { arrangements: Set<Cars>, links: List<List<Link>> }

pub type Solution {
  pub readonly start: Yard,
  arrangements: Set<Cars>,
  efforts: List<Effort>,  // One for each arrangement.
}
  claim is_settled(@start.layout, @arrangements.keys(), @efforts)
  claim is_attained(@start.layout, @arrangements.keys(), @efforts)
  claim @arrangements.size > 0
    and @arrangements.keys()[0] == @start.cars
    and not @start.is_pushed_in

// Settles a yard whose engine is on the lead. Returns none unless it can be finished from every
// arrangement that it can reach.
pub fn solve(take start: Yard) -> Solution? {
  require not start.is_pushed_in
  claim if result is some(solution) { solution.start == old start }

  Graph { arrangements, links } = explore(start.layout, start.cars)
  var efforts = arrangements.map(cars => effort_before_search(start.layout, cars))
  while improve(edit efforts, links) {
    invariant every at, cars in arrangements.keys() {
      if cars.train == start.layout.order { efforts[at] == Effort { couplings: 0, trips: 0 } }
    }

    invariant every at, cars in arrangements.keys() {
      cars.train == start.layout.order or is_offered(efforts[at], links[at], efforts)
    }
  }

  var settled = List<Effort>()
  for done, effort in efforts {
    invariant settled.size == done and every at in 0..done { efforts[at] == settled[at] }

    settled.push(try effort)
  }

  Solution { start, arrangements, efforts: settled }
}

// The fewest couplings that finish the yard from a position that was reached from the start.
pub fn Solution.fewest_couplings(self, yard: Yard) -> Size {
  require yard.layout == @start.layout
  proved require reaches(@start, yard)
  claim is_fewest(yard.layout, yard.position(), result)
  claim never panics
  claim terminates

  spec keys = @arrangements.keys()
  proof reached_is_covered(self, yard)
  if yard.is_finished() {
    proof finished_is_fewest(yard.layout, yard.position())
    return 0
  }

  proof has_a_way_out(yard.layout, yard.position())
  var fewest: Size? = none
  trips = trips_into(yard.layout, yard.cars, yard.set_siding)
  for done, trip in trips {
    invariant every seen in trips[..done] {
      fewest is some(count)
        and trip_needs(
          keys, @efforts, yard.cars.train, yard.cars.sidings, seen.siding, seen.keep, count,
        )
    }

    // No trip so far takes fewer, and one of them takes no more.
    invariant if fewest is some(count) {
      is_enough(yard.layout, keys, @efforts, yard.position(), count)
    }

    needed = @effort_by(yard, trip).couplings
    if fewest is some(known) and known <= needed { continue }
    fewest = needed
  }

  count = fewest else panic("a train can always get back out of a siding")
  proof bounds_meet(yard.layout, keys, @efforts, yard.position(), count)
  count
}

// Returns the arrangements in the table that would start a yard with this par.
pub fn Solution.starts_with_par(self, par: Size) -> List<Yard> {
  require par > 0
  claim every start in result { start.layout == @start.layout and start.has_par(par) }

  var starts = List<Yard>()
  for at in 0..@efforts.size {
    cars = @arrangements.key_at(at)
    if not cars.train.is_empty() or @efforts[at].couplings != par { continue }
    start = Yard.of(copy @start.layout, cars.sidings) else panic("no trip overfills a siding")
    proof table_is_fewest(start.layout, @arrangements.keys(), @efforts, start.position(), at)
    starts.push(start)
  }

  starts
}

// Returns the first step toward the best finish, or none if the yard is finished.
pub fn Solution.hint(self, yard: Yard) -> Hint? {
  require yard.layout == @start.layout
  proved require reaches(@start, yard)
  claim @is_hint(yard, result)
  claim if result is some(next) { next.move is not :run_to(_) }
  claim never panics
  claim terminates

  if yard.is_finished() { return none }
  proof reached_is_covered(self, yard)
  trip = @best_trip(yard)
  Hint { trip, move: next_move(yard, trip) }
}

// Returns the moves that the hints give, from this position to the finish.
pub fn Solution.route(self, from: Yard) -> List<Move> {
  require from.layout == @start.layout
  proved require reaches(@start, from)
  claim are_allowed(from.layout, from.position(), result)
    and finishes(from.layout, from.position(), result)
  claim is_fewest(from.layout, from.position(), result.count_of(:couple))

  // Each move is the hint for the position that it's made in.
  claim every at, move in result {
    any then: Yard {
      then.position() == played(from.layout, from.position(), result[..at])
        and reaches(@start, then)
        and @hint(then)?.move == move
    }
  }

  claim never panics
  claim terminates

  var moves = List<Move>(), now = from, next = @hint(from)
  spec first = next
  spec fewest = @distance_by(from, next).couplings
  while next is some(hint) {
    invariant reaches(@start, now) and now.position() == played(from.layout, from.position(), moves)
    invariant @is_hint(now, next) and next == @hint(now)
    invariant moves.count_of(:couple) + @distance_by(now, next).couplings <= fewest
    decreases (
      @distance_by(now, next).couplings,
      @distance_by(now, next).trips,
      @distance_by(now, next).stage,
    )

    spec before = now
    now = now.after(hint.move)
    proof one_move_further(@start, before, hint.move, now)
    moves.push(hint.move)
    next = @hint(now)
    proof hints_close_in(self, before, hint, now, next)
  }

  proof hint_is_fewest(self, from, first)
  moves
}

// Among trips that are equally good, this prefers to get on with the one that's under way, and not
// to pull out or throw the switches. Then it prefers to keep more cars, since the train comes to
// that trip's end first as it uncouples. Otherwise a hint could take back the one before it.
fn Solution.best_trip(self, yard: Yard) -> Trip {
  proved require yard.layout == @start.layout and not yard.is_finished()
  proved require needs(yard.layout, @arrangements.keys(), @efforts, yard.position(), 0)
  claim is_best_trip(yard.layout, @arrangements.keys(), @efforts, yard.position(), result)
  claim never panics

  proof has_an_option(yard.layout, @arrangements.keys(), @efforts, yard.position())
  trips = options(yard)
  best = trips.min_by(trip => {
    turns_away = trip.siding != yard.set_siding or trip.keep == yard.cars.train.size
    (@effort_by(yard, trip), turns_away, -trip.keep)
  })

  chosen = best else panic("an unfinished yard has a trip to make")
  spec (keys, now) = (@arrangements.keys(), yard.position())
  prove every other: Plan {
    if is_plan(yard.layout, keys, now, other) {
      plan_for(keys, now, chosen).is_as_good_as(other, @efforts, now)
    }
  } by {
    prove trips.has(other.trip)
    prove other.distance(@efforts, now).couplings == @effort_by(yard, other.trip).couplings
    prove other.distance(@efforts, now).trips == @effort_by(yard, other.trip).trips
  }

  chosen
}

// The trips that can come next, or that can be the one under way.
fn options(yard: Yard) -> List<Trip> {
  claim every trip: Trip {
    result.has(trip) == is_option(yard.layout, yard.position(), trip)
  }

  if yard.is_pushed_in { return trips_into(yard.layout, yard.cars, yard.set_siding) }
  var trips = List<Trip>()
  for siding in 0..yard.cars.sidings.size {
    invariant every trip: Trip {
      trips.has(trip)
        == (trip.siding < siding
          and can_keep(yard.layout, yard.cars.train, yard.cars.sidings, trip.siding, trip.keep))
    }

    trips.append(trips_into(yard.layout, yard.cars, siding))
  }

  trips.retain(trip => trip.keep != yard.cars.train.size)
  trips
}

fn next_move(yard: Yard, trip: Trip) -> Move {
  claim result == first_move(yard.position(), trip)

  if trip.siding != yard.set_siding { return :throw_switches(trip.siding) }
  if not yard.is_pushed_in { return :push_in }
  if trip.keep > yard.cars.train.size { return :couple }
  if trip.keep < yard.cars.train.size { :uncouple } else { :pull_out }
}

// What it takes to finish, if this trip comes first.
fn Solution.effort_by(self, yard: Yard, trip: Trip) -> WideEffort {
  proved require any end in 0..@efforts.size {
    ends_at(yard.layout, @arrangements.keys(), yard.cars.train, yard.cars.sidings, trip, end)
  }

  claim every end in 0..@efforts.size {
    if ends_at(yard.layout, @arrangements.keys(), yard.cars.train, yard.cars.sidings, trip, end) {
      distance(yard.position(), trip, @efforts[end]).couplings == result.couplings
        and distance(yard.position(), trip, @efforts[end]).trips == result.trips
    }
  }

  claim never panics

  at = @arrangements.position(after_trip(yard.cars, trip))
    else panic("the search reached everything")
  rest = @efforts[at]
  WideEffort {
    couplings: Size(rest.couplings) + couplings_for(yard.cars, trip),
    trips: Size(rest.trips) + if trip.keep == yard.cars.train.size { 0 } else { 1 },
  }
}

fn Effort.plus_trip(self, added_couplings: u16) -> Effort {
  Effort { couplings: @couplings + added_couplings, trips: @trips + 1 }
}

// A trip has to leave no more than the siding holds, and then either pull out or finish the yard.
fn is_possible(layout: Layout, cars: Cars, trip: Trip) -> Bool {
  proved require trip.siding < cars.sidings.size == layout.siding_rooms.size
  claim result == can_keep(layout, cars.train, cars.sidings, trip.siding, trip.keep)
  claim never panics

  standing = cars.sidings[trip.siding]
  left = cars.train.size + standing.size - trip.keep
  if left < 0 or left > layout.siding_rooms[trip.siding] { return false }
  trip.keep <= layout.lead_room
    or (trip.keep == layout.order.size and (cars.train + standing)[..trip.keep] == layout.order)
}

// Returns the possible trips into a siding, which may include one that changes nothing.
fn trips_into(layout: Layout, cars: Cars, siding: Size) -> List<Trip> {
  proved require siding < cars.sidings.size == layout.siding_rooms.size
  claim never panics
  claim every trip in result {
    trip.siding == siding and can_keep(layout, cars.train, cars.sidings, siding, trip.keep)
  }

  claim every keep in 0..=cars.train.size + cars.sidings[siding].size {
    if can_keep(layout, cars.train, cars.sidings, siding, keep) {
      result.has(Trip { siding, keep })
    }
  }

  var trips = List<Trip>()
  for keep in 0..cars.train.size + cars.sidings[siding].size + 1 {
    trip = Trip { siding, keep }
    if is_possible(layout, cars, trip) { trips.push(trip) }
  }

  trips
}

fn after_trip(cars: Cars, trip: Trip) -> Cars {
  proved require trip.siding < cars.sidings.size
    and trip.keep <= cars.train.size + cars.sidings[trip.siding].size
  claim never panics
  claim is_after_trip(result, cars.train, cars.sidings, trip.siding, trip.keep)

  var after = cars
  after.train.extend(cars.sidings[trip.siding])
  after.sidings[trip.siding] = after.train.split_off(trip.keep)
  after
}

// Leaving cars is free, and one coupling picks up any number of them.
fn couplings_for(cars: Cars, trip: Trip) -> u16 {
  if trip.keep > cars.train.size { 1 } else { 0 }
}

fn explore(layout: Layout, start: Cars) -> Graph {
  proved require start.sidings.size == layout.siding_rooms.size
  claim result.links.size == result.arrangements.size
  claim every at, cars in result.arrangements.keys() {
    has_all_links(layout, result.arrangements.keys(), result.links[at], cars)
  }

  claim every at, cars in result.arrangements.keys() {
    has_only_trips(layout, result.arrangements.keys(), result.links[at], cars)
  }

  claim result.arrangements.size > 0 and result.arrangements.keys()[0] == start

  var arrangements = Set.of([start]), links = List<List<Link>>()
  while links.size < arrangements.size {
    invariant every cars in arrangements.keys() { cars.sidings.size == layout.siding_rooms.size }
    invariant every at in 0..links.size {
      has_all_links(layout, arrangements.keys(), links[at], arrangements.keys()[at])
    }

    invariant every at in 0..links.size {
      has_only_trips(layout, arrangements.keys(), links[at], arrangements.keys()[at])
    }

    cars = copy arrangements.key_at(links.size)
    links.push(links_from(layout, cars, edit arrangements))
  }

  Graph { arrangements, links }
}

// Adds any new arrangements that the links lead to.
fn links_from(layout: Layout, cars: Cars, edit arrangements: Set<Cars>) -> List<Link> {
  proved require cars.sidings.size == layout.siding_rooms.size
  claim every added in arrangements.keys()[old arrangements.size..] {
    added.sidings.size == cars.sidings.size
  }

  claim (old arrangements).keys().is_prefix_of(arrangements.keys())
  claim has_all_links(layout, arrangements.keys(), result, cars)
  claim has_only_trips(layout, arrangements.keys(), result, cars)

  var links = List<Link>()
  if cars.train == layout.order { return links }
  for siding in 0..cars.sidings.size {
    trips = trips_into(layout, cars, siding)
    for done, trip in trips {
      invariant has_only_trips(layout, arrangements.keys(), links, cars)
      invariant every seen in 0..siding {
        has_links_into(layout, arrangements.keys(), links, cars, seen)
      }

      invariant every seen in trips[..done] {
        seen.keep == cars.train.size
          or has_link(arrangements.keys(), links, cars, seen.siding, seen.keep)
      }

      if trip.keep == cars.train.size { continue }
      to = position_or_add(edit arrangements, after_trip(cars, trip))
      links.push(Link { to: u32(to), couplings: couplings_for(cars, trip) })
    }
  }

  links
}

fn position_or_add(edit arrangements: Set<Cars>, take cars: Cars) -> Size {
  claim (old arrangements).keys().is_prefix_of(arrangements.keys())
  claim arrangements.keys() == (old arrangements).keys()
    or arrangements.keys() == (old arrangements).keys() + [old cars]
  claim result < arrangements.size and arrangements.keys()[result] == old cars

  if arrangements.position(cars) is some(at) { return at }
  _ = arrangements.add(cars)
  arrangements.size - 1
}

fn effort_before_search(layout: Layout, cars: Cars) -> Effort? {
  if cars.train == layout.order { Effort { couplings: 0, trips: 0 } } else { none }
}

// Lowers each effort to the best that one of its links offers, and returns whether any changed.
// Finished arrangements tend to be found late, so going backward takes fewer rounds.
fn improve(edit efforts: List<Effort?>, links: [List<Link>]) -> Bool {
  require links.size == efforts.size
  claim efforts.size == old efforts.size
  claim every at, before in old efforts {
    if before is some(was) { efforts[at] is some(now) and now <= was }
  }

  claim result or every at, effort in efforts { is_best(effort, links[at], efforts) }
  claim every at, before in old efforts {
    if is_offered(before, links[at], old efforts) { is_offered(efforts[at], links[at], efforts) }
  }

  var has_improved = false
  for at in reverse 0..links.size {
    for done, link in links[at] {
      invariant has_improved or is_best(efforts[at], links[at][..done], efforts)

      rest = efforts[link.to] else continue
      effort = rest.plus_trip(link.couplings)
      if efforts[at] is some(known) and known <= effort { continue }
      efforts[at] = effort
      has_improved = true
    }
  }

  has_improved
}
