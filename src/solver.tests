import ./yard { Car, yard_of }

fn par_of(start: Yard) -> Size? { (try solve(start)).fewest_couplings(start) }

fn all_moves(yard: Yard) -> List<Move> {
  var moves: List<Move> = [:push_in, :couple, :uncouple, :pull_out]
  for siding in 0..yard.cars.sidings.size {
    moves.extend([:throw_switches(siding), :run_to(siding)])
  }

  moves
}

// The model knows nothing of trips. It tries the player's own moves: all that's free, then one
// coupling, then all that's free again, and so on.
fn model_fewest_couplings(start: Yard) -> Size? {
  var seen = Set<Yard>(), pending: List<Yard> = [start], count = 0
  while not pending.is_empty() {
    var coupled = List<Yard>()
    while pending.pop() is some(yard) {
      if yard.is_finished() { return count }
      if not seen.add(yard) { continue }
      for move in all_moves(yard) {
        if move is :couple {
          coupled.push(yard.after(move))
        } else {
          pending.push(yard.after(move))
        }
      }
    }

    pending = coupled
    count += 1
  }

  none
}

// Every position that the player can get into, including those in the middle of a trip.
fn reachable_from(start: Yard) -> Set<Yard> {
  var seen = Set.of([start]), done = 0
  while done < seen.size {
    yard = copy seen.key_at(done)
    for move in all_moves(yard) { _ = seen.add(yard.after(move)) }
    done += 1
  }

  seen
}

type Room = Size where it <= 3

// Deals up to four cars into three sidings, and orders some of them. The yard may have no way to
// be finished.
fn dealt_yard(lead_room: Room, rooms: [Room; 3], cars: [(Car, u8); 4], order_size: Room) -> Yard {
  var sidings: List<List<Car>> = [[], [], []], dealt = List<Car>()
  for (car, choice) in cars {
    at = choice % 3
    if sidings[at].size == rooms[at] { continue }
    sidings[at].push(car)
    dealt.push(car)
  }

  order = copy dealt.first_items(order_size + 1)
  layout = Layout {
    lead_room,
    siding_rooms: rooms.map(room => Size(room)),
    order: order.reversed(),
  }

  Yard.of(layout, sidings) else panic("the cars fit")
}

test "cars that already stand in order take one coupling" {
  expect par_of(yard_of(lead: 1, order: "BTC", sidings: [(3, "BTC"), (1, "")])) == 1
}

test "leaving cars is free" {
  // Take both cars, leave T in the empty siding and then B in the other, and fetch them in turn.
  expect par_of(yard_of(lead: 2, order: "TB", sidings: [(2, "BT"), (1, "")])) == 3

  // Take the spare and B, leave B in front of T, leave the spare, and fetch the two together.
  expect par_of(yard_of(lead: 2, order: "BT", sidings: [(2, ".B"), (2, "T")])) == 2
}

test "a yard that starts finished takes no couplings" {
  expect par_of(yard_of(lead: 1, order: "", sidings: [(2, "BT"), (1, "")])) == 0
}

test "a yard that can't be finished has no solution" {
  // There's nowhere to swap them.
  expect solve(yard_of(lead: 2, order: "TB", sidings: [(2, "BT")])) is none

  // There's no coal hopper.
  expect solve(yard_of(lead: 2, order: "BC", sidings: [(2, "BT"), (2, "")])) is none
}

test "par is what the player's own moves can do" (
  lead_room: Room,
  rooms: [Room; 3],
  cars: [(Car, u8); 4],
  order_size: Room,
) {
  start = dealt_yard(lead_room, rooms, cars, order_size)
  expect par_of(start) == model_fewest_couplings(start)
}

test "the fewest couplings are right from every position, even in the middle of a trip" {
  start = yard_of(lead: 2, order: "BTC", sidings: [(2, "CT"), (2, "B")])
  solution = solve(start) else panic("it can be finished")
  for yard in reachable_from(start) {
    expect solution.fewest_couplings(yard) == model_fewest_couplings(yard)
  }
}

test "the hints take the shortest way through a simple yard" {
  start = yard_of(lead: 1, order: "BT", sidings: [(2, "T"), (2, "B.")])
  solution = solve(start) else panic("it can be finished")
  expect solution.route(start) == [
    :throw_switches(1),
    :push_in,
    :couple,
    :uncouple,
    :pull_out,
    :throw_switches(0),
    :push_in,
    :couple,
  ]
}

test "a hint backs out of a siding that was a mistake" {
  start = yard_of(lead: 1, order: "BT", sidings: [(2, "T"), (2, "B.")])
  solution = solve(start) else panic("it can be finished")
  expect solution.hint(start.after(:push_in))?.move == :pull_out
}

test "from every position, the hints finish with the fewest couplings" (
  lead_room: Room,
  rooms: [Room; 3],
  cars: [(Car, u8); 4],
  order_size: Room,
  choice: u16,
) {
  start = dealt_yard(lead_room, rooms, cars, order_size)
  solution = solve(start) else return
  positions = reachable_from(start)
  from = positions.key_at(choice % positions.size)
  route = solution.route(from)
  expect from.after_all(route).is_finished()
  expect couplings(route) == model_fewest_couplings(from)
}

test "the hints never go round in a circle" {
  start = yard_of(lead: 2, order: "BTCB", sidings: [(3, "CTB"), (2, ".B"), (1, "")])
  solution = solve(start) else panic("it can be finished")
  for from in reachable_from(start) {
    var seen = Set<Yard>(), now = from
    while solution.hint(now) is some(hint) {
      expect seen.add(now)
      now = now.after(hint.move)
    }
  }
}

test "the starts with a par are just those that take the player that many couplings" {
  start = yard_of(lead: 2, order: "BTC", sidings: [(2, "CT"), (2, "B."), (1, "")])
  solution = solve(start) else panic("it can be finished")
  starts = reachable_from(start).filter(yard => {
    yard.cars.train.is_empty() and yard.set_siding == 0 and not yard.is_pushed_in
  })

  par = each(2..=4)
  expected = starts.filter(yard => model_fewest_couplings(yard) == par)
  expect not expected.is_empty() and Set.of(solution.starts_with_par(par)) == expected
}
