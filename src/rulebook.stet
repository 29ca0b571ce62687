part of yard

// The rules again, as the claims use them. None of this is built into the game.

pub spec data Position {
  train: List<Car>,
  sidings: List<List<Car>>,
  set_siding: Int,
  is_pushed_in: Bool,
}

pub spec fn Yard.position(self) -> Position {
  Position {
    train: @cars.train,
    sidings: @cars.sidings,
    set_siding: @set_siding,
    is_pushed_in: @is_pushed_in,
  }
}

pub spec fn is_allowed(layout: Layout, now: Position, move: Move) -> Bool {
  if now.train == layout.order { return false }
  if not (0 <= now.set_siding < now.sidings.size == layout.siding_rooms.size) { return false }
  standing = now.sidings[now.set_siding].size
  match move {
    :throw_switches(siding) => not now.is_pushed_in and siding < now.sidings.size
    :push_in => not now.is_pushed_in
    :couple => now.is_pushed_in and standing > 0
    :uncouple =>
      now.is_pushed_in and now.train.size > 0 and standing < layout.siding_rooms[now.set_siding]
    :pull_out => now.is_pushed_in and now.train.size <= layout.lead_room
    :run_to(siding) => now.is_pushed_in
      and now.train.size <= layout.lead_room
      and siding < now.sidings.size
      and siding != now.set_siding
  }
}

// What the player is told about the position by each reason for a refusal.
pub spec fn is_true_of(reason: Refusal, layout: Layout, now: Position) -> Bool {
  if not (0 <= now.set_siding < now.sidings.size == layout.siding_rooms.size) { return false }
  standing = now.sidings[now.set_siding].size
  match reason {
    :finished => now.train == layout.order
    :no_such_siding => true  // This one is about the move alone.
    :switches_occupied | :already_in_siding => now.is_pushed_in
    :already_on_lead | :couple_on_lead => not now.is_pushed_in
    :uncouple_on_lead => not now.is_pushed_in and now.train.size > 0
    :nothing_to_couple => now.is_pushed_in and standing == 0
    :nothing_to_uncouple => now.train.size == 0
    :siding_full => now.is_pushed_in and standing == layout.siding_rooms[now.set_siding]
    :lead_too_short => now.is_pushed_in and now.train.size > layout.lead_room
  }
}

// A reason has to be about the move that was tried, as well as true.
pub spec fn stands_in_the_way(reason: Refusal, move: Move, now: Position) -> Bool {
  match reason {
    :finished => true
    :no_such_siding =>
      move is :throw_switches(siding) | :run_to(siding) and siding >= now.sidings.size
    :switches_occupied => move is :throw_switches(_)
    :already_in_siding => move is :push_in or (move is :run_to(siding) and siding == now.set_siding)
    :couple_on_lead | :nothing_to_couple => move is :couple
    :uncouple_on_lead | :nothing_to_uncouple | :siding_full => move is :uncouple
    :already_on_lead | :lead_too_short => move is :pull_out | :run_to(_)
  }
}

pub spec fn moved(layout: Layout, now: Position, move: Move) -> Position {
  if not is_allowed(layout, now, move) { return now }
  standing = now.sidings[now.set_siding]
  match move {
    :throw_switches(siding) | :run_to(siding) => Position { ..now, set_siding: siding }
    :push_in => Position { ..now, is_pushed_in: true }
    :couple => Position {
      ..now,
      train: now.train + standing,
      sidings: now.sidings.with_item_at(now.set_siding, []),
    }
    :uncouple => Position {
      ..now,
      train: now.train[..now.train.size - 1],
      sidings: now.sidings.with_item_at(now.set_siding, now.train[now.train.size - 1..] + standing),
    }
    :pull_out => Position { ..now, is_pushed_in: false }
  }
}

// A run is only a shortcut. It gets the train just where three single moves would, and so can't
// take it anywhere that they couldn't.
pub proof fn run_is_three_moves(layout: Layout, now: Position, siding: Size) {
  require now.is_pushed_in

  spec on_lead = moved(layout, now, :pull_out)
  spec switched = moved(layout, on_lead, :throw_switches(siding))
  claim moved(layout, now, :run_to(siding)) == moved(layout, switched, :push_in)
}

pub spec fn played(layout: Layout, start: Position, moves: [Move]) -> Position {
  last = moves.last() else return start
  moved(layout, played(layout, start, moves[..moves.size - 1]), last)
}

// Any number of moves, with no limit on how many.
pub spec data Moves { list: List<Move> }

// The player can get from one yard to the other.
pub spec fn reaches(start: Yard, yard: Yard) -> Bool {
  yard.layout == start.layout and any moves: Moves {
    played(start.layout, start.position(), moves.list) == yard.position()
  }
}

pub spec fn finishes(layout: Layout, from: Position, moves: [Move]) -> Bool {
  played(layout, from, moves).train == layout.order
}

// What par means, with no word of how it's found: it can be matched, and it can't be beaten.
pub spec fn is_fewest(layout: Layout, from: Position, count: Int) -> Bool {
  (any moves: Moves {
    finishes(layout, from, moves.list) and moves.list.count_of(:couple) == count
  })
    and every moves: Moves {
      if finishes(layout, from, moves.list) { moves.list.count_of(:couple) >= count }
    }
}

// The engine is alone on the lead, and this is the fewest couplings that finish from there.
pub spec fn Yard.has_par(self, par: Int) -> Bool {
  @cars.train.size == 0 and not @is_pushed_in and is_fewest(@layout, @position(), par)
}

pub proof fn reaches_itself(start: Yard) {
  claim reaches(start, start)

  prove played(start.layout, start.position(), Moves { list: [] }.list) == start.position()
}

pub proof fn one_move_further(start: Yard, yard: Yard, move: Move, next: Yard) {
  require reaches(start, yard)
  require next.layout == yard.layout, next.position() == moved(yard.layout, yard.position(), move)
  claim reaches(start, next)

  prove every moves: Moves {
    if played(start.layout, start.position(), moves.list) == yard.position() {
      reaches(start, next)
    }
  } by {
    longer = Moves { list: moves.list + [move] }
    prove played(start.layout, start.position(), longer.list) == next.position()
  }
}

// None of the moves is refused.
pub spec fn are_allowed(layout: Layout, from: Position, moves: [Move]) -> Bool {
  every at, move in moves { is_allowed(layout, played(layout, from, moves[..at]), move) }
}

pub proof fn played_in_turn(layout: Layout, from: Position, first: [Move], rest: [Move]) {
  claim played(layout, from, first + rest) == played(layout, played(layout, from, first), rest)
}
