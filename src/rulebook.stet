part of yard

// The rules again, as the claims use them. None of this is built into the game.

pub spec data Position {
  train: List<Car>,
  sidings: List<List<Car>>,
  route: Int,
  is_pushed_in: Bool,
}

pub spec fn Yard.position(self) -> Position {
  Position {
    train: @cars.train,
    sidings: @cars.sidings,
    route: @route,
    is_pushed_in: @is_pushed_in,
  }
}

pub spec fn is_allowed(layout: Layout, now: Position, move: Move) -> Bool {
  if now.train == layout.order { return false }
  if not (0 <= now.route < now.sidings.size == layout.siding_rooms.size) { return false }
  standing = now.sidings[now.route].size
  match move {
    :throw_switches(siding) => not now.is_pushed_in and siding < now.sidings.size
    :push_in => not now.is_pushed_in
    :couple => now.is_pushed_in and standing > 0
    :uncouple =>
      now.is_pushed_in and now.train.size > 0 and standing < layout.siding_rooms[now.route]
    :pull_out => now.is_pushed_in and now.train.size <= layout.lead_room
  }
}

pub spec fn moved(layout: Layout, now: Position, move: Move) -> Position {
  if not is_allowed(layout, now, move) { return now }
  standing = now.sidings[now.route]
  match move {
    :throw_switches(siding) => Position { ..now, route: siding }
    :push_in => Position { ..now, is_pushed_in: true }
    :couple => Position {
      ..now,
      train: now.train + standing,
      sidings: now.sidings.with_item_at(now.route, []),
    }
    :uncouple => Position {
      ..now,
      train: now.train[..now.train.size - 1],
      sidings: now.sidings.with_item_at(now.route, now.train[now.train.size - 1..] + standing),
    }
    :pull_out => Position { ..now, is_pushed_in: false }
  }
}

pub spec fn played(layout: Layout, start: Position, moves: [Move]) -> Position {
  last = moves.last() else return start
  moved(layout, played(layout, start, moves[..moves.size - 1]), last)
}
