import random
import ./solver
import ./yard { Move, couplings }

test "the solver settles every yard, at the par that's listed" {
  set_time_limit(120s)
  level = all[each(0..all.size)]
  solution = solver.solve(level.start) else panic("{level.name} can't be finished")
  expect solution.fewest_couplings(level.start) == level.par

  route = solution.route(level.start)
  expect level.start.after_all(route).is_finished() and couplings(route) == level.par
}

test "par never drops from one yard to the next" { expect all.map(level => level.par).is_sorted() }

test "in every yard, the hints find the best finish from wherever a careless player gets to" {
  set_time_limit(120s)
  level = all[each(0..all.size)]
  solution = solver.solve(level.start) else panic("{level.name} can't be finished")
  var rng = random.new(1), now = level.start
  for _ in 0..200 {
    for _ in 0..25 {
      siding = rng.below(now.cars.sidings.size)
      moves: [Move; 6] = [
        :throw_switches(siding),
        :push_in,
        :couple,
        :uncouple,
        :uncouple,
        :pull_out,
      ]
      now = now.after(moves[rng.below(moves.size)])
    }

    route = solution.route(now)
    expect now.after_all(route).is_finished() and couplings(route) == solution.fewest_couplings(now)
    if now.is_finished() { now = level.start }
  }
}
