import ./solver
import ./yard { couplings }

test "the solver settles every yard, at the par that's listed" {
  set_time_limit(120s)
  level = all[each(0..all.size)]
  solution = solver.solve(level.start) else panic("{level.name} can't be finished")
  expect solution.fewest_couplings(level.start) == level.par

  route = solution.route(level.start)
  expect level.start.after_all(route).is_finished() and couplings(route) == level.par
}

test "par never drops from one yard to the next" { expect all.map(level => level.par).is_sorted() }

test "no two yards share a name, and so a score" {
  expect Set.of(all.map(level => level.name)).size == all.size
}
