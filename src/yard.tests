import ./helpers { small_yard }

fn after_all(moves: [Move]) -> Yard {
  var yard = small_yard()
  for move in moves {
    expect yard.refusal(move) is none
    yard = yard.after(move)
  }

  yard
}

test "cars that don't fit their sidings aren't a yard" {
  layout = Layout { lead_room: 2, siding_rooms: [1, 1], order: cars_of("B") }
  expect Yard.of(layout, [cars_of("B"), []]) is not none
  expect Yard.of(layout, [cars_of("BT"), []]) is none
  expect Yard.of(layout, [cars_of("B")]) is none
}

test "coupling takes every standing car, and uncoupling leaves the last one" {
  coupled = after_all([:push_in, :couple])
  expect coupled.cars.train == cars_of("C.T") and coupled.standing().is_empty()

  parted = coupled.after(:uncouple).after(:uncouple)
  expect parted.cars.train == cars_of("C") and parted.standing() == cars_of(".T")
}

test "a car can be moved to another siding" {
  yard = after_all([
    :throw_switches(1),
    :push_in,
    :couple,
    :pull_out,
    :throw_switches(2),
    :push_in,
    :uncouple,
    :pull_out,
  ])

  expect yard.cars == Cars { train: cars_of("B"), sidings: [cars_of("C.T"), [], cars_of(".")] }
}

test "a train can reach into a full siding, but can't leave a car there" {
  yard = after_all([:throw_switches(1), :push_in, :couple, :pull_out, :throw_switches(0), :push_in])
  expect yard.refusal(:uncouple) == :siding_full
  expect yard.after(:couple).cars.train == cars_of("B.C.T")
}

test "a train that's longer than the lead can't pull out" {
  yard = after_all([:push_in, :couple])
  expect yard.refusal(:pull_out) == :lead_too_short
  expect yard.after(:uncouple).refusal(:pull_out) is none
}

test "a run takes the train into another siding, even a full one, and leaves every car as it was" {
  loaded = after_all([:throw_switches(1), :push_in, :couple])
  siding = each(0, 2)
  yard = loaded.after(:run_to(siding))
  expect yard.set_siding == siding and yard.is_pushed_in and yard.cars == loaded.cars
}

test "a run needs another siding to go to, and then room on the lead" {
  expect small_yard().refusal(:run_to(1)) == :already_on_lead

  too_long = after_all([:push_in, :couple])
  expect too_long.refusal(:run_to(3)) == :no_such_siding
  expect too_long.refusal(:run_to(0)) == :already_in_siding
  expect too_long.refusal(:run_to(2)) == :lead_too_short
  expect too_long.after(:uncouple).refusal(:run_to(2)) is none
}

test "each other refusal has its reason" {
  on_lead = small_yard()
  expect on_lead.refusal(:throw_switches(3)) == :no_such_siding
  expect on_lead.refusal(:couple) == :couple_on_lead
  expect on_lead.refusal(:uncouple) == :nothing_to_uncouple
  expect on_lead.refusal(:pull_out) == :already_on_lead

  in_empty_siding = after_all([:throw_switches(2), :push_in])
  expect in_empty_siding.refusal(:throw_switches(0)) == :switches_occupied
  expect in_empty_siding.refusal(:push_in) == :already_in_siding
  expect in_empty_siding.refusal(:couple) == :nothing_to_couple

  loaded = after_all([:throw_switches(1), :push_in, :couple, :pull_out])
  expect loaded.refusal(:uncouple) == :uncouple_on_lead
}

test "the yard is finished when the engine has the ordered cars and no others" {
  start = yard_of(lead: 1, order: "BT", sidings: [(3, "BT.")])
  with_spare = start.after(:push_in).after(:couple)
  expect not start.is_finished() and not with_spare.is_finished()

  finished = with_spare.after(:uncouple)
  expect finished.is_finished() and finished.refusal(:uncouple) == :finished
}
