// The run from one siding to another.
import ./helpers { Player, title, yards_in_play }
import ./yard { Move, cars_of }

test "a number runs the train to another siding, and hints and the replay go by single moves" {
  var player = Player.new(80, 22)
  expect player.told("\r2>cu1") == "Ran from siding 2 to siding 1 with 1 car."
  expect player.shows_count(1) and player.has_train(1, "C")
  expect player.yard().cars.sidings == [cars_of("V"), cars_of(".")]
  expect player.told("h") == "Hint: couple (c), to pick up 1 car from siding 1."
  expect player.press("").contains("You can still make par.")
  expect title(player.press("c")) == "Primrose Halt Couplings 2 Par 2 Best 2"
  expect player.told(each("1", "2", "3")) == "The train has left. Undo brings it back."
  expect player.press("s").contains("Move 0 of 8")
}

test "one undo takes back a whole run" {
  var player = Player.new(80, 22)
  expect player.told("\r2>cu1z") == "Took back the run to siding 1."
  expect player.has_train(2, "C") and player.shows_count(1)
  expect player.told("z") == "Took back the uncoupling."
}

test "the same journey by single moves is taken back one at a time" {
  var player = Player.new(80, 22)
  expect player.told("\r>2") == "Ran from siding 1 to siding 2 with no cars."
  expect player.told("<1") == "The switches are set for siding 1."
  player.press(">")
  for message in [
    "Took back the push in.",
    "The switches are back as they were.",
    "Took back the pull out.",
    "Took back the run to siding 2.",
    "Took back the push in.",
    "There's nothing to undo.",
  ] {
    expect player.told("z") == message
  }
}

test "the train's own siding, a missing one and the arrows make no run" {
  var player = Player.new(80, 22)
  expect player.told("\r>1") == "The train is as far into siding 1 as it can go."
  expect player.told("3") == "There's no such siding. This yard has 2."
  expect player.told("_") == "The switches can't be thrown until the train pulls out (←)."
  expect player.told("z") == "Took back the push in."
}

test "runs work in a fresh yard, whether or not the keys wait for the train" {
  var patient = Player.new(80, 22), hasty = Player.new(80, 22)
  for key in "f\r3>c1u2c1".chars {
    patient.press("{key}")
    patient.wait(500ms)
  }

  expect patient.told("") == "Ran from siding 2 to siding 1 with 2 cars." and patient.shows_count(2)
  finish = patient.press("c")
  expect title(finish) == "Easy 1 Couplings 3 Par 3 Best 3"
  hasty.press("f\r")
  expect hasty.press("3>c1u2c1c") == finish
}

test "a run is still one step after a restart and a visit to another yard" {
  var player = Player.new(80, 22)
  expect player.press("^^^\r").contains("Harbour Fan")
  expect player.told(">4") == "Ran from siding 1 to siding 4 with no cars."
  expect yards_in_play(player.press("ry___\r>y")) == ["Primrose Halt", "Harbour Fan"]
  expect player.told("^^^\rz") == "Took back the restart." and player.has_train(4, "")
  expect player.told("z") == "Took back the run to siding 4." and player.has_train(1, "")
}

test "a run into a full siding leaves nothing there" {
  var player = Player.new(80, 22)
  expect player.told("\r>c2") == "Ran from siding 1 to siding 2 with 1 car."
  expect player.press("").contains("2 of 2")
  expect player.told("u") == "Siding 2 is full: it holds only 2 cars."
  expect player.told("h") == "Hint: pull out (←). There's nothing more to do in siding 2."
  expect player.press("").contains("The best finish from here is 3 couplings, which is 1 over par.")
  expect player.told("z") == "Took back the run to siding 2."
}

test "a train that's longer than the lead can't run, and trying adds no step" {
  var player = Player.new(80, 22)
  expect player.told("\r>c2c1")
    == "The lead holds only 2 cars behind the engine. Uncouple 1 more (u) first."
  expect player.has_train(2, "VC.") and player.shows_count(2)
  expect player.told("2") == "The train is as far into siding 2 as it can go."
  expect player.told("z") == "Took back the coupling, so it doesn't count."
  expect player.told("cu1") == "Ran from siding 2 to siding 1 with 2 cars."
}

test "a run is shown as its push in would be" {
  var runner = Player.new(80, 22), by_hand = Player.new(80, 22)
  runner.press("\r2>cu1")
  by_hand.press("\r2>cu<1>")
  for _ in 0..10 {
    expect runner.wait(100ms).lines()[..18] == by_hand.wait(100ms).lines()[..18]
  }

  expect runner.session.next_timeout() is none
}
