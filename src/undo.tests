// Undo and restart, as the player sees them.
import ./helpers { Player, engine_column, in_two, screen_after, yards_in_play }
import ./levels

test "undo takes a coupling off the count" {
  expect screen_after(">c").contains("Couplings 1")
  expect screen_after(">cz").contains("Couplings 0")
  expect screen_after("z").contains("There's nothing to undo.")
}

test "restart puts the yard back as it was" { expect screen_after("2>cu<r") == screen_after("") }

test "undo takes back a restart, and a second r adds no step" {
  var player = Player.new(80, 22)
  player.press("\r2>crr")
  expect player.shows_count(0) and player.yard() == levels.all[0].start
  expect player.press("z").contains("Took back the restart.")
  expect player.shows_count(1) and player.has_train(2, "C.")
  player.press("z")
  expect player.shows_count(0) and player.has_train(2, "")
}

test "undo goes back through several restarts, after a visit to the list" {
  var player = Player.new(80, 22)
  expect yards_in_play(player.press("\r2>cr1>cry")) == ["Primrose Halt"]
  expect player.press("\rh").contains("You can still make par.")
  expect player.shows_count(0) and player.yard() == levels.all[0].start
  player.press("z")
  expect player.shows_count(1) and player.has_train(1, "V")
  player.press("zzz")
  expect player.shows_count(0) and player.yard() == levels.all[0].start
  player.press("z")
  expect player.shows_count(1) and player.has_train(2, "C.")
}

test "taking back the restart of a finished yard shows that finish again" {
  var player = Player.new(80, 22)
  expect player.press("\r2>cucu<1>cr" + in_two).contains("Couplings 2   Par 2   Best 2")
  player.press("z".repeat(8))
  expect player.shows_count(0) and player.yard() == levels.all[0].start

  screen = player.press("z")
  expect screen.contains("Took back the restart.") and screen.contains("n next yard")
  expect screen.contains("Couplings 3   Par 2   Best 2")
  expect screen.contains("3 couplings, which is 1 over par")
  expect engine_column(screen) is not none and engine_column(player.wait(4s)) is none
}
