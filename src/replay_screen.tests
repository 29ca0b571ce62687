import ./helpers { Player, escape, in_three, in_two, screen_after, title, with_a_run }

test "only a finished yard offers the solver's route" {
  expect screen_after("s") == screen_after("")
  expect screen_after(in_two).contains("s watch the solver's route")
}

test "the replay runs by itself and makes par, without touching the player's score" {
  var player = Player.new()
  expect player.press("\r" + in_three + "s").contains("Move 0 of 8")
  screen = player.wait(7s)
  expect screen.contains("Move 8 of 8") and screen.contains("2 couplings: that's par")
  expect player.press("s").contains("Couplings 3   Par 2   Best 3")
}

test "the replay can be paused, stepped and restarted" {
  var player = Player.new()
  player.press("\r" + in_two + "s ")
  expect player.wait(2s).contains("Move 0 of 8")
  expect player.press("<>>>").contains("Coupled up.")
  expect player.press("<").contains("Move 2 of 8")
  expect player.press(">>>>>>>>>").contains("Move 8 of 8")
  player.press("r")
  expect player.wait(1s).contains("Move 1 of 8")
}

test "the yard's keys do nothing in the replay, and Esc goes back to the finish" {
  var player = Player.new(80, 22)
  replay = player.press("\r" + with_a_run(3) + "s >>>")
  expect replay.contains("Coupled up. The engine has 2 cars.") and replay.contains("Move 3 of 8")
  for key in ["y", "n", "z", "\r"] { expect player.press(key) == replay }
  expect title(player.press(escape)) == "Primrose Halt Couplings 3 Par 2 Best 3"
  expect title(player.press("\r")) == "Creamery Spur Couplings 0 Par 3"
}

test "the replay waits while the help is showing" {
  var player = Player.new(80, 22)
  player.press("\r" + with_a_run(2))
  player.press("s?")
  expect title(player.wait(5s)) == "How to play"
  expect player.press("x").contains("Move 0 of 8")
  expect player.wait(1s).contains("Move 1 of 8")
}
