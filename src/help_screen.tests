import ./helpers { Player, lines_with, title }

test "help fits the smallest terminal, and the key that closes it isn't a move" {
  var player = Player.new(80, 22)
  before = player.press("\r>")
  help = player.press("?")
  expect help.contains("Couple the departing train") and help.contains("Go to the list of yards")
  expect player.press("c") == before
}

test "help says that undo takes back a restart" {
  var player = Player.new(80, 22)
  expect player.press("?").lines().any(line => line.contains("Undo") and line.contains("restart"))
}

test "help tells of the run, and still shows its first and last lines" {
  var player = Player.new(80, 22)
  help = player.press("?")
  expect lines_with(help, "run the train")
    == ["1-4 From a siding, run the train to another, if it fits the lead"]
  expect title(help) == "How to play" and help.contains("Couple the departing train")
  expect help.contains("by grade and number") and help.contains("Esc back")
}
