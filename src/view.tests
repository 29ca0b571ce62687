import ./helpers { Player, backspace, in_two, title }

test "Space and → open a yard as Enter does, and Backspace undoes as z does" {
  var player = Player.new(80, 22)
  expect title(player.press(" ")) == "Primrose Halt Couplings 0 Par 2"
  expect player.told(">c" + backspace) == "Took back the coupling, so it doesn't count."
  expect player.shows_count(0)
  expect title(player.press(backspace + "y_>")) == "Creamery Spur Couplings 0 Par 3"
}

test "no keys or sizes break the screen, or spoil a best score" (
  choices: List<u8>,
  columns: u8,
  rows: u8,
) {
  keys = "\r1234>>><<<cccuuu^_zhrsnyf? ".char_list()
  var player = Player.new()
  player.press("\r" + in_two)
  player.resize(columns, rows % 64)
  for choice in choices.first_items(60) { player.press("{keys[choice % keys.size]}") }
  expect player.app.scores.best("Primrose Halt") == 2
}
