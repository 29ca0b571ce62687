import ./helpers { Player, in_two }

test "no keys or sizes break the screen, or spoil a best score" (
  choices: List<u8>,
  columns: u8,
  rows: u8,
) {
  keys = "\r1234>>><<<cccuuu^_zhrsnyf? ".char_list()
  var player = Player.new()
  player.press("\r" + in_two)
  player.resize(columns, rows % 64)
  for choice in choices.first_items(60) { player.press("{keys[choice % keys.size]}") }
  expect player.app.scores.best("Primrose Halt") == 2
}
