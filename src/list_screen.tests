import ./helpers { Player }

test "the list shows every yard, and wraps around" {
  var player = Player.new(80, 22)
  screen = player.press("")
  expect levels.all.all(level => screen.contains(level.name))
  expect screen.contains("▶ 1  Primrose Halt")
  expect player.press("^").contains("▶ 12  Devil's Elbow")
  expect player.press("__").contains("▶ 2  Creamery Spur")
}
