import ./helpers { Player, title }
import ./scores { Scores }

test "the list shows every yard, and wraps around" {
  var player = Player.new(80, 22)
  screen = player.press("")
  expect levels.all.all(level => screen.contains(level.name))
  expect screen.contains("▶ 1  Primrose Halt")
  expect player.press("^").contains("▶ 12  Devil's Elbow")
  expect player.press("__").contains("▶ 2  Creamery Spur")
}

test "with every yard finished over par, the list begins at the first and has no star" {
  var scores = Scores.new()
  for level in levels.all { scores.record(level.name, level.par + 1) }
  var player = Player.with_scores(scores)
  list = player.press("")
  expect list.contains("▶ 1  Primrose Halt") and not list.contains("★")
  expect title(list) == "Freight Yard Sorting 0 of 12 at par"
}
