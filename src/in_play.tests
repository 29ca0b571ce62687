// Yards that are left unfinished, and come back as they were.
import ./helpers { Player, escape, in_two, lines_with, screen_after, title, yards_in_play }
import ./levels
import ./yard { Yard }

fn numbers_in_play(fresh_screen: Str) -> List<Text> { lines_with(fresh_screen, "n play") }

test "a yard that's left unfinished is there on coming back" {
  expect screen_after(">cy_\ry^\r") == screen_after(">c")
}

test "leaving a second yard keeps the first" {
  var player = Player.new(80, 22)
  list = player.press("\r2>cy_\r1y")
  player.press("^\r")
  expect player.shows_count(1) and player.has_train(2, "C.")
  expect player.press("u<1>c").contains("2 couplings: that's par")
  expect yards_in_play(list) == ["Primrose Halt", "Creamery Spur"]
}

test "all twelve yards can be in play, each until there's nothing left to undo" {
  set_time_limit(120s)
  var player = Player.new(80, 22)
  names = levels.all.map(level => level.name)
  expect yards_in_play(player.press("\r>cy_".repeat(12))) == names
  for at, level in levels.all {
    expect player.press("\r").contains(level.name) and player.shows_count(1)
    player.press("zz")
    expect player.shows_count(0) and player.yard() == level.start
    expect player.press("z").contains("There's nothing to undo.")
    expect yards_in_play(player.press("y_")) == names[at + 1..]
  }
}

test "going on to the next yard brings back its attempt" {
  var player = Player.new(80, 22)
  expect player.press("_\r2>cy_\r>y^^\r" + in_two + "n").contains("Creamery Spur")
  expect player.shows_count(1) and player.has_train(2, "VC")

  list = player.press("y")
  expect list.lines().any(row => row.contains("Primrose Halt") and row.contains("★"))
  expect yards_in_play(list) == ["Creamery Spur", "Miller's Wharf"]
}

test "fresh yards are kept in play apart from each other, and from the twelve" {
  var player = Player.new(80, 22)
  player.press("\r2>cy")
  expect numbers_in_play(player.press("f7\r>ry1\r>y"))
    == ["In play: 1, 7", "None in play", "None in play"]

  expect title(player.press("7\r")) == "Easy 7 Couplings 0 Par 3"
  expect player.app.play?.level.start == player.yard()
  expect player.press("z").contains("Took back the restart.")
  expect yards_in_play(player.press("yy")) == ["Primrose Halt"]
  expect title(player.press("\r")) == "Primrose Halt Couplings 1 Par 2"
}

test "a fresh yard is in play until it's finished or undone, and going on brings it back" {
  var player = Player.new(80, 22)
  expect numbers_in_play(player.press("f2\r>y<\r>{escape}_2\r2y^"))
    == ["In play: 1, 2", "In play: 2", "None in play"]

  player.press("\r")
  _ = player.follow_hints()
  expect title(player.press("n")) == "Easy 2 Couplings 0 Par 4" and player.has_train(1, "")
  expect numbers_in_play(player.press("zy")) == ["None in play", "In play: 2", "None in play"]
}

test "the open yard is in play just while it has something to undo, even when it's reopened" {
  var player = Player.new(80, 22)
  player.press("f7\r>y3\r>y7\r")
  level = player.app.play?.level else panic("it's open")
  expect player.app.is_in_play(level) and player.app.count_in_play() == 2
  expect player.app.numbers_in_play(:easy) == [3, 7]

  player.press("z")
  expect not player.app.is_in_play(level) and player.app.count_in_play() == 1
  expect player.app.numbers_in_play(:easy) == [3]
}

test "fifty Hard yards can be in play, and as many are listed as fit" {
  set_time_limit(120s)
  var player = Player.new(80, 22), starts = List<Yard>()
  player.press("f^")
  for number in 1..=50 {
    expect title(player.press("\r")) == "Hard {number} Couplings 0 Par {[11, 9, 10][number % 3]}"
    starts.push(player.yard())
    player.press(">y>")
  }

  expect numbers_in_play(player.press(""))[2]
    == "In play: 1, 2, 3, 4, 5, 6, 7, 8, 9, 10, 11, 12, 13, 14, 15, 16, 17, …"
  expect numbers_in_play(player.resize(340, 22))[2].ends_with(" 49, 50")

  player.resize(80, 22)
  for at, start in starts {
    player.press("{at + 1}\r")
    expect player.has_train(1, "")
    player.press("z")
    expect player.yard() == start
    player.press("y")
  }
}
