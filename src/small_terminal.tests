// A terminal that's smaller than 80 by 22 shows a notice, and takes no keys but those that quit.
import ./helpers { Player, Situation, backspace, ctrl_l, escape, selected_entry }
import ./scores { Scores }

type Narrow = Size where it < 80
type Short = Size where it < 22
type TooSmall = narrow(columns: Narrow, rows: u8) | short(columns: u8, rows: Short)

test "a terminal that's too small says so" {
  var player = Player.new(each(30, 79), each(5, 24))
  expect player.press("").contains("to 80 by 22")
}

test "a yard isn't played behind the notice that the terminal is too small" {
  var player = Player.new(80, 22)
  player.press("\r2>cu<1>")
  player.resize(60, 15)
  player.press("czr?y")

  screen = player.resize(80, 22)
  expect screen.contains("Couplings 1   Par 2") and not screen.contains("Best")
  expect player.has_train(1, "C")
  expect player.press("c").contains("2 couplings: that's par")
}

test "the list takes no keys in a terminal that starts too small, and q quits as it says" {
  var player = Player.new(79, 22)
  player.press("_\r")
  expect player.resize(80, 22).contains("▶ 1  Primrose Halt")
  expect player.resize(80, 21).contains("q quits") and not player.session.has_quit()
  player.press("q")
  expect player.session.has_quit()
}

test "the fresh yards screen takes no keys in a terminal that's too small" {
  var scores = Scores.new()
  scores.record("Easy 1", 3)
  scores.record("Medium 1", 6)
  var player = Player.with_scores(scores)
  before = player.press("f")
  player.resize(60, 15)
  player.press("_5\r")
  expect player.resize(80, 22) == before
}

test "a key that's ignored in a terminal that's too small doesn't end the typing" {
  var player = Player.new(80, 22)
  before = player.press("f4")
  player.resize(60, 15)
  player.press(each("_5\r", ctrl_l, "?"))
  expect player.resize(80, 22) == before
  expect selected_entry(player.press("2")).starts_with("▶ Easy 42 ")
}

test "a key that comes with a resize goes by the new size" {
  var player = Player.new()
  player.press("\r>")
  player.session.resize((60, 15))
  player.press("c")
  player.session.resize((80, 22))
  expect player.press("<").contains("Pulled out onto the lead with no cars.")
}

test "on any screen, keys in a terminal that's too small might as well not have been pressed" (
  size: TooSmall,
  choices: List<u8>,
) {
  set_time_limit(120s)
  situation = each(Situation.all)
  var player = Player.new(80, 22), untouched = Player.new(80, 22)
  player.press(situation.keys)
  untouched.press(situation.keys)

  notice = match size {
    :narrow(columns, rows) => player.resize(columns, rows % 64)
    :short(columns, rows) => player.resize(columns, rows)
  }

  keys = "\r{escape}{backspace}12><cCu^_zhrsnyf? ".char_list()
  for choice in choices.first_items(10) {
    expect player.press("{keys[choice % keys.size]}") == notice
  }

  expect player.resize(80, 22) == untouched.press("")
  expect player.app.scores == untouched.app.scores and player.app.saving == untouched.app.saving
  expect player.app.play?.game == untouched.app.play?.game and not player.session.has_quit()
  expect player.press("z") == untouched.press("z")
}
