import ./helpers {
  Player, engine_column, hinted_key, in_three, in_two, lines_with, screen_after, selected_entry,
  title,
}
import ./scores { Scores }

test "a yard shows its order, its par and its keys" {
  screen = screen_after("")
  expect screen.contains("Departing train:  ▟██████━▜█C█▛━██V██")
  expect screen.contains("Couplings 0   Par 2") and screen.contains("1-2 switches")
}

test "a yard can be finished at par, or over it" {
  expect screen_after(in_two).contains("2 couplings: that's par")
  expect screen_after(in_three).contains("3 couplings, which is 1 over par")
}

test "the arrows throw the switches too, and Caps Lock doesn't matter" {
  expect screen_after("_>CU<^>C").contains("that's par")
}

test "a refused move says why" {
  (keys, reason) = each(
    ("3", "There's no such siding. This yard has 2."),
    ("^", "There's no such siding."),
    (">_", "can't be thrown until the train pulls out"),
    (">>", "as far into siding 1 as it can go"),
    ("<", "The engine is at the signal"),
    ("c", "nothing to couple to on the lead"),
    (">cc", "No cars are standing in siding 1"),
    (">c<u", "Cars can't be left on the lead"),
    (">u", "no cars to uncouple"),
    (">c<2>u", "Siding 2 is full: it holds only 2 cars."),
    (">c<2>c<", "The lead holds only 2 cars behind the engine. Uncouple 1 more"),
    (in_two + "u", "The train has left."),
  )

  expect screen_after(keys).contains(reason)
}

test "a finish sets the best score, and a worse one leaves it" {
  expect screen_after(in_three).contains("Best 3")
  expect screen_after(in_three + "r" + in_two).contains("Best 2")
  expect screen_after(in_two + "r" + in_three).contains("Best 2")
  expect screen_after(in_two + "y").contains("1 of 12 at par")
}

test "a warning about the scores has its row to itself, when a finish is shown again" {
  var player = Player.new(80, 22)
  player.app.score_trouble = "No room."
  expect player.press("\r" + in_two + "rz").lines()[19].trim() == "No room."
}

test "n opens the next yard only after a finish" {
  expect screen_after("n") == screen_after("")
  expect screen_after(in_two + "n").contains("Creamery Spur")
}

test "only a finished yard offers the solver's route" {
  expect screen_after("s") == screen_after("")
  expect screen_after(in_two).contains("s watch the solver's route")
}

test "the replay runs by itself and makes par, without touching the player's score" {
  var player = Player.new()
  expect player.press("\r" + in_three + "s").contains("Move 0 of 8")
  screen = player.wait(7s)
  expect screen.contains("Move 8 of 8") and screen.contains("2 couplings: that's par")
  expect player.press("s").contains("Couplings 3   Par 2   Best 3")
}

test "the replay can be paused, stepped and restarted" {
  var player = Player.new()
  player.press("\r" + in_two + "s ")
  expect player.wait(2s).contains("Move 0 of 8")
  expect player.press("<>>>").contains("Coupled up.")
  expect player.press("<").contains("Move 2 of 8")
  expect player.press(">>>>>>>>>").contains("Move 8 of 8")
  player.press("r")
  expect player.wait(1s).contains("Move 1 of 8")
}

test "the train runs into the siding and back, and then the timer stops" {
  var player = Player.new()
  on_lead = engine_column(player.press("\r")) else panic("it's on the lead")
  player.press(">")
  on_the_way = engine_column(player.wait(200ms)) else panic("it's on the way")
  in_siding = engine_column(player.wait(1s)) else panic("it's in the siding")
  expect on_lead < on_the_way < in_siding

  player.press("<")
  expect engine_column(player.wait(1s)) == on_lead and player.session.next_timeout() is none
}

test "a finished train leaves the yard, and undo brings it back" {
  var player = Player.new()
  expect engine_column(player.press("\r" + in_two)) is not none
  expect engine_column(player.wait(4s)) is none
  expect engine_column(player.press("z")) is not none
}

test "a tall terminal has a skyline, which stays still as the train moves" {
  var player = Player.new(170, 48)
  before = player.press("\r").lines()[6..21].join("\n")
  expect before.contains("▀".repeat(170))
  expect player.press("2>c").lines()[6..21].join("\n") == before
}

test "no keys or sizes break the screen, or spoil a best score" (
  choices: List<u8>,
  columns: u8,
  rows: u8,
) {
  keys = "\r1234>>><<<cccuuu^_zhrsnyf? ".char_list()
  var player = Player.new()
  player.press("\r" + in_two)
  player.resize(columns, rows % 64)
  for choice in choices.first_items(60) { player.press("{keys[choice % keys.size]}") }
  expect player.app.scores.best("Primrose Halt") == 2
}

test "a finish over par has no star, and the twelve keep their own count" {
  var scores = Scores.new()
  _ = scores.record("Primrose Halt", 2)
  var player = Player.with_scores(scores)
  player.press("f\r")
  while not player.shows_count(1) { player.press(hinted_key(player.press("h"))) }
  player.press("uc")
  expect title(player.follow_hints()) == "Easy 1 Couplings 4 Par 3 Best 4"
  expect selected_entry(player.press("y")) == "▶ Easy 1 Par 3 Best 4 0 of 999 at par"
  player.press("\r")
  expect title(player.follow_hints()) == "Easy 1 Couplings 3 Par 3 Best 3"

  var again = Player.with_scores(player.app.scores)
  list = again.press("")
  expect list.contains("1 of 12 at par") and lines_with(list, "★")[0].contains("Primrose Halt")
  expect selected_entry(again.press("f<")) == "▶ Easy 1 Par 3 Best 3 ★ 1 of 999 at par"
}

test "a warning about the scores shows on the fresh yards, and after a finish there" {
  var player = Player.new(80, 22)
  player.app.score_trouble = "No room."
  expect player.press("f").lines()[20].trim() == "No room."
  player.press("\r")
  expect player.follow_hints().lines()[19].trim() == "No room."
}
