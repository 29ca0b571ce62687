import ./grades { Grade }
import ./helpers {
  Player, backspace, bad_digit, ctrl_l, engine_column, entries, escape, hinted_key, in_three,
  in_two, lines_with, screen_after, selected_entry, title,
}
import ./scores { Scores }

test "a yard shows its order, its par and its keys" {
  screen = screen_after("")
  expect screen.contains("Departing train:  ▟██████━▜█C█▛━██V██")
  expect screen.contains("Couplings 0   Par 2") and screen.contains("1-2 switches")
}

test "a yard can be finished at par, or over it" {
  expect screen_after(in_two).contains("2 couplings: that's par")
  expect screen_after(in_three).contains("3 couplings, which is 1 over par")
}

test "the arrows throw the switches too, and Caps Lock doesn't matter" {
  expect screen_after("_>CU<^>C").contains("that's par")
}

test "a refused move says why" {
  (keys, reason) = each(
    ("3", "There's no such siding. This yard has 2."),
    ("^", "There's no such siding."),
    (">_", "can't be thrown until the train pulls out"),
    (">>", "as far into siding 1 as it can go"),
    ("<", "The engine is at the signal"),
    ("c", "nothing to couple to on the lead"),
    (">cc", "No cars are standing in siding 1"),
    (">c<u", "Cars can't be left on the lead"),
    (">u", "no cars to uncouple"),
    (">c<2>u", "Siding 2 is full: it holds only 2 cars."),
    (">c<2>c<", "The lead holds only 2 cars behind the engine. Uncouple 1 more"),
    (in_two + "u", "The train has left."),
  )

  expect screen_after(keys).contains(reason)
}

test "the list shows every yard, and wraps around" {
  var player = Player.new(80, 22)
  screen = player.press("")
  expect levels.all.all(level => screen.contains(level.name))
  expect screen.contains("▶ 1  Primrose Halt")
  expect player.press("^").contains("▶ 12  Devil's Elbow")
  expect player.press("__").contains("▶ 2  Creamery Spur")
}

test "a finish sets the best score, and a worse one leaves it" {
  expect screen_after(in_three).contains("Best 3")
  expect screen_after(in_three + "r" + in_two).contains("Best 2")
  expect screen_after(in_two + "r" + in_three).contains("Best 2")
  expect screen_after(in_two + "y").contains("1 of 12 at par")
}

test "a warning about the scores has its row to itself, when a finish is shown again" {
  var player = Player.new(80, 22)
  player.app.score_trouble = "No room."
  expect player.press("\r" + in_two + "rz").lines()[19].trim() == "No room."
}

test "help says that undo takes back a restart" {
  var player = Player.new(80, 22)
  expect player.press("?").lines().any(line => line.contains("Undo") and line.contains("restart"))
}

test "help tells of the run, and still shows its first and last lines" {
  var player = Player.new(80, 22)
  help = player.press("?")
  expect lines_with(help, "run the train")
    == ["1-4 From a siding, run the train to another, if it fits the lead"]
  expect title(help) == "How to play" and help.contains("Couple the departing train")
  expect help.contains("by grade and number") and help.contains("Esc back")
}

test "n opens the next yard only after a finish" {
  expect screen_after("n") == screen_after("")
  expect screen_after(in_two + "n").contains("Creamery Spur")
}

test "only a finished yard offers the solver's route" {
  expect screen_after("s") == screen_after("")
  expect screen_after(in_two).contains("s watch the solver's route")
}

test "the replay runs by itself and makes par, without touching the player's score" {
  var player = Player.new()
  expect player.press("\r" + in_three + "s").contains("Move 0 of 8")
  screen = player.wait(7s)
  expect screen.contains("Move 8 of 8") and screen.contains("2 couplings: that's par")
  expect player.press("s").contains("Couplings 3   Par 2   Best 3")
}

test "the replay can be paused, stepped and restarted" {
  var player = Player.new()
  player.press("\r" + in_two + "s ")
  expect player.wait(2s).contains("Move 0 of 8")
  expect player.press("<>>>").contains("Coupled up.")
  expect player.press("<").contains("Move 2 of 8")
  expect player.press(">>>>>>>>>").contains("Move 8 of 8")
  player.press("r")
  expect player.wait(1s).contains("Move 1 of 8")
}

test "the train runs into the siding and back, and then the timer stops" {
  var player = Player.new()
  on_lead = engine_column(player.press("\r")) else panic("it's on the lead")
  player.press(">")
  on_the_way = engine_column(player.wait(200ms)) else panic("it's on the way")
  in_siding = engine_column(player.wait(1s)) else panic("it's in the siding")
  expect on_lead < on_the_way < in_siding

  player.press("<")
  expect engine_column(player.wait(1s)) == on_lead and player.session.next_timeout() is none
}

test "a finished train leaves the yard, and undo brings it back" {
  var player = Player.new()
  expect engine_column(player.press("\r" + in_two)) is not none
  expect engine_column(player.wait(4s)) is none
  expect engine_column(player.press("z")) is not none
}

test "a tall terminal has a skyline, which stays still as the train moves" {
  var player = Player.new(170, 48)
  before = player.press("\r").lines()[6..21].join("\n")
  expect before.contains("▀".repeat(170))
  expect player.press("2>c").lines()[6..21].join("\n") == before
}

test "help fits the smallest terminal, and the key that closes it isn't a move" {
  var player = Player.new(80, 22)
  before = player.press("\r>")
  help = player.press("?")
  expect help.contains("Couple the departing train") and help.contains("Go to the list of yards")
  expect player.press("c") == before
}

test "no keys or sizes break the screen, or spoil a best score" (
  choices: List<u8>,
  columns: u8,
  rows: u8,
) {
  keys = "\r1234>>><<<cccuuu^_zhrsnyf? ".char_list()
  var player = Player.new()
  player.press("\r" + in_two)
  player.resize(columns, rows % 64)
  for choice in choices.first_items(60) { player.press("{keys[choice % keys.size]}") }
  expect player.app.scores.best("Primrose Halt") == 2
}

test "the list and the help mention f, and Esc or y comes back from the fresh yards" {
  var player = Player.new(80, 22)
  list = player.press("_")
  expect list.lines()[21].contains("f fresh yards")
  expect lines_with(player.press("?"), "fresh yards")[0].starts_with("f ")

  fresh = player.press("?f")
  expect title(fresh) == "Fresh yards" and title(player.press("?")) == "How to play"
  expect player.press(escape) == fresh
  expect player.press(each("y", escape)) == list
}

test "a fresh yard has hints, a replay, a next yard and a best of its own" {
  var player = Player.new(80, 22)
  expect entries(player.press("f")) == [
    "▶ Easy 1 Par 3 Best - 0 of 999 at par",
    "Medium 1 Par 6 Best - 0 of 999 at par",
    "Hard 1 Par 9 Best - 0 of 999 at par",
  ]

  expect title(player.press("\r")) == "Easy 1 Couplings 0 Par 3"
  expect title(player.follow_hints()) == "Easy 1 Couplings 3 Par 3 Best 3"
  player.press("s")
  expect title(player.wait(20s)) == "Easy 1: the solver's route Couplings 3 Par 3"
  expect player.press("").contains("3 couplings: that's par")
  expect title(player.press("sn")) == "Easy 2 Couplings 0 Par 4"
  expect selected_entry(player.press("y")) == "▶ Easy 2 Par 4 Best - 1 of 999 at par"
  expect title(player.press(escape)) == "Freight Yard Sorting 0 of 12 at par"

  var again = Player.with_scores(player.app.scores)
  expect selected_entry(again.press("f")) == "▶ Easy 2 Par 4 Best - 1 of 999 at par"
  expect selected_entry(again.press("<")) == "▶ Easy 1 Par 3 Best 3 ★ 1 of 999 at par"
}

test "going on from 999 leads back to the fresh yards, where the numbers wrap around" {
  var player = Player.new(80, 22)
  expect title(player.press("f^<\r")) == "Hard 999 Couplings 0 Par 11"
  expect title(player.follow_hints()) == "Hard 999 Couplings 11 Par 11 Best 11"
  expect selected_entry(player.press(each("n", "\r")))
    == "▶ Hard 999 Par 11 Best 11 ★ 1 of 999 at par"
  expect selected_entry(player.press(">")) == "▶ Hard 1 Par 9 Best - 1 of 999 at par"
  expect selected_entry(player.press("_")) == "▶ Easy 1 Par 3 Best - 0 of 999 at par"
}

test "a finish over par has no star, and the twelve keep their own count" {
  var scores = Scores.new()
  _ = scores.record("Primrose Halt", 2)
  var player = Player.with_scores(scores)
  player.press("f\r")
  while not player.shows_count(1) { player.press(hinted_key(player.press("h"))) }
  player.press("uc")
  expect title(player.follow_hints()) == "Easy 1 Couplings 4 Par 3 Best 4"
  expect selected_entry(player.press("y")) == "▶ Easy 1 Par 3 Best 4 0 of 999 at par"
  player.press("\r")
  expect title(player.follow_hints()) == "Easy 1 Couplings 3 Par 3 Best 3"

  var again = Player.with_scores(player.app.scores)
  list = again.press("")
  expect list.contains("1 of 12 at par") and lines_with(list, "★")[0].contains("Primrose Halt")
  expect selected_entry(again.press("f<")) == "▶ Easy 1 Par 3 Best 3 ★ 1 of 999 at par"
}

test "each grade starts at its lowest number with no best, or at 1, and stays as it's left" {
  var scores = Scores.new()
  for name in ["Easy 1", "Easy 2", "Easy 4"] { _ = scores.record(name, 4) }
  for fresh in Grade.medium.yards()[..998] + Grade.hard.yards() {
    _ = scores.record(fresh.name(), fresh.par())
  }

  var player = Player.with_scores(scores)
  expect entries(player.press("f")) == [
    "▶ Easy 3 Par 5 Best - 1 of 999 at par",
    "Medium 999 Par 8 Best - 998 of 999 at par",
    "Hard 1 Par 9 Best 9 ★ 999 of 999 at par",
  ]

  moved = player.press(">>_<")
  expect player.press("y\r" + in_two + "nyf") == moved
}

test "a warning about the scores shows on the fresh yards, and after a finish there" {
  var player = Player.new(80, 22)
  player.app.score_trouble = "No room."
  expect player.press("f").lines()[20].trim() == "No room."
  player.press("\r")
  expect player.follow_hints().lines()[19].trim() == "No room."
}

test "a number gives the same yard whether it's typed or reached, at any size" {
  var typist = Player.new(80, 22), player = Player.new(120, 36)
  expect title(typist.press("f_42\r")) == "Medium 42 Couplings 0 Par 8"
  expect title(player.press("f_41\r")) == "Medium 41 Couplings 0 Par 7"
  _ = player.follow_hints()
  expect title(player.press("n")) == "Medium 42 Couplings 0 Par 8"
  expect player.yard() == typist.yard() and player.resize(80, 22) == typist.press("")
}

test "digits type a number, and Backspace takes them back" {
  var player = Player.new(80, 22)
  for (keys, entry, is_refused) in [
    ("f0", "Easy 1 Par 3", true),
    ("5678", "Easy 567 Par 5", true),
    (backspace, "Easy 56 Par 4", false),
    (backspace + backspace, "Easy 1 Par 3", false),
    ("7_^8", "Easy 8 Par 4", false),
    ("10", "Easy 810 Par 5", false),
    (">", "Easy 811 Par 3", false),
  ] {
    screen = player.press(keys)
    expect selected_entry(screen).starts_with("▶ {entry} ")
    expect screen.contains(bad_digit) == is_refused
  }
}

test "any other key ends the typing, and keeps the number" {
  var player = Player.new(80, 22)
  screen = player.press("f1234" + each("x", "\t", ctrl_l, "?5", "yf", "\ry", "><"))
  expect selected_entry(screen).starts_with("▶ Easy 123 ") and not screen.contains(bad_digit)
  expect player.press(backspace) == screen
  expect selected_entry(player.press("4")).starts_with("▶ Easy 4 ")
  expect player.press(backspace) == screen
}

type PickerKey = digit(Digit) | backspace | up | down | left | right | other
type Digit = Size where it <= 9

test "the fresh yards screen agrees with a model that keeps the digits as text" (
  keys: List<PickerKey>,
) {
  set_time_limit(120s)
  var player = Player.new(80, 22), numbers = [1, 1, 1], selected = 0, digits = "", earlier = 1
  player.press("f")
  for key in keys.first_items(30) {
    var is_refused = false
    if key is not :digit(_) | :backspace { digits = "" }
    if digits.is_empty() { earlier = numbers[selected] }
    screen = player.press(match key {
      :digit(digit) => "{digit}"
      :backspace => backspace
      :up => "^"
      :down => "_"
      :left => "<"
      :right => ">"
      :other => "c"
    })

    match key {
      :digit(digit) => {
        is_refused = digits.size == 3 or (digits.is_empty() and digit == 0)
        if not is_refused { digits.add("{digit}") }
        numbers[selected] = digits.to_int() else earlier
      }
      :backspace => {
        _ = digits.pop()
        numbers[selected] = digits.to_int() else earlier
      }
      :up => selected = (selected + 2) % 3
      :down => selected = (selected + 1) % 3
      :left => numbers[selected] = if earlier == 1 { 999 } else { earlier - 1 }
      :right => numbers[selected] = if earlier == 999 { 1 } else { earlier + 1 }
      :other => {}
    }

    expect screen.contains(bad_digit) == is_refused
    for at, (name, pars) in [("Easy", [5, 3, 4]), ("Medium", [8, 6, 7]), ("Hard", [11, 9, 10])] {
      mark = if at == selected { "▶ " } else { "" }
      expect entries(screen)[at]
        .starts_with("{mark}{name} {numbers[at]} Par {pars[numbers[at] % 3]} ")
    }
  }
}
