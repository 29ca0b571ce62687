import ./helpers {
  Player, backspace, bad_digit, ctrl_l, entries, escape, in_two, lines_with, selected_entry, title,
}
import ./scores { Scores }

type PickerKey = digit(Digit) | backspace | up | down | left | right | other
type Digit = Size where it <= 9

test "the list and the help mention f, and Esc or y comes back from the fresh yards" {
  var player = Player.new(80, 22)
  list = player.press("_")
  expect list.lines()[21].contains("f fresh yards")
  expect lines_with(player.press("?"), "fresh yards")[0].starts_with("f ")

  fresh = player.press("?f")
  expect title(fresh) == "Fresh yards" and title(player.press("?")) == "How to play"
  expect player.press(escape) == fresh
  expect player.press(each("y", escape)) == list
}

test "a fresh yard has hints, a replay, a next yard and a best of its own" {
  var player = Player.new(80, 22)
  expect entries(player.press("f")) == [
    "▶ Easy 1 Par 3 Best - 0 of 999 at par",
    "Medium 1 Par 6 Best - 0 of 999 at par",
    "Hard 1 Par 9 Best - 0 of 999 at par",
  ]

  expect title(player.press("\r")) == "Easy 1 Couplings 0 Par 3"
  expect title(player.follow_hints()) == "Easy 1 Couplings 3 Par 3 Best 3"
  player.press("s")
  expect title(player.wait(20s)) == "Easy 1: the solver's route Couplings 3 Par 3"
  expect player.press("").contains("3 couplings: that's par")
  expect title(player.press("sn")) == "Easy 2 Couplings 0 Par 4"
  expect selected_entry(player.press("y")) == "▶ Easy 2 Par 4 Best - 1 of 999 at par"
  expect title(player.press(escape)) == "Freight Yard Sorting 0 of 12 at par"

  var again = Player.with_scores(player.app.scores)
  expect selected_entry(again.press("f")) == "▶ Easy 2 Par 4 Best - 1 of 999 at par"
  expect selected_entry(again.press("<")) == "▶ Easy 1 Par 3 Best 3 ★ 1 of 999 at par"
}

test "going on from 999 leads back to the fresh yards, where the numbers wrap around" {
  var player = Player.new(80, 22)
  expect title(player.press("f^<\r")) == "Hard 999 Couplings 0 Par 11"
  expect title(player.follow_hints()) == "Hard 999 Couplings 11 Par 11 Best 11"
  expect selected_entry(player.press(each("n", "\r")))
    == "▶ Hard 999 Par 11 Best 11 ★ 1 of 999 at par"
  expect selected_entry(player.press(">")) == "▶ Hard 1 Par 9 Best - 1 of 999 at par"
  expect selected_entry(player.press("_")) == "▶ Easy 1 Par 3 Best - 0 of 999 at par"
}

test "each grade starts at its lowest number with no best, or at 1, and stays as it's left" {
  var scores = Scores.new()
  for name in ["Easy 1", "Easy 2", "Easy 4"] { scores.record(name, 4) }
  for fresh in Grade.medium.yards()[..998] + Grade.hard.yards() {
    scores.record(fresh.name(), fresh.par())
  }

  var player = Player.with_scores(scores)
  expect entries(player.press("f")) == [
    "▶ Easy 3 Par 5 Best - 1 of 999 at par",
    "Medium 999 Par 8 Best - 998 of 999 at par",
    "Hard 1 Par 9 Best 9 ★ 999 of 999 at par",
  ]

  moved = player.press(">>_<")
  expect player.press("y\r" + in_two + "nyf") == moved
}

test "a number gives the same yard whether it's typed or reached, at any size" {
  var typist = Player.new(80, 22), player = Player.new(120, 36)
  expect title(typist.press("f_42\r")) == "Medium 42 Couplings 0 Par 8"
  expect title(player.press("f_41\r")) == "Medium 41 Couplings 0 Par 7"
  _ = player.follow_hints()
  expect title(player.press("n")) == "Medium 42 Couplings 0 Par 8"
  expect player.yard() == typist.yard() and player.resize(80, 22) == typist.press("")
}

test "digits type a number, and Backspace takes them back" {
  var player = Player.new(80, 22)
  for (keys, entry, is_refused) in [
    ("f0", "Easy 1 Par 3", true),
    ("5678", "Easy 567 Par 5", true),
    (backspace, "Easy 56 Par 4", false),
    (backspace + backspace, "Easy 1 Par 3", false),
    ("7_^8", "Easy 8 Par 4", false),
    ("10", "Easy 810 Par 5", false),
    (">", "Easy 811 Par 3", false),
  ] {
    screen = player.press(keys)
    expect selected_entry(screen).starts_with("▶ {entry} ")
    expect screen.contains(bad_digit) == is_refused
  }
}

test "any other key ends the typing, and keeps the number" {
  var player = Player.new(80, 22)
  screen = player.press("f1234" + each("x", "\t", ctrl_l, "?5", "yf", "\ry", "><"))
  expect selected_entry(screen).starts_with("▶ Easy 123 ") and not screen.contains(bad_digit)
  expect player.press(backspace) == screen
  expect selected_entry(player.press("4")).starts_with("▶ Easy 4 ")
  expect player.press(backspace) == screen
}

test "the fresh yards screen agrees with a model that keeps the digits as text" (
  keys: List<PickerKey>,
) {
  set_time_limit(120s)
  var player = Player.new(80, 22), numbers = [1, 1, 1], selected = 0, digits = "", earlier = 1
  player.press("f")
  for key in keys.first_items(30) {
    var is_refused = false
    if key is not :digit(_) | :backspace { digits = "" }
    if digits.is_empty() { earlier = numbers[selected] }
    screen = player.press(match key {
      :digit(digit) => "{digit}"
      :backspace => backspace
      :up => "^"
      :down => "_"
      :left => "<"
      :right => ">"
      :other => "c"
    })

    match key {
      :digit(digit) => {
        is_refused = digits.size == 3 or (digits.is_empty() and digit == 0)
        if not is_refused { digits.add("{digit}") }
        numbers[selected] = digits.to_int() else earlier
      }
      :backspace => {
        _ = digits.pop()
        numbers[selected] = digits.to_int() else earlier
      }
      :up => selected = (selected + 2) % 3
      :down => selected = (selected + 1) % 3
      :left => numbers[selected] = if earlier == 1 { 999 } else { earlier - 1 }
      :right => numbers[selected] = if earlier == 999 { 1 } else { earlier + 1 }
      :other => {}
    }

    expect screen.contains(bad_digit) == is_refused
    for at, (name, pars) in [("Easy", [5, 3, 4]), ("Medium", [8, 6, 7]), ("Hard", [11, 9, 10])] {
      mark = if at == selected { "▶ " } else { "" }
      expect entries(screen)[at]
        .starts_with("{mark}{name} {numbers[at]} Par {pars[numbers[at] % 3]} ")
    }
  }
}
