// What q does, and the question that it asks. main.tests has the exit codes, Ctrl-C and signals.
import ./helpers {
  Player, Situation, backspace, bad_digit, ctrl_l, escape, in_two, not_saved, selected_entry, title,
}
import ./logbook { Step, play_beside_logbook }

const asks_of_one = "Quit and lose 1 yard in play? q quits. Any other key stays."
const asks_of_two = "Quit and lose 2 yards in play? q quits. Any other key stays."

test "q quits from every screen, however small the terminal is" {
  var player = Player.new()
  situation = each(Situation.all)
  player.press(situation.keys)
  (columns, rows) = each((80, 22), (79, 22), (20, 1), (0, 0))
  expect player.resize(columns, rows).contains("q quit") == (rows > 0)
  key = each("q", "Q")
  if columns == 80 and situation is not :finish | :paused_replay | :fresh_yards {
    expect player.press(key).contains(asks_of_one) and not player.session.has_quit()
  }

  player.press(key)
  expect player.session.has_quit()
}

test "q asks before it loses a yard in play, and the key that declines does nothing else" {
  var player = Player.new(80, 22)
  before = player.press("^\r>c")
  expect title(before) == "Devil's Elbow Couplings 1 Par 11"
  expect player.press("q").contains(asks_of_one) and not player.session.has_quit()
  expect player.press("z") == before
  expect player.told("z") == "Took back the coupling, so it doesn't count."
  expect player.press("q").contains(asks_of_one) and not player.session.has_quit()
  player.press("q")
  expect player.session.has_quit()
}

test "the question counts the open yard too, and Esc leaves the help showing" {
  var player = Player.new(80, 22)
  help = player.press("\r>yf\r>?")
  expect player.press("q").contains(asks_of_two) and not player.session.has_quit()
  expect player.press(escape) == help and title(help) == "How to play"
}

test "a yard that's reopened counts once, and not at all when it's finished or undone" {
  reopened: List<Step> = [:key(:push_in), :go_to(1), :go_to(0), :decline_to_quit(:couple)]
  play_beside_logbook(reopened + [each(Step.undo, Step.finish, Step.restart)])
  play_beside_logbook(reopened + [:finish, :go_to(1), :key(:second), :decline_to_quit(:first)])

  var player = Player.new(80, 22)
  player.press("\r2y\r" + each("z", ">cu1c") + "q")
  expect player.session.has_quit()
}

test "on any screen, any other key only takes the question away" {
  set_time_limit(120s)
  situation = each(Situation.all)
  var player = Player.new(80, 22), untouched = Player.new(80, 22)
  keys = "_\r>y^" + situation.keys
  player.press(keys)
  before = untouched.press(keys)

  (ctrl_q, ctrl_z, shift_up) = ("\x11", "\x1a", "\x1b[1;2A")
  plain_keys = "\r{escape}{backspace}\t12><cCu^_zhrsnyf? ".char_list().map(key => "{key}")
  for key in plain_keys + [ctrl_l, ctrl_q, ctrl_z, shift_up] {
    expect player.press("q").contains("in play? q quits.") and not player.session.has_quit()
    expect player.press(key) == before
    expect player.app.scores == untouched.app.scores and player.app.saving == untouched.app.saving
    expect player.app.play?.game == untouched.app.play?.game
  }

  expect player.press("z") == untouched.press("z")
}

test "the question outlasts a running replay and a terminal that's too small" {
  var player = Player.new(80, 22)
  player.press("_\r>y^\r" + in_two + "sq")
  expect player.wait(2s).contains(asks_of_one)
  player.resize(60, 15)
  player.press("z")
  expect player.resize(80, 22).contains(asks_of_one)
}

test "the question doesn't hide a warning about the scores" {
  var player = Player.new(80, 22)
  player.press("_\r>y^" + each("", "f", "\r" + in_two))
  player.fail_to_save()
  screen = player.press("q")
  expect screen.contains(asks_of_one) and screen.contains(not_saved)
}

test "a q that asks ends the typing of a number" {
  var player = Player.new(80, 22)
  expect not player.press("\r>yf1234q").contains(bad_digit)
  expect selected_entry(player.press("5")).starts_with("▶ Easy 123 ")
  expect selected_entry(player.press("4")).starts_with("▶ Easy 4 ")
}
