// The hints as the player reads and follows them. solver.tests checks the search behind them.
import ./grades { FreshYard }
import ./helpers { MoveKey, Player, hinted_key, in_two, screen_after, title }
import ./levels

// The siding that a hint is about, counting from 1, and the cars that it says the train will gain.
fn promise_in(hint: Str) -> (Int, Int) {
  numbers = hint.trim_suffix(".").words().filter_map(word => word.to_int())
  match numbers {
    [cars, siding] => (siding, if hint.contains("to leave") { -cars } else { cars })
    [siding] => (siding, 0)
    else => panic("this isn't a hint: {hint}")
  }
}

// Follows the hints to the finish. Each has to agree with the first for its siding, and the train
// has to leave that siding, or finish, with the cars that they said.
fn hold_hints_to_their_word(edit player: Player) {
  var promised: (Int, Int)? = none
  while not player.yard().is_finished() {
    hint = player.told("h")
    (siding, gain) = promise_in(hint)
    goal = (siding, player.yard().cars.train.size + gain)
    expect goal == (promised else goal)

    player.press(hinted_key(hint))
    has_left = hint.contains("pull out") or player.yard().is_finished()
    if has_left {
      expect (player.yard().set_siding + 1, player.yard().cars.train.size) == goal
    }

    promised = if has_left { none } else { goal }
  }
}

test "a hint names the next key and what it's for" {
  screen = screen_after("h")
  expect screen.contains("Hint: throw the switches (2), to pick up 1 car from siding 2.")
  expect screen.contains("You can still make par.")
  expect screen_after("2>ch").contains("Hint: uncouple (u), to leave 1 car in siding 2.")
  expect screen_after(in_two + "h").contains("The train has left.")
}

test "after a mistake, the hints lead to the finish that they promise" {
  var player = Player.new()
  expect player.press("\r>c<h").contains("The best finish from here is 3 couplings")
  expect player.follow_hints().contains("3 couplings, which is 1 over par")
}

test "following the hints makes par in every yard, on the smallest terminal" {
  set_time_limit(120s)
  var player = Player.new(80, 22)
  player.press("\r")
  for level in levels.all {
    expect player.press("").contains(level.story)
    expect player.follow_hints().contains("{level.par} couplings: that's par")
    player.press("n")
  }

  expect player.press("").contains("12 of 12 at par")
}

test "the hints leave and pick up just the cars that they said they would" {
  var player = Player.new(80, 22)
  (keys, finish) = each(
    ("f27\r2>c", "Easy 27 Couplings 5 Par 5 Best 5"),
    ("f_8\r", "Medium 8 Couplings 7 Par 7 Best 7"),
    ("f^6\r", "Hard 6 Couplings 11 Par 11 Best 11"),
  )

  player.press(keys)
  hold_hints_to_their_word(edit player)
  expect title(player.press("")) == finish
}

test "in any fresh yard, and after any moves, the hints' words hold" (
  fresh: FreshYard,
  moves: List<MoveKey>,
) {
  set_time_limit(120s)
  var player = Player.new(80, 22)
  player.press("f" + "_".repeat(Int(fresh.grade)) + "{fresh.number}\r")
  for pressed in moves.first_items(20) { player.press(pressed.key) }
  hold_hints_to_their_word(edit player)
}
