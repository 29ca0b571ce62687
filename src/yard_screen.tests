import ./helpers { Player, in_three, in_two, screen_after }
import ./yard { Car }

test "a yard shows its order, its par and its keys" {
  screen = screen_after("")
  expect screen.contains("Departing train:  ▟██████━▜█C█▛━██V██")
  expect screen.contains("Couplings 0   Par 2") and screen.contains("1-2 switches")
}

test "a yard can be finished at par, or over it" {
  expect screen_after(in_two).contains("2 couplings: that's par")
  expect screen_after(in_three).contains("3 couplings, which is 1 over par")
}

test "the arrows throw the switches too, and Caps Lock doesn't matter" {
  expect screen_after("_>CU<^>C").contains("that's par")
}

test "a refused move says why" {
  (keys, reason) = each(
    ("3", "There's no such siding. This yard has 2."),
    ("^", "There's no such siding."),
    (">_", "can't be thrown until the train pulls out"),
    (">>", "as far into siding 1 as it can go"),
    ("<", "The engine is at the signal"),
    ("c", "nothing to couple to on the lead"),
    (">cc", "No cars are standing in siding 1"),
    (">c<u", "Cars can't be left on the lead"),
    (">u", "no cars to uncouple"),
    (">c<2>u", "Siding 2 is full: it holds only 2 cars."),
    (">c<2>c<", "The lead holds only 2 cars behind the engine. Uncouple 1 more"),
    (in_two + "u", "The train has left."),
  )

  expect screen_after(keys).contains(reason)
}

test "keys that make no move leave the screen alone, and the yard out of play" {
  var player = Player.new(80, 22)
  before = player.press("\r")
  expect player.press("0") == before and player.press("s") == before
  expect player.told("9") == "There's no such siding. This yard has 2."
  expect player.told("\r") == "There's no such siding. This yard has 2."
  player.press("q")
  expect player.session.has_quit()
}

test "n opens the next yard only after a finish" {
  expect screen_after("n") == screen_after("")
  expect screen_after(in_two + "n").contains("Creamery Spur")
}

test "a tall terminal has a skyline, which stays still as the train moves" {
  var player = Player.new(170, 48)
  before = player.press("\r").lines()[6..21].join("\n")
  expect before.contains("▀".repeat(170))
  expect player.press("2>c").lines()[6..21].join("\n") == before
}

// The order is drawn larger from 110 by 34, which leaves the yard fewer rows.
test "every yard fits with its order above it, at the sizes that are tightest" {
  set_time_limit(120s)
  (columns, rows) = each((80, 22), (109, 22), (110, 33), (110, 34), (80, 70), (300, 22))
  for at in 0..helpers.track_count {
    level = helpers.with_tracks(at)
    var frame = Frame.new((columns, rows))
    draw_order_and_yard(edit frame, level.start, Motion.standing())
    lines = frame.text().lines().map(line => Text(line))
    (_, some(train)) = lines.filter(line => line.contains("Departing"))[0].cut(':')
      else panic("the label has a colon")
    shown = train.char_list().filter_map(char => Car.all.first_where(car => car.letter == "{char}"))
    expect shown == level.start.layout.order

    for siding, cars in level.start.cars.sidings {
      room = level.start.layout.siding_rooms[siding]
      row = lines.find_where(line => line.contains("[{siding + 1}]")) else panic("it's cut off")
      expect lines[row + 1].contains("{cars.size} of {room}")
    }
  }
}
