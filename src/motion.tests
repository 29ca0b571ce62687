import ./helpers { Player, engine_column, in_two }

test "the train runs into the siding and back, and then the timer stops" {
  var player = Player.new()
  on_lead = engine_column(player.press("\r")) else panic("it's on the lead")
  player.press(">")
  on_the_way = engine_column(player.wait(200ms)) else panic("it's on the way")
  in_siding = engine_column(player.wait(1s)) else panic("it's in the siding")
  expect on_lead < on_the_way < in_siding

  player.press("<")
  expect engine_column(player.wait(1s)) == on_lead and player.session.next_timeout() is none
}

test "a finished train leaves the yard, and undo brings it back" {
  var player = Player.new()
  expect engine_column(player.press("\r" + in_two)) is not none
  expect engine_column(player.wait(4s)) is none
  expect engine_column(player.press("z")) is not none
}
