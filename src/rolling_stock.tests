import ./yard { cars_of }

fn drawn(letters: Str, scale: Scale) -> List<Text> {
  var frame = Frame.new((100, scale.height))
  draw_train(edit frame, 0, scale.height - 1, cars_of(letters), scale)
  frame.text().lines().map(line => Text(line.trim_end()))
}

test "a train is drawn from the engine back, with a letter on each car" {
  expect drawn("CV", smallest)
    == [" █ ▄ █▜ ▗▄▆▄▖ ▄▄█▄▄", "▟██████━▜█C█▛━██V██", "◢o O OO o   o o   o"]
}

test "every car fills its width at every scale" {
  scale = Scale { width: each(6, 8, 18), height: each(3, 5) }
  car = each(Car.all)
  body = drawn(car.letter, scale)[scale.height - 2]
  expect body.char_count() == scale.train_width(1) and body.contains(car.letter)
}
