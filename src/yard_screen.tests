import ./helpers
import ./yard { Car }

// The order is drawn larger from 110 by 34, which leaves the yard fewer rows.
test "every yard fits with its order above it, at the sizes that are tightest" {
  set_time_limit(120s)
  (columns, rows) = each((80, 22), (109, 22), (110, 33), (110, 34), (80, 70), (300, 22))
  for at in 0..helpers.track_count {
    level = helpers.with_tracks(at)
    var frame = Frame.new((columns, rows))
    draw_order_and_yard(edit frame, level.start, Motion.standing())
    lines = frame.text().lines().map(line => Text(line))
    (_, some(train)) = lines.filter(line => line.contains("Departing"))[0].cut(':')
      else panic("the label has a colon")
    shown = train.char_list().filter_map(char => Car.all.first_where(car => car.letter == "{char}"))
    expect shown == level.start.layout.order

    for siding, cars in level.start.cars.sidings {
      room = level.start.layout.siding_rooms[siding]
      row = lines.find_where(line => line.contains("[{siding + 1}]")) else panic("it's cut off")
      expect lines[row + 1].contains("{cars.size} of {room}")
    }
  }
}
