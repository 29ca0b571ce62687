import ./levels
import ./yard { Car, Move }

fn drawn(yard: Yard, columns: Size, rows: Size) -> Text {
  var frame = Frame.new((columns, rows))
  plan = TrackPlan.fit(yard.layout, columns, rows) else panic("it doesn't fit")
  draw(edit frame, plan, yard, Motion.standing())
  frame.text()
}

test "a train that reaches into a full siding stands on the switches" {
  moves: List<Move> = [:push_in, :couple, :uncouple, :pull_out, :throw_switches(1), :push_in]
  expect drawn(levels.all[6].start.after_all(moves), 80, 14).lines() == [
    "                                                       ▄▄█▄▄",
    "                                                       ██V██▐ [1]",
    "                                       ╭──┴─────┴─────┴o───o▟ 1 of 3",
    "                                     ╭─╯",
    "                                  ╭──╯",
    "●                     █ ▄ █▜ ▗▄▆▄▖╯                    ▗▄▆▄▖   ▄   ╞═╪═╡",
    "│                    ▟██████━▜█C█▛━██·██   ██·██ ██·██ ▜█C█▛ ▐█T█▌ ██L██▐ [2]",
    "═════════╧═════╧═════◢o═O═OO═o═══o═o═══o══╧o═══o╧o═══o╧o═══o╧o═══o╧o═══o▟ 5 of 5",
    "  lead holds 3              ╰──╮",
    "                               ╰──╮",
    "                                  ╰──╮",
    "                                     ╰─╮                    ▐ [3]",
    "                                       ╰──┴─────┴─────┴─────▟ 0 of 3",
  ]
}

test "a larger terminal gets larger cars" {
  layout = levels.all[6].start.layout
  expect TrackPlan.fit(layout, 80, 15)?.scale == rolling_stock.smallest
  expect TrackPlan.fit(layout, 200, 40)?.scale == rolling_stock.Scale { width: 16, height: 5 }
  expect TrackPlan.fit(layout, 40, 15) is none and TrackPlan.fit(layout, 80, 0) is none
}

// A visit to a siding, in which the engine may couple, and then uncouples a few times.
data Visit { siding: u8, couples: Bool, drops: u8 }

test "every car can be seen, wherever the train is" (
  level: u8,
  more_columns: u8,
  more_rows: u8,
  visits: [Visit; 4],
) {
  var yard = levels.all[level % levels.all.size].start
  cars = yard.cars.sidings.flat_map(siding => siding.map(car => car))
  for visit in visits {
    var moves: List<Move> = [:throw_switches(visit.siding % yard.cars.sidings.size), :push_in]
    if visit.couples { moves.push(:couple) }
    moves.grow_by(visit.drops % 4, :uncouple)
    moves.push(:pull_out)
    for move in moves {
      yard = yard.after(move)
      screen = drawn(yard, 80 + Int(more_columns), 13 + more_rows % 40)
      for car in Car.all {
        expect screen.count(car.letter) == cars.count(each => each == car)
      }
    }
  }
}
