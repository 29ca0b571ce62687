import ./dealer
import ./grades { FreshYard, Grade, Number }
import ./levels
import ./helpers
import ./solver
import ./yard { Car, Move }

fn drawn(yard: Yard, columns: Size, rows: Size, motion: Motion = Motion.standing()) -> Text {
  var frame = Frame.new((columns, rows))
  plan = TrackPlan.fit(yard.layout, columns, rows) else panic("it doesn't fit")
  draw(edit frame, plan, yard, motion)
  frame.text()
}

// A visit to a siding, in which the engine may couple, and then uncouples a few times.
data Visit { siding: u8, couples: Bool, drops: u8 }

fn Visit.moves(self, yard: Yard) -> List<Move> {
  var moves: List<Move> = [:throw_switches(@siding % yard.cars.sidings.size), :push_in]
  if @couples { moves.push(:couple) }
  moves.grow_by(@drops % 4, :uncouple)
  moves.push(:pull_out)
  moves
}

// A picture is read back from its characters alone, as a player would read it.
type Grid = List<List<Char>>

data Sighting { car: Car, column: Int, row: Int, is_coupled: Bool }

fn grid_of(screen: Str) -> Grid { screen.lines().map(line => line.char_list()) }

fn cell(grid: Grid, column: Int, row: Int) -> Char { grid.get(row)?.get(column) else ' ' }

// Returns the cars from left to right.
fn sightings(grid: Grid, car_width: Size) -> List<Sighting> {
  letters = Car.all.map(car => car.letter.char_list()[0])
  var seen = List<Sighting>()
  for row, line in grid {
    for column, char in line {
      car = Car.all[letters.find(char) else continue]
      is_coupled = cell(grid, column - car_width / 2, row) == '━'
      seen.push(Sighting { car, column, row, is_coupled })
    }
  }

  seen.sorted_by(sighting => sighting.column)
}

// The tracks with nothing on them.
fn bare_tracks(plan: TrackPlan, yard: Yard, columns: Size, rows: Size) -> Grid {
  var frame = Frame.new((columns, rows))
  draw_track(edit frame, plan, yard.set_siding, set_rail)
  grid_of(frame.text())
}

fn expect_true_picture(yard: Yard, motion: Motion, columns: Size, rows: Size) {
  plan = TrackPlan.fit(yard.layout, columns, rows) else panic("it doesn't fit")
  screen = drawn(yard, columns, rows, motion)
  (grid, tracks) = (grid_of(screen), bare_tracks(plan, yard, columns, rows))
  seen = sightings(grid, plan.scale.width)
  (train, standing) = (seen.filter(car => car.is_coupled), seen.filter(car => not car.is_coupled))

  // The train is in order behind its engine, on the track that's set.
  expect train.map(sighting => sighting.car) == yard.cars.train
  engine_row = grid.find_where(line => line.has('◢')) else panic("there's no engine")
  front = grid[engine_row].find('◢') else panic("it was just found")
  expect train.all(sighting => sighting.column > front + plan.scale.width)
  wheels = train.map(sighting => (sighting.column, sighting.row + 1))
    + [(front + plan.scale.width / 2, engine_row)]
  expect wheels.all(((column, row)) => cell(tracks, column, row) != ' ')
  rear = train.last()?.column else front + plan.scale.width / 2

  // Each siding's cars are in order beside its number, and the train is short of those it faces.
  expect standing.size == yard.cars.sidings.sum(cars => cars.size)
  for siding, cars in yard.cars.sidings {
    row = screen.lines().find_where(line => line.contains("[{siding + 1}]"))
      else panic("it has no number")
    stop = grid[row + 1].find_last_where(char => char == '▟') else panic("it has no buffer stop")
    here = standing.filter(sighting => sighting.row == row)
    expect here.map(sighting => sighting.car) == cars
    expect here.all(sighting => sighting.column < stop)
    if siding == yard.set_siding {
      expect cell(tracks, stop - 1, row + 1) != ' ' and rear < stop
      expect here.all(sighting => sighting.column - rear >= plan.scale.width)
    }
  }

  // At rest, it's plain whether the train is on the lead, which is marked off into car lengths.
  if not motion.is_moving() {
    signal = grid.filter_map(line => line.find('●'))[0]
    expect (front == signal + 2) == not yard.is_pushed_in
  }
}

// Checks each frame of a move, but only the first of a departure, which runs off the screen.
fn expect_true_frames(yard: Yard, move: Move, columns: Size, rows: Size) {
  var motion = Motion.after(move, yard)
  expect_true_picture(yard, motion, columns, rows)
  while motion.is_moving() and not yard.is_finished() {
    motion.advance()
    expect_true_picture(yard, motion, columns, rows)
  }
}

fn fresh_start(grade: Grade, number: Number) -> Yard {
  dealer.deal(FreshYard { grade, number }).start
}

// Each way that a track can leave a cell, with the rails that do, and those that can meet them.
table Way | columns: Int | rows: Int | rails: Str | met_by: Str {
  left    | -1           | 0         | "─┴┬╮╯"    | "─┴┬╰╭"
  right   | 1            | 0         | "─┴┬╰╭"    | "─┴┬╮╯▟"
  up      | 0            | -1        | "╰╯"       | "┬╮╭"
  down    | 0            | 1         | "┬╮╭"      | "╰╯"
}

// The track that's set is drawn over the others, so they may meet it anywhere.
fn expect_no_loose_ends(grid: Grid) {
  for row, line in grid {
    for column, char in line {
      for way in Way.all {
        if not way.rails.contains("{char}") { continue }
        beyond = cell(grid, column + way.columns, row + way.rows)
        expect "{way.met_by}═╧╗╚╝╔".contains("{beyond}")
      }
    }
  }
}

// Draws the empty yard at each size, with the switches set each way.
fn expect_joined_up(sample: Size, sizes: [(Size, Size)]) {
  layout = helpers.with_tracks(sample).start.layout
  empty =
    Yard.of(layout, layout.siding_rooms.map(_ => List<Car>())) else panic("nothing is overfilled")
  for siding in 0..layout.siding_rooms.size {
    yard = empty.after(:throw_switches(siding))
    for (columns, rows) in sizes { expect_no_loose_ends(grid_of(drawn(yard, columns, rows))) }
  }
}

test "a train that reaches into a full siding stands on the switches" {
  moves: List<Move> = [:push_in, :couple, :uncouple, :pull_out, :throw_switches(1), :push_in]
  expect drawn(levels.all[6].start.after_all(moves), 80, 14).lines() == [
    "                                                       ▄▄█▄▄",
    "                                                       ██V██▐ [1]",
    "                                       ╭──┴─────┴─────┴o───o▟ 1 of 3",
    "                                     ╭─╯",
    "                                  ╭──╯",
    "●                     █ ▄ █▜ ▗▄▆▄▖╯                    ▗▄▆▄▖   ▄   ╞═╪═╡",
    "│                    ▟██████━▜█C█▛━██·██   ██·██ ██·██ ▜█C█▛ ▐█T█▌ ██L██▐ [2]",
    "═════════╧═════╧═════◢o═O═OO═o═══o═o═══o══╧o═══o╧o═══o╧o═══o╧o═══o╧o═══o▟ 5 of 5",
    "  lead holds 3              ╰──╮",
    "                               ╰──╮",
    "                                  ╰──╮",
    "                                     ╰─╮                    ▐ [3]",
    "                                       ╰──┴─────┴─────┴─────▟ 0 of 3",
  ]
}

test "a larger terminal gets larger cars" {
  layout = levels.all[6].start.layout
  expect TrackPlan.fit(layout, 80, 15)?.scale == rolling_stock.smallest
  expect TrackPlan.fit(layout, 200, 40)?.scale == rolling_stock.Scale { width: 16, height: 5 }
  expect TrackPlan.fit(layout, 40, 15) is none and TrackPlan.fit(layout, 80, 0) is none
}

test "every car can be seen, wherever the train is" (
  level: u8,
  more_columns: u8,
  more_rows: u8,
  visits: [Visit; 4],
) {
  var yard = levels.all[level % levels.all.size].start
  cars = yard.cars.sidings.flat_map(siding => siding.map(car => car))
  for visit in visits {
    for move in visit.moves(yard) {
      yard = yard.after(move)
      screen = drawn(yard, 80 + Int(more_columns), 13 + more_rows % 40)
      for car in Car.all {
        expect screen.count(car.letter) == cars.count(each => each == car)
      }
    }
  }
}

test "every frame shows each car in its order and on its track" (
  level: u8,
  more_columns: u8,
  more_rows: u8,
  visits: [Visit; 3],
) {
  set_time_limit(120s)
  var yard = levels.all[level % levels.all.size].start
  for visit in visits {
    for move in visit.moves(yard) {
      if yard.refusal(move) is not none { continue }
      yard = yard.after(move)
      expect_true_frames(yard, move, 80 + Int(more_columns), 13 + more_rows % 40)
    }
  }
}

test "every frame of a run is true, on every set of tracks" {
  set_time_limit(120s)
  start = helpers.with_tracks(each(0..helpers.track_count)).start
  fullest = start.cars.sidings.find_max_by(cars => cars.size) else panic("a yard has sidings")
  var yard = start.after_all([:throw_switches(fullest), :push_in, :couple])
  while yard.refusal(:pull_out) == :lead_too_short { yard = yard.after(:uncouple) }
  for siding in 0..yard.cars.sidings.size {
    if siding != fullest {
      expect_true_frames(yard.after(:run_to(siding)), :run_to(siding), 80, 15)
    }
  }
}

test "smoke doesn't hide the buffer stop on the next track" {
  yard = levels.all[9].start.after_all([:throw_switches(2), :push_in, :pull_out])
  var motion = Motion.after(:pull_out, yard)
  while motion.is_moving() {
    expect drawn(yard, 162, 13, motion).contains("o▟ 3 of 3")
    motion.advance()
  }
}

test "every frame of the solver's route is true, on every set of tracks" {
  set_time_limit(120s)
  var yard = helpers.with_tracks(each(0..helpers.track_count)).start
  solution = solver.solve(yard) else panic("it can be finished")
  for move in solution.route(yard) {
    yard = yard.after(move)
    expect_true_frames(yard, move, 80, 15)
  }
}

test "a departing train leaves from the front, in order, and the spares stay where they are" {
  set_time_limit(120s)
  start = helpers.with_tracks(each(0..helpers.track_count)).start
  solution = solver.solve(start) else panic("it can be finished")
  yard = start.after_all(solution.route(start))
  for (columns, rows) in [(80, 14), (170, 38)] {
    width = TrackPlan.fit(yard.layout, columns, rows)?.scale.width else panic("it doesn't fit")
    var motion = Motion.after(:couple, yard), in_view = yard.cars.train.size
    at_rest = sightings(grid_of(drawn(yard, columns, rows, motion)), width)
    spares = at_rest.filter(sighting => not sighting.is_coupled)
    while motion.is_moving() {
      motion.advance()
      seen = sightings(grid_of(drawn(yard, columns, rows, motion)), width)
      train = seen.filter(sighting => not spares.has(sighting)).map(sighting => sighting.car)
      expect spares.all(spare => seen.has(spare))
      expect train.size <= in_view and train == yard.cars.train.last_items(train.size)
      in_view = train.size
    }

    expect in_view == 0
  }
}

test "the track of siding 3 joins the track to siding 4" {
  harbour_fan = levels.all[9].start
  start = each(harbour_fan, fresh_start(:easy, 4), fresh_start(:hard, 3))
  (columns, rows) = each((80, 14), (120, 30))  // The yard's part of 80 by 22, and of 120 by 40.
  picture = drawn(start.after(:throw_switches(each(0, 1))), columns, rows)
  expect picture.count("─┬─") == 1 and not picture.contains("╮─")
}

test "no track has a loose end, on every set of tracks" {
  set_time_limit(120s)
  expect_joined_up(each(0..helpers.track_count), [(80, 14), (120, 30), (240, 57)])
}

test "no track has a loose end, at any size" (sample: u8, more_columns: u8, more_rows: u8) {
  set_time_limit(120s)
  expect_joined_up(sample % helpers.track_count, [(80 + Int(more_columns), 14 + more_rows % 40)])
}
