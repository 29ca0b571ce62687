// Draws a yard: its tracks, the cars that stand in it, and the train.
import extra/tui { Frame, Style }
import ./motion { Motion }
import ./paint
import ./rolling_stock
import ./track_plan { TrackPlan }
import ./yard { Car, Yard }

// The gap between a train that has pushed in and the cars that it hasn't coupled to.
const standoff = 2

// The track that's set has a different rail as well as a different color, for terminals with none.
data Rail {
  style: Style,
  level: Str,
  mark: Str,
  down: [Str; 2],
  up: [Str; 2],
  fork: Str,  // Where this track steps down, and the one above runs straight on.
}

const idle_rail = Rail {
  style: paint.ink(241),
  level: "─",
  mark: "┴",
  down: ["╮", "╰"],
  up: ["╯", "╭"],
  fork: "┬",
}

const set_rail = Rail {
  style: paint.ink(179),
  level: "═",
  mark: "╧",
  down: ["╗", "╚"],
  up: ["╝", "╔"],
  fork: "╗",  // The train can go only one way.
}

pub fn draw(edit frame: Frame, plan: TrackPlan, yard: Yard, motion: Motion) {
  proved require plan.layout == yard.layout and motion.suits(yard)

  // The train never runs into or through standing cars, on its own track or any other.
  claim before rolling_stock.draw_engine(_, column, row, scale) {
    is_clear(plan, yard, column + scale.engine_width(), row)
  }

  claim before rolling_stock.draw_car(_, column, row, car, scale, is_coupled) {
    if is_coupled {
      is_clear(plan, yard, column + scale.width, row)
    } else {
      stands_at(plan, yard, car, column, row)
    }
  }

  for siding in 0..yard.cars.sidings.size {
    if siding != yard.set_siding { draw_track(edit frame, plan, siding, idle_rail) }
  }

  draw_track(edit frame, plan, yard.set_siding, set_rail)
  draw_lead(edit frame, plan, yard)

  // Where the tracks are close, the smoke reaches the next one, so it goes behind what stands
  // there.
  front = engine_column(plan, yard, motion)
  if motion.is_moving() { draw_smoke(edit frame, plan, yard, front, motion) }
  for siding in 0..yard.cars.sidings.size { draw_siding(edit frame, plan, yard, siding) }
  draw_train(edit frame, plan, yard, front)
}

// Standing cars are drawn in order on their siding's row, with the last against the buffer stop.
spec fn stands_at(plan: TrackPlan, yard: Yard, car: Car, column: Int, row: Int) -> Bool {
  any siding, cars in yard.cars.sidings {
    row == plan.exact_row(siding) and any at, standing in cars {
      standing == car and column == plan.exact_stop(siding) - (cars.size - at) * plan.scale.width
    }
  }
}

// A vehicle that ends just before column `end`, with its wheels on this row, is short of the cars
// on the track that's set, and is either short of those on each other track or in other rows.
spec fn is_clear(plan: TrackPlan, yard: Yard, end: Int, row: Int) -> Bool {
  every siding, cars in yard.cars.sidings {
    end <= plan.exact_stop(siding) - cars.size * plan.scale.width
      or (siding != yard.set_siding and (row - plan.exact_row(siding)).abs() >= plan.scale.height)
  }
}

// Draws the whole way from the edge of the screen to a siding's buffer stop.
fn draw_track(edit frame: Frame, plan: TrackPlan, siding: Size, rail: Rail) {
  var row = plan.lead_row
  for column in 0..plan.buffer_stop(siding) {
    next_row = plan.rail_row(siding, column)
    if next_row == row {
      is_mark = column >= plan.siding_start(siding)
        and (column - plan.siding_start(siding)) % plan.scale.width == 0
      frame.put(column, row, if is_mark { rail.mark } else { rail.level }, rail.style)
    } else {
      corners = if next_row > row { rail.down } else { rail.up }

      // Only a step down can need a fork. A yard has at most four sidings, so at most one lies
      // above the lead. Its track steps up where they all part, and the set track is drawn over
      // that cell.
      is_fork = next_row > row and plan.rail_row(siding - 1, column) == row
      frame.put(column, row, if is_fork { rail.fork } else { corners[0] }, rail.style)
      frame.put(column, next_row, corners[1], rail.style)
      row = next_row
    }
  }
}

// The signal keeps the engine in the yard until its train is right.
fn draw_lead(edit frame: Frame, plan: TrackPlan, yard: Yard) {
  lamp = paint.ink(if yard.is_finished() { 46 } else { 196 }, bold: true)
  frame.put(plan.lead_start - 2, plan.lead_row - 2, "●", lamp)
  frame.put(plan.lead_start - 2, plan.lead_row - 1, "│", paint.faint)

  room = yard.layout.lead_room
  for place in 0..=room {
    column = plan.lead_start + plan.scale.train_width(place)
    frame.put(column, plan.lead_row, set_rail.mark, set_rail.style)
  }

  frame.put(plan.lead_start, plan.lead_row + 1, "lead holds {room}", paint.faint)
}

fn draw_siding(edit frame: Frame, plan: TrackPlan, yard: Yard, siding: Size) {
  cars = yard.cars.sidings[siding]
  row = plan.siding_row(siding)
  stop = plan.buffer_stop(siding)
  for at, car in cars {
    column = stop - (cars.size - at) * plan.scale.width
    rolling_stock.draw_car(edit frame, column, row, car, plan.scale, is_coupled: false)
  }

  frame.put(stop, row - 1, "▐", paint.ink(160))
  frame.put(stop, row, "▟", paint.faint)
  is_set = siding == yard.set_siding
  key_style = if is_set {
    Style { ..set_rail.style, bold: true, reverse: true }
  } else {
    paint.plain
  }

  frame.put(stop + 2, row - 1, "[{siding + 1}]", key_style)
  frame.put(stop + 2, row, "{cars.size} of {yard.layout.siding_rooms[siding]}", paint.faint)
}

fn engine_column(plan: TrackPlan, yard: Yard, motion: Motion) -> Int {
  proved require plan.layout == yard.layout and motion.suits(yard)
  claim result + plan.scale.train_width(yard.cars.train.size)
    <= plan.exact_stop(yard.set_siding) - yard.standing().size * plan.scale.width

  in_siding = pushed_in_column(plan, yard)
  match motion.phase {
    :standing => if yard.is_pushed_in { in_siding } else { plan.lead_start }
    :pushing => motion.between(plan.lead_start, in_siding)
    :pulling => motion.between(in_siding, plan.lead_start)
    :departing => motion.between(in_siding, -plan.scale.train_width(yard.cars.train.size))
  }
}

fn pushed_in_column(plan: TrackPlan, yard: Yard) -> Int {
  standing = yard.standing().size
  rear = plan.buffer_stop(yard.set_siding) - standing * plan.scale.width
  rear - plan.scale.train_width(yard.cars.train.size) - if standing > 0 { standoff } else { 0 }
}

// The smoke trails from the chimney, away from where the train is going.
fn draw_smoke(edit frame: Frame, plan: TrackPlan, yard: Yard, front: Int, motion: Motion) {
  row = plan.rail_row(yard.set_siding, front + plan.scale.width / 2) - plan.scale.height
  drift = if motion.phase is :pushing { -1 } else { 1 }
  for at, puff in ["▓", "▒", "▒", "░", "░", "░"] {
    is_gap = (at - motion.tick / 2).floor_mod(3) == 0
    if not is_gap { frame.put(front + 1 + drift * at, row, puff, paint.faint) }
  }
}

// Each vehicle stays level, at the height of the rail under its middle.
fn draw_train(edit frame: Frame, plan: TrackPlan, yard: Yard, front: Int) {
  scale = plan.scale
  engine_row = plan.rail_row(yard.set_siding, front + scale.width / 2)
  rolling_stock.draw_engine(edit frame, front, engine_row, scale)
  for at, car in yard.cars.train {
    column = front + scale.train_width(at)
    row = plan.rail_row(yard.set_siding, column + scale.width / 2)
    rolling_stock.draw_car(edit frame, column, row, car, scale, is_coupled: true)
  }
}
