// Where a yard's tracks lie on the screen.
//
// One siding runs straight on from the lead. The others step up or down to their own rows, over a
// stretch that's called a ramp here.
part clearance

import ./rolling_stock { Scale }
import ./yard { Layout }

const widest_car = 18
const signal_width = 2
const label_width = 8  // A buffer stop, the siding's key and its count.

// Rows and columns count from the top left of the area that the yard was fitted to.
pub type TrackPlan {
  pub readonly layout: Layout,
  pub readonly scale: Scale,
  pub readonly lead_start: Int,  // Where the engine stands when it has pulled out.
  pub readonly lead_row: Int,
  pitch: Int,  // The rows from one siding to the next.
  ramp: Int,   // The columns that it takes to get there.
}
  claim @pitch >= @scale.height or @layout.siding_rooms.size == 1
  claim @ramp >= 2 * @scale.width and @lead_start >= 0

// Returns the largest plan that fits, or none if there's no room even for the smallest.
pub fn TrackPlan.fit(layout: Layout, columns: Size, rows: Size) -> TrackPlan? {
  claim if result is some(plan) { plan.layout == layout }

  var best: TrackPlan? = none
  for width in rolling_stock.smallest.width..=widest_car by 2 {
    best = with_car_width(layout, width, columns, rows) else break
  }

  best
}

fn with_car_width(layout: Layout, width: Size, columns: Size, rows: Size) -> TrackPlan? {
  count = layout.siding_rooms.size
  room_each = (rows - 1) / count  // The last row is for the lead's label.
  height = min(if width < 10 { 3 } else if width < 16 { 4 } else { 5 }, room_each)
  if height < 3 or width > height * 4 { return none }

  pitch = min(height + 2, (rows - 1 - height) / max(count - 1, 1))
  spare_rows = rows - 1 - height - pitch * (count - 1)
  var plan = TrackPlan {
    layout,
    scale: Scale { width, height },
    lead_start: signal_width,
    lead_row: spare_rows * 2 / 3 + height - 1 + pitch * straight_siding(layout),
    pitch,
    ramp: 2 * width,
  }

  if plan.right_edge() > columns { return none }

  // Any columns that are left make the ramps gentler, and then center the yard.
  while plan.ramp < 4 * width
      and TrackPlan { ..plan, ramp: plan.ramp + 1 }.right_edge() <= columns {
    plan.ramp += 1
  }

  plan.lead_start += (columns - plan.right_edge()) / 2
  plan
}

fn straight_siding(layout: Layout) -> Int { (layout.siding_rooms.size - 1) / 2 }

fn TrackPlan.right_edge(self) -> Int {
  var edge = 0
  for siding in 0..@layout.siding_rooms.size { edge = max(edge, @buffer_stop(siding)) }
  edge + label_width
}

// The column just past the last car that the lead holds.
pub fn TrackPlan.lead_end(self) -> Int { @lead_start + @scale.train_width(@layout.lead_room) }

// How many tracks below the lead a siding lies. It's negative for one that's above.
fn TrackPlan.offset(self, siding: Int) -> Int { siding - straight_siding(@layout) }

pub fn TrackPlan.siding_row(self, siding: Size) -> Int {
  claim result == @exact_row(siding)

  @lead_row + @offset(siding) * @pitch
}

// The row of the roofs in the first siding.
pub fn TrackPlan.top_row(self) -> Int { @siding_row(0) - @scale.height + 1 }

// Where a siding's first car stands. That's clear of any train on the way to a siding further out.
pub fn TrackPlan.siding_start(self, siding: Size) -> Int {
  claim result == @exact_start(siding)

  offset = @offset(siding)
  is_outermost = offset != 0 and (siding == 0 or siding == @layout.siding_rooms.size - 1)
  @lead_end() + 1 + @ramp * (offset.abs() + if is_outermost { 0 } else { 1 })
}

pub fn TrackPlan.buffer_stop(self, siding: Size) -> Int {
  claim result == @exact_stop(siding)

  @siding_start(siding) + @layout.siding_rooms[siding] * @scale.width
}

// The row of the rail in this column, on the way to a siding.
pub fn TrackPlan.rail_row(self, siding: Size, column: Int) -> Int {
  // A vehicle with its middle here is in other rows than any other siding that it reaches beside.
  claim every other in 0..@layout.siding_rooms.size {
    if other != siding
        and siding < @layout.siding_rooms.size
        and column + @scale.width / 2 >= @exact_start(other) {
      (result - @exact_row(other)).abs() >= @scale.height
    }
  } by {
    keeps_apart(self, siding, other, column)
  }

  claim result == @exact_rail_row(siding, column)

  along = column - @lead_end() - 1
  if along < 0 { return @lead_row }

  // The steps end half a car before the ramp does, so that a car is level as it leaves the ramp.
  slope = @ramp - @scale.width / 2
  steps = along / @ramp * @pitch + min(along % @ramp * (@pitch - 1) / slope + 1, @pitch)
  offset = @offset(siding)
  @lead_row + offset.sign() * min(steps, offset.abs() * @pitch)
}
