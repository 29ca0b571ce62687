part of track_plan

// Why a train on its way to one siding keeps clear of the others. None of this is built into the
// game. The measurements are given again here, in arithmetic that can't overflow.

spec fn TrackPlan.exact_offset(self, siding: Int) -> Int {
  siding - (@layout.siding_rooms.size - 1) / 2
}

pub spec fn TrackPlan.exact_row(self, siding: Int) -> Int {
  @lead_row + @exact_offset(siding) * @pitch
}

// The column where the first ramp begins.
spec fn TrackPlan.throat(self) -> Int { @lead_start + (@layout.lead_room + 1) * @scale.width + 2 }

spec fn TrackPlan.ramps_before(self, siding: Int) -> Int {
  offset = @exact_offset(siding)
  is_outermost = offset != 0 and (siding == 0 or siding == @layout.siding_rooms.size - 1)
  offset.abs() + if is_outermost { 0 } else { 1 }
}

pub spec fn TrackPlan.exact_start(self, siding: Int) -> Int {
  @throat() + @ramp * @ramps_before(siding)
}

pub spec fn TrackPlan.exact_stop(self, siding: Int) -> Int {
  @exact_start(siding) + (@layout.siding_rooms.get(siding) else 0) * @scale.width
}

// How many rows a track that never levels off has gone up or down, this far past the throat.
spec fn TrackPlan.climb(self, along: Int) -> Int {
  slope = @ramp - @scale.width / 2
  if along < 0 or slope <= 0 or @ramp <= 0 { return 0 }
  along / @ramp * @pitch + min(along % @ramp * (@pitch - 1) / slope + 1, @pitch)
}

spec fn TrackPlan.exact_rail_row(self, siding: Int, column: Int) -> Int {
  offset = @exact_offset(siding)
  rows = min(@climb(column - @throat()), offset.abs() * @pitch)
  if column < @throat() or offset == 0 {
    @lead_row
  } else if offset > 0 {
    @lead_row + rows
  } else {
    @lead_row - rows
  }
}

// Half a car before a ramp ends, its whole climb is done.
proof fn climbs_early(plan: TrackPlan, along: Int, ramps: Int) {
  require plan.pitch >= 1, ramps >= 1, along + plan.scale.width / 2 >= plan.ramp * ramps
  claim along >= 0 and plan.climb(along) >= ramps * plan.pitch
}

proof fn keeps_apart(plan: TrackPlan, siding: Int, other: Int, column: Int) {
  require 0 <= siding < plan.layout.siding_rooms.size, 0 <= other < plan.layout.siding_rooms.size
  require other != siding, column + plan.scale.width / 2 >= plan.exact_start(other)
  claim (plan.exact_rail_row(siding, column) - plan.exact_row(other)).abs() >= plan.scale.height

  climbs_early(plan, column - plan.throat(), plan.ramps_before(other))
}
