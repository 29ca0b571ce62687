// How far the train on the screen has got. This is only for show: a move has already been made by
// the time that it's animated, so keys never have to wait.
import ./yard { Move, Yard }

pub const tick_time = 30ms

pub table Phase | ticks: Size {
  standing      | 0
  pushing       | 12
  pulling       | 12
  departing     | 70
}

pub type Motion { pub readonly phase: Phase = :standing, pub readonly tick: Size = 0 }

// A train is only shown running to or from the lead if it fits there.
pub spec fn Motion.suits(self, yard: Yard) -> Bool {
  if @phase is :pushing | :pulling { yard.cars.train.size <= yard.layout.lead_room }
}

pub fn Motion.standing() -> Motion { Motion {} }

pub fn Motion.departing() -> Motion { Motion { phase: :departing } }

// `yard` is the yard after the move.
pub fn Motion.after(move: Move, yard: Yard) -> Motion {
  if yard.is_finished() { return Motion.departing() }
  match move {
    :push_in | :run_to(_) => Motion { phase: :pushing }
    :pull_out => Motion { phase: :pulling }
    :throw_switches(_) | :couple | :uncouple => Motion.standing()
  }
}

pub fn Motion.is_moving(self) -> Bool { @tick < @phase.ticks }

pub fn Motion.advance(edit self) {
  if @is_moving() { @tick += 1 }
}

// The column that the train has reached on its way between two others.
pub fn Motion.between(self, from: Int, to: Int) -> Int {
  claim min(from, to) <= result <= max(from, to)

  if not @is_moving() { return to }

  // A departing train gathers speed from rest, which leaves a moment to admire it.
  power = if @phase is :departing { 3 } else { 1 }
  from + (to - from) * @tick.pow(power) / @phase.ticks.pow(power)
}
