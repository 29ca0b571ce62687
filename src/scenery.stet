// The countryside around a yard, which fills whatever room the tracks leave.
import random
import extra/tui { Frame }
import ./paint

data Prop { color: u8, rows: [Str; 4] }

const pine = Prop { color: 22, rows: ["  ▲  ", " ▟█▙ ", "▟███▙", "  █  "] }
const oak = Prop { color: 58, rows: ["", " ▄███▄", "▐█████▌", "  ▀█▀"] }
const pole = Prop { color: 240, rows: ["", "┬┬┬", " │", " │"] }

const water_tower = Prop { color: 95, rows: [" ▄▄▄▄▄", "▐█████▌", " /╳ ╳\\", "/ ╳ ╳ \\"] }

const signal_box = Prop { color: 60, rows: ["", "▗▟█████▙▖", " ▌▪ ▪ ▪▐", " ███████"] }

// Those that are listed more often are seen more often.
const props = [pine, pine, pine, oak, oak, oak, pole, water_tower, signal_box]

// `yard_top` is the first row that the yard needs. The same seed gives the same view.
pub fn draw(edit frame: Frame, yard_top: Int, seed: u64) {
  var rng = random.new(seed)
  horizon = yard_top - 2
  has_skyline = horizon >= pine.rows.size
  if has_skyline { draw_skyline(edit frame, horizon, edit rng) }

  for row in (if has_skyline { horizon + 1 } else { 0 })..frame.rows {
    for column in 0..frame.columns {
      if rng.below(70) == 0 { frame.put(column, row, "\"", paint.ink(22)) }
    }
  }
}

fn draw_skyline(edit frame: Frame, horizon: Int, edit rng: random.Rng) {
  for row in 0..horizon - pine.rows.size {
    for column in 0..frame.columns {
      if rng.below(90) == 0 { frame.put(column, row, ".", paint.faint) }
    }
  }

  var left = rng.below(6)
  while left < frame.columns {
    prop = props[rng.below(props.size)]
    for at, row in prop.rows {
      paint.stamp(edit frame, left, horizon - prop.rows.size + at, row, paint.ink(prop.color))
    }

    left += 10 + rng.below(12)
  }

  frame.put(0, horizon, "▀".repeat(frame.columns), paint.ink(236))
}
