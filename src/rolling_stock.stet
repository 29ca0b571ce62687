// Pictures of the engine and the cars, which stretch to suit the terminal.
import extra/tui { Frame, Style }
import ./paint
import ./yard { Car }

// The cells that one car takes, with the coupler on its left and its wheels on the rail. An even
// width leaves a middle column for the letter.
pub data Scale { width: Size, height: Size } where width >= 6 and width % 2 == 0 and height >= 3

pub const smallest = Scale { width: 6, height: 3 }

// The two characters beside the middle of each row repeat to make it wider, and `upper` repeats to
// make the picture taller.
data Picture { color: u8, roof: Str, upper: Str, body: Str, wheels: Str = "o   o" }

const engine = Picture {
  color: 71,
  roof: " █ ▄ █▜",
  upper: "▗█▄█▄█▐",
  body: "▟██████",
  wheels: "◢o O OO",
}

table picture(car: Car) -> Picture {
  :boxcar => Picture { color: 173, roof: "▄▄▄▄▄", upper: "██╳██", body: "█████" }
  :coal   => Picture { color: 111, roof: "▗▄▆▄▖", upper: "█▓▓▓█", body: "▜███▛" }
  :grain  => Picture { color: 221, roof: "▟███▙", upper: "█████", body: "▜███▛" }
  :logs   => Picture { color: 143, roof: "╞═╪═╡", upper: "╞═╪═╡", body: "█████" }
  :tanker => Picture { color: 80, roof: "  ▄  ", upper: "▟███▙", body: "▐███▌" }
  :van    => Picture { color: 203, roof: "▄▄█▄▄", upper: "▛▀█▀▜", body: "█████" }
  :spare  => Picture { color: 242, roof: "     ", upper: "▄▄▄▄▄", body: "█████" }
}

pub fn Scale.engine_width(self) -> Size { @width + 1 }

// The width of the engine and this many cars.
pub fn Scale.train_width(self, car_count: Size) -> Int { @engine_width() + car_count * @width }

pub fn draw_engine(edit frame: Frame, column: Int, rail_row: Int, scale: Scale) {
  draw_picture(edit frame, column, rail_row, engine, scale)
}

// Only a car that's part of the train shows its coupler.
pub fn draw_car(
  edit frame: Frame,
  column: Int,
  rail_row: Int,
  car: Car,
  scale: Scale,
  is_coupled: Bool,
) {
  look = picture(car)
  draw_picture(edit frame, column + 1, rail_row, look, scale)
  plate = Style { ..paint.ink(look.color, bold: true), reverse: true }
  frame.put(column + scale.width / 2, rail_row - 1, car.letter, plate)
  if is_coupled {
    frame.put(column, rail_row - 1, "━", paint.ink(231, bold: true))
  }
}

// Draws an engine and its cars on level track.
pub fn draw_train(edit frame: Frame, column: Int, rail_row: Int, cars: [Car], scale: Scale) {
  draw_engine(edit frame, column, rail_row, scale)
  for at, car in cars {
    draw_car(edit frame, column + scale.train_width(at), rail_row, car, scale, is_coupled: true)
  }
}

fn draw_picture(edit frame: Frame, column: Int, rail_row: Int, look: Picture, scale: Scale) {
  style = paint.ink(look.color)
  top = rail_row - scale.height + 1
  paint.stamp(edit frame, column, top, stretched(look.roof, scale), style)
  for row in top + 1..rail_row - 1 {
    paint.stamp(edit frame, column, row, stretched(look.upper, scale), style)
  }

  paint.stamp(edit frame, column, rail_row - 1, stretched(look.body, scale), style)
  paint.stamp(edit frame, column, rail_row, stretched(look.wheels, scale), paint.plain)
}

fn stretched(row: Str, scale: Scale) -> Text {
  chars = row.char_list()
  var text = ""
  for at, char in chars {
    repeats = if (at - chars.size / 2).abs() == 1 { scale.width / 2 - 2 } else { 1 }
    text.add("{char}".repeat(repeats))
  }

  text
}
