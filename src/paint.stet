// The colors that the screens share, and simple ways to put text on a frame.
import extra/tui { Color, Frame, Style }

// The whole screen is painted, so that the colors read the same on a light terminal.
const night: Color = :numbered(234)

pub fn ink(color: u8, bold: Bool = false) -> Style {
  Style { color: :numbered(color), background: night, bold }
}

pub const plain = ink(252)
pub const faint = ink(244)

// Draws a row of a picture, in which a space lets what's behind show through.
pub fn stamp(edit frame: Frame, column: Int, row: Int, text: Str, style: Style) {
  for at, char in text.char_list() {
    if char != ' ' { frame.put(column + at, row, "{char}", style) }
  }
}
