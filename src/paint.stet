// The colors that the screens share, and simple ways to put text on a frame.
import extra/tui { Color, Frame, Style }

// The whole screen is painted, so that the colors read the same on a light terminal.
const night: Color = :numbered(234)

pub fn ink(color: u8, bold: Bool = false) -> Style {
  Style { color: :numbered(color), background: night, bold }
}

pub const plain = ink(252)
pub const faint = ink(244)
pub const good = ink(114, bold: true)
pub const advice = ink(117, bold: true)
pub const warning = ink(210, bold: true)

const bar = Style { color: :numbered(252), background: :numbered(237) }
const bar_key = Style { ..bar, color: :numbered(222), bold: true }

// Draws a row of a picture, in which a space lets what's behind show through.
pub fn stamp(edit frame: Frame, column: Int, row: Int, text: Str, style: Style) {
  for at, char in text.char_list() {
    if char != ' ' { frame.put(column + at, row, "{char}", style) }
  }
}

pub fn fill(edit frame: Frame, first_row: Int, end_row: Int, style: Style) {
  blank = " ".repeat(frame.columns)
  for row in first_row..end_row { frame.put(0, row, blank, style) }
}

pub fn blank_frame(columns: Size, rows: Size) -> Frame {
  var frame = Frame.new((columns, rows))
  fill(edit frame, 0, rows, plain)
  frame
}

pub fn centered(edit frame: Frame, row: Int, text: Str, style: Style) {
  frame.put((frame.columns - text.char_count()) / 2, row, text, style)
}

pub fn title_bar(edit frame: Frame, left: Str, right: Str) {
  fill(edit frame, 0, 1, bar)
  frame.put(1, 0, left, bar_key)
  frame.put(frame.columns - right.char_count() - 1, 0, right, Style { ..bar, bold: true })
}

// Lists keys, each with what it does.
pub fn key_bar(edit frame: Frame, row: Int, keys: [(Str, Str)]) {
  gap = "   "
  width = keys.sum(((key, action)) => key.char_count() + 1 + action.char_count() + gap.size)
  fill(edit frame, row, row + 1, bar)
  frame.put((frame.columns - width + gap.size) / 2, row, "", bar)
  for (key, action) in keys {
    frame.append(key, bar_key)
    frame.append(" {action}{gap}", bar)
  }
}
