// The rows at the bottom of the terminal, which every screen lays out in the same way:
//
//     a message, if there is one
//     a note, if there is one. A warning about the scores goes here.
//     one or two bars of keys. The question about quitting covers the last, and so hides no note.
import extra/tui { Frame, Style }
import ./paint
import ./saving { Saving }

// The rows that a footer with all of those takes.
pub const full_height = 4

pub data Line { text: Text, style: Style }

pub fn draw(
  edit frame: Frame,
  key_bars: [List<(Str, Str)>],
  note: Line? = none,
  message: Line? = none,
) {
  keys_row = frame.rows - key_bars.size
  if message is some(line) {
    paint.centered(edit frame, keys_row - 2, line.text, line.style)
  }

  if note is some(line) {
    // A warning ends with a path, which can be any length.
    paint.centered(edit frame, keys_row - 1, tui.truncate(line.text, frame.columns), line.style)
  }

  for at, keys in key_bars { paint.key_bar(edit frame, keys_row + at, keys) }
}

pub fn score_warning(saving: Saving) -> Line? {
  Line { text: try saving.warning(), style: paint.warning }
}

pub fn draw_question(edit frame: Frame, question: Str) {
  last_row = frame.rows - 1
  paint.fill(edit frame, last_row, frame.rows, paint.plain)
  paint.centered(edit frame, last_row, question, paint.warning)
}
