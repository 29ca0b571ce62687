// The screen on which the player chooses a fresh yard, by its grade and its number.
import extra/tui { Frame, Key, Style }
import ./app { App }
import ./footer
import ./grades { FreshYard, Grade, Number, last_number }
import ./paint
import ./words

const entry_width = 74
const entry_rows = 4

// Any other key ends the typing of a number.
pub fn is_for_typing(key: Key) -> Bool { key is :char('0'..='9') | :backspace }

pub fn handle_key(edit app: App, key: Key) {
  proved require app.play is none

  match key {
    :char(char) if char.to_digit(10) is some(digit) => app.picker.type_digit(digit)
    :backspace => app.picker.take_back_digit()
    :up => app.picker.step_grade(-1)
    :down => app.picker.step_grade(1)
    :left => app.picker.step_number(-1)
    :right => app.picker.step_number(1)
    :enter => app.open_selected()
    :escape | :char('y') => app.menu = :list
    else => {}
  }
}

pub fn draw(edit frame: Frame, app: App) {
  paint.title_bar(edit frame, "Fresh yards", "")
  top = (frame.rows - Grade.all.size * entry_rows) / 2
  for at, grade in Grade.all { draw_entry(edit frame, top + at * entry_rows, app, grade) }
  if app.picker.has_refused_digit {
    message = "Numbers go from 1 to {last_number}."
    paint.centered(edit frame, top + Grade.all.size * entry_rows, message, paint.warning)
  }

  keys: List<(Str, Str)> = [
    ("↑↓", "grade"),
    ("←→ 0-9", "number"),
    ("Enter", "play"),
    ("Esc", "back"),
    ("?", "help"),
    ("q", "quit"),
  ]
  footer.draw(edit frame, [keys], note: footer.score_warning(app.saving))
}

fn draw_entry(edit frame: Frame, row: Int, app: App, grade: Grade) {
  fresh = app.picker.shown(grade)
  is_selected = grade == app.picker.grade
  is_at_par = app.scores.is_at_par(fresh.name(), fresh.par())
  name = "  {if is_selected { "▶" } else { " " }} {fresh.name()}"
  par = "Par {fresh.par()}"
  star = if is_at_par { " ★" } else { "" }
  best = "Best {words.best_or_dash(app.scores.best(fresh.name()))}{star}"
  at_par = grade.yards().count(other => app.scores.is_at_par(other.name(), other.par()))
  tally = "{at_par} of {last_number} at par  "
  left = name.pad_end(22) + par.pad_end(12) + best

  style = if is_at_par { paint.good } else { paint.plain }
  text = left.pad_end(entry_width - tally.size) + tally
  paint.centered(edit frame, row, text, Style { ..style, reverse: is_selected })

  // This starts under the yard's name, and may run on to the edge of a wide terminal.
  column = (frame.columns - entry_width) / 2 + 4
  in_play = in_play_text(app.numbers_in_play(grade), frame.columns - column - 1)
  frame.put(column, row + 1, in_play, paint.plain)
}

// A number is never cut in two, since what was left would read as another.
fn in_play_text(numbers: [Number], width: Int) -> Text {
  if numbers.is_empty() { return "None in play" }
  whole = "In play: " + numbers.map(number => "{number}").join(", ")
  if whole.size <= width { return whole }
  whole.first_bytes(width - 1).cut_last(' ').0 + " …"
}

test in_play_text {
  [1, 20, 300], 19 => "In play: 1, 20, 300"
  [1, 20, 300], 18 => "In play: 1, 20, …"
  [1, 20, 300], 17 => "In play: 1, 20, …"
  [1, 20, 300], 16 => "In play: 1, …"
}
