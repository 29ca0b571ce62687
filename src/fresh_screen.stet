// The screen on which the player chooses a fresh yard, by its grade and its number.
import extra/tui { Frame, Key, Style }
import ./app { App }
import ./grades { FreshYard, Grade, last_number }
import ./paint

const entry_width = 74
const entry_rows = 4

pub fn handle_key(edit app: App, key: Key) {
  proved require app.play is none

  if key is :char(char) and char.to_digit(10) is some(digit) { return app.picker.type_digit(digit) }
  if key is :backspace { return app.picker.take_back_digit() }

  app.picker.end_typing()
  match key {
    :up => app.picker.step_grade(-1)
    :down => app.picker.step_grade(1)
    :left => app.picker.step_number(-1)
    :right => app.picker.step_number(1)
    :enter => app.open_selected()
    :escape | :char('y') => app.menu = :list
    else => {}
  }
}

pub fn draw(edit frame: Frame, app: App) {
  paint.title_bar(edit frame, "Fresh yards", "")
  top = (frame.rows - Grade.all.size * entry_rows) / 2
  for at, grade in Grade.all { draw_entry(edit frame, top + at * entry_rows, app, grade) }
  if app.picker.has_refused_digit {
    message = "Numbers go from 1 to {last_number}."
    paint.centered(edit frame, top + Grade.all.size * entry_rows, message, paint.warning)
  }

  paint.key_bar(edit frame, frame.rows - 1, [
    ("↑↓", "grade"),
    ("←→ 0-9", "number"),
    ("Enter", "play"),
    ("Esc", "back"),
    ("?", "help"),
    ("q", "quit"),
  ])
}

fn draw_entry(edit frame: Frame, row: Int, app: App, grade: Grade) {
  fresh = app.picker.shown(grade)
  is_selected = grade == app.picker.grade
  name = "  {if is_selected { "▶" } else { " " }} {fresh.name()}"
  par = "Par {fresh.par()}"
  count = if app.scores.best(fresh.name()) is some(fewest) { "{fewest}" } else { "-" }
  best = "Best {count}{if is_at_par(app, fresh) { " ★" } else { "" }}"
  tally = "{grade.yards().count(other => is_at_par(app, other))} of {last_number} at par  "
  left = name.pad_end(22) + par.pad_end(12) + best

  style = if is_at_par(app, fresh) { paint.good } else { paint.plain }
  text = left.pad_end(entry_width - tally.size) + tally
  paint.centered(edit frame, row, text, Style { ..style, reverse: is_selected })
}

fn is_at_par(app: App, fresh: FreshYard) -> Bool { app.scores.best(fresh.name()) == fresh.par() }
