// The opening screen, which lists the yards with their pars and the player's best scores.
import extra/tui { Frame, Key, Style }
import ./app { App }
import ./footer
import ./levels
import ./paint
import ./rolling_stock
import ./words

const table_width = 74

pub fn handle_key(edit app: App, key: Key) {
  proved require app.play is none

  match key {
    :up => app.select_by(-1)
    :down => app.select_by(1)
    :enter | :right | :char(' ') => app.open_selected()
    :char('f') => app.menu = :fresh_yards
    else => {}
  }
}

pub fn draw(edit frame: Frame, app: App) {
  at_par = levels.all.count(level => app.scores.is_at_par(level.name, level.par))
  paint.title_bar(edit frame, "Freight Yard Sorting", "{at_par} of {levels.all.size} at par")

  // The selected yard's train, the headings, the yards and the story, with a row between each.
  top = max((frame.rows - levels.all.size - 8) / 2, 1)
  selected = levels.all[app.selected]
  order = selected.start.layout.order
  scale = rolling_stock.smallest
  frame.put(0, top + 2, "═".repeat(frame.columns), paint.ink(179))
  front = (frame.columns - scale.train_width(order.size)) / 2
  rolling_stock.draw_train(edit frame, front, top + 2, order, scale)

  headings = table_row(["", "Yard", "Lead", "Sidings", "Par", "Best", "", ""])
  paint.centered(edit frame, top + 4, headings, paint.faint)
  for at in 0..levels.all.size { draw_row(edit frame, top + 5 + at, app, at) }

  paint.centered(edit frame, top + 6 + levels.all.size, selected.story, paint.plain)
  keys: List<(Str, Str)> = [
    ("↑↓", "choose"),
    ("Enter", "play"),
    ("f", "fresh yards"),
    ("?", "how to play"),
    ("q", "quit"),
  ]
  footer.draw(edit frame, [keys], note: footer.score_warning(app.saving))
}

fn draw_row(edit frame: Frame, row: Int, app: App, at: Size) {
  level = levels.all[at]
  layout = level.start.layout
  is_selected = at == app.selected
  is_at_par = app.scores.is_at_par(level.name, level.par)
  text = table_row([
    if is_selected { "▶ {at + 1}" } else { "{at + 1}" },
    level.name,
    "{layout.lead_room}",
    layout.siding_rooms.map(room => "{room}").join("-"),
    "{level.par}",
    words.best_or_dash(app.scores.best(level.name)),
    if is_at_par { "★" } else { "" },
    if app.is_in_play(level) { "in play" } else { "" },
  ])

  style = if is_at_par { paint.good } else { paint.plain }
  paint.centered(edit frame, row, text, Style { ..style, reverse: is_selected })
}

fn table_row(cells: [Text; 8]) -> Text {
  left =
    "{cells[0].pad_start(5)}  {cells[1].pad_end(22)}{cells[2].pad_end(7)}{cells[3].pad_end(12)}"
  right = "{cells[4].pad_start(4)}{cells[5].pad_start(8)}  {cells[6].pad_end(3)}{cells[7]}"
  (left + right).pad_end(table_width)
}
