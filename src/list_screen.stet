// The opening screen, which lists the yards with their pars and the player's best scores.
import extra/tui { Frame, Key, Style }
import ./app { App }
import ./footer
import ./levels { Level }
import ./paint
import ./rolling_stock

const table_width = 74

pub fn handle_key(edit app: App, key: Key) {
  proved require app.play is none

  match key {
    :up => app.select_by(-1)
    :down => app.select_by(1)
    :enter | :right | :char(' ') => app.open_selected()
    :char('f') => app.menu = :fresh_yards
    else => {}
  }
}

pub fn draw(edit frame: Frame, app: App) {
  at_par = levels.all.count(level => is_at_par(level, app.scores.best(level.name)))
  paint.title_bar(edit frame, "Freight Yard Sorting", "{at_par} of {levels.all.size} at par")

  // The selected yard's train, the headings, the yards and the story, with a row between each.
  top = max((frame.rows - levels.all.size - 8) / 2, 1)
  selected = levels.all[app.selected]
  order = selected.start.layout.order
  scale = rolling_stock.smallest
  frame.put(0, top + 2, "═".repeat(frame.columns), paint.ink(179))
  front = (frame.columns - scale.train_width(order.size)) / 2
  rolling_stock.draw_train(edit frame, front, top + 2, order, scale)

  headings = table_row(["", "Yard", "Lead", "Sidings", "Par", "Best", "", ""])
  paint.centered(edit frame, top + 4, headings, paint.faint)
  for at, level in levels.all {
    best = app.scores.best(level.name)
    style = if is_at_par(level, best) { paint.good } else { paint.plain }
    text = level_row(
      at,
      level,
      best,
      is_selected: at == app.selected,
      is_in_play: app.is_set_aside(level),
    )
    paint.centered(edit frame, top + 5 + at, text, Style { ..style, reverse: at == app.selected })
  }

  paint.centered(edit frame, top + 6 + levels.all.size, selected.story, paint.plain)
  keys: List<(Str, Str)> = [
    ("↑↓", "choose"),
    ("Enter", "play"),
    ("f", "fresh yards"),
    ("?", "how to play"),
    ("q", "quit"),
  ]
  footer.draw(edit frame, [keys], note: footer.score_warning(app.saving))
}

fn is_at_par(level: Level, best: Size?) -> Bool { best == level.par }

fn level_row(at: Size, level: Level, best: Size?, is_selected: Bool, is_in_play: Bool) -> Text {
  layout = level.start.layout
  table_row([
    if is_selected { "▶ {at + 1}" } else { "{at + 1}" },
    level.name,
    "{layout.lead_room}",
    layout.siding_rooms.map(room => "{room}").join("-"),
    "{level.par}",
    if best is some(count) { "{count}" } else { "-" },
    if is_at_par(level, best) { "★" } else { "" },
    if is_in_play { "in play" } else { "" },
  ])
}

fn table_row(cells: [Text; 8]) -> Text {
  left =
    "{cells[0].pad_start(5)}  {cells[1].pad_end(22)}{cells[2].pad_end(7)}{cells[3].pad_end(12)}"
  right = "{cells[4].pad_start(4)}{cells[5].pad_start(8)}  {cells[6].pad_end(3)}{cells[7]}"
  (left + right).pad_end(table_width)
}
