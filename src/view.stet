// Hands each key to the screen that's showing, and draws that screen.
import extra/term_ui as ui
import extra/tui { Frame, Key }
import ./app { App }
import ./fresh_screen
import ./help_screen
import ./levels { Level }
import ./list_screen
import ./motion
import ./paint
import ./play { Play }
import ./replay_screen
import ./yard_screen

// Every yard fits a terminal of this size.
const min_columns = 80
const min_rows = 22

const replay_pace = 800ms

// This runs again after every key or timer, so change the state only inside a handler.
pub fn show(edit app: App) {
  claim if (old app).is_on_selected() { app.is_on_selected() }
  claim every yard_name: Text {
    if (old app).scores.best(yard_name) is some(was) {
      app.scores.best(yard_name) is some(now) and now <= was
    }
  }

  ui.with_size((columns, rows) => show_at_size(edit app, columns, rows))
}

// One test of the size decides both what's drawn and what the keys do, so they can't disagree.
fn show_at_size(edit app: App, columns: Size, rows: Size) {
  // While the terminal is too small, nothing changes a yard or a score.
  claim if columns < 80 or rows < 22 {
    identical(app.scores, old app.scores)
      and app.play?.game == (old app).play?.game
      and app.has_same_attempts(old app)
  }

  has_room = columns >= min_columns and rows >= min_rows
  ui.intercept_keys(event => {
    :key(typed, mods) = event else return false
    key = if typed is :char(letter) { :char(letter.lower_ascii()) } else { typed }

    // The library quits at Ctrl-C, if that's passed on.
    if mods != :plain {
      if has_room { app.picker.end_typing() }
      return not has_room and (key, mods) != (:char('c'), :ctrl)
    }

    if key == :char('q') { ui.quit() } else if has_room { handle_key(edit app, key) }

    true
  })

  if not app.shows_help and edit app.play is some(play) { run_timers(edit play) }
  ui.canvas((edit frame) => {
    paint.fill(edit frame, 0, frame.rows, paint.plain)
    if has_room { draw(edit frame, app) } else { draw_too_small(edit frame) }
  })
}

// A timer only runs while something is moving, so an idle screen takes no work.
fn run_timers(edit play: Play) {
  claim play.game == old play.game and play.level == old play.level

  if play.is_moving() and ui.every("motion", motion.tick_time) { play.animate() }
  if play.replay is some(replay) and replay.is_running() and ui.every("replay", replay_pace) {
    play.control_replay(:advance)
  }
}

fn handle_key(edit app: App, key: Key) {
  claim if (old app).has_finish() {
    identical(app.scores, old app.scores)
  } else {
    app.has_recorded(old app)
  }

  // Every finish is marked for saving, whatever its count, and no other key is.
  claim app.saving
    == if app.has_finish() and not (old app).has_finish() { :due } else { old app.saving }

  claim if (old app).is_on_selected() { app.is_on_selected() }

  // A key can only change the attempt at a yard that's open, and that stays open.
  claim every level: Level {
    ((old app).is_open(level) and app.is_open(level))
      or app.attempt(level) == (old app).attempt(level)
  }

  had_finish = app.has_finish()
  pass_to_screen(edit app, key)
  if not had_finish { app.record_if_finished() }
}

fn pass_to_screen(edit app: App, key: Key) {
  // No key reaches the player's game while the replay is showing.
  claim if old app.play is some(before) and before.replay is not none {
    app.play is some(after) and after.game == before.game
  }

  if app.shows_help or key == :char('?') {
    app.picker.end_typing()
    app.shows_help = not app.shows_help
    return
  }

  edit play = app.play else return match app.menu {
    :list => list_screen.handle_key(edit app, key)
    :fresh_yards => fresh_screen.handle_key(edit app, key)
  }

  if play.replay is not none { return replay_screen.handle_key(edit play, key) }
  match key {
    :char('y') | :escape => app.leave_yard()
    :char('n') | :enter if play.is_finished() => app.open_next()
    else => yard_screen.handle_key(edit play, key)
  }
}

fn draw_too_small(edit frame: Frame) {
  middle = frame.rows / 2
  paint.centered(edit frame, middle - 1, "Enlarge the terminal", paint.plain)
  paint.centered(edit frame, middle, "to {min_columns} by {min_rows}. q quits.", paint.plain)
}

fn draw(edit frame: Frame, app: App) {
  if app.shows_help {
    help_screen.draw(edit frame)
  } else if app.play is some(play) {
    if play.replay is some(replay) { return replay_screen.draw(edit frame, play, replay) }
    yard_screen.draw(edit frame, play, app.scores.best(play.level.name))
    if play.is_finished() { draw_score_trouble(edit frame, frame.rows - 3, app) }
  } else {
    match app.menu {
      :list => list_screen.draw(edit frame, app)
      :fresh_yards => fresh_screen.draw(edit frame, app)
    }

    draw_score_trouble(edit frame, frame.rows - 2, app)
  }
}

// A warning takes the place of whatever is on its row.
fn draw_score_trouble(edit frame: Frame, row: Int, app: App) {
  if app.score_trouble.is_empty() { return }
  paint.fill(edit frame, row, row + 1, paint.plain)
  paint.centered(edit frame, row, tui.truncate(app.score_trouble, frame.columns), paint.warning)
}
