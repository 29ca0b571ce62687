// Hands each key to the screen that's showing, and draws that screen.
import extra/term_ui as ui
import extra/tui { Frame, Key }
import ./app { App }
import ./help_screen
import ./levels { Level }
import ./list_screen
import ./motion
import ./paint
import ./play { Play }
import ./replay_screen
import ./yard_screen

// Every yard fits a terminal of this size.
const min_columns = 80
const min_rows = 22

const replay_pace = 800ms

// This runs again after every key or timer, so change the state only inside a handler.
pub fn show(edit app: App) {
  claim if (old app).is_on_selected() { app.is_on_selected() }
  claim every yard_name: Text {
    if (old app).scores.best(yard_name) is some(was) {
      app.scores.best(yard_name) is some(now) and now <= was
    }
  }

  ui.intercept_keys(event => {
    :key(key, :plain) = event else return false
    handle_key(edit app, if key is :char(letter) { :char(letter.lower_ascii()) } else { key })
    true
  })

  if not app.shows_help and edit app.play is some(play) { run_timers(edit play) }
  ui.canvas((edit frame) => draw(edit frame, app))
}

// A timer only runs while something is moving, so an idle screen takes no work.
fn run_timers(edit play: Play) {
  claim play.game == old play.game and play.level == old play.level

  if play.is_moving() and ui.every("motion", motion.tick_time) { play.animate() }
  if play.replay is some(replay) and replay.is_running() and ui.every("replay", replay_pace) {
    play.control_replay(:advance)
  }
}

fn handle_key(edit app: App, key: Key) {
  claim app.has_recorded(old app)
  claim app.saving is :due or app.saving == old app.saving
  claim if (old app).is_on_selected() { app.is_on_selected() }

  // A key can only change the attempt at a yard that's open, and that stays open.
  claim every level: Level {
    ((old app).is_open(level) and app.is_open(level))
      or app.attempt(level) == (old app).attempt(level)
  }

  pass_to_screen(edit app, key)
  app.record_if_finished()
}

fn pass_to_screen(edit app: App, key: Key) {
  // No key reaches the player's game while the replay is showing.
  claim if old app.play is some(before) and before.replay is not none {
    app.play is some(after) and after.game == before.game
  }

  if key == :char('q') { return ui.quit() }
  if app.shows_help or key == :char('?') {
    app.shows_help = not app.shows_help
    return
  }

  edit play = app.play else return list_screen.handle_key(edit app, key)
  if play.replay is not none { return replay_screen.handle_key(edit play, key) }
  match key {
    :char('y') | :escape => app.show_list()
    :char('n') | :enter if play.is_finished() => app.open_next()
    else => yard_screen.handle_key(edit play, key)
  }
}

fn draw(edit frame: Frame, app: App) {
  paint.fill(edit frame, 0, frame.rows, paint.plain)
  if frame.columns < min_columns or frame.rows < min_rows {
    paint.centered(edit frame, frame.rows / 2 - 1, "Enlarge the terminal", paint.plain)
    paint.centered(edit frame, frame.rows / 2, "to {min_columns} by {min_rows}.", paint.plain)
    return
  }

  if app.shows_help {
    help_screen.draw(edit frame)
  } else if app.play is some(play) {
    if play.replay is some(replay) { return replay_screen.draw(edit frame, play, replay) }
    yard_screen.draw(edit frame, play, app.scores.best(play.level.name))
    if play.is_finished() { draw_score_trouble(edit frame, frame.rows - 3, app) }
  } else {
    list_screen.draw(edit frame, app)
    draw_score_trouble(edit frame, frame.rows - 2, app)
  }
}

// A warning takes the place of whatever is on its row.
fn draw_score_trouble(edit frame: Frame, row: Int, app: App) {
  if app.score_trouble.is_empty() { return }
  paint.fill(edit frame, row, row + 1, paint.plain)
  paint.centered(edit frame, row, tui.truncate(app.score_trouble, frame.columns), paint.warning)
}
