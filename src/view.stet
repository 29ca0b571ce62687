// Hands each key to the screen that's showing, and draws that screen.
import extra/term_ui as ui
import extra/tui { Event, Frame, Key }
import ./app { App }
import ./footer
import ./fresh_screen
import ./help_screen
import ./levels { Level }
import ./list_screen
import ./motion
import ./paint
import ./replay_screen
import ./yard_screen

// Every yard fits a terminal of this size.
const min_columns = 80
const min_rows = 22

const replay_pace = 800ms

// This runs again after every key or timer, so change the state only inside a handler.
pub fn show(edit app: App) {
  claim if (old app).is_on_selected() { app.is_on_selected() }
  claim every yard_name: Text {
    if (old app).scores.best(yard_name) is some(was) {
      app.scores.best(yard_name) is some(now) and now <= was
    }
  }

  ui.with_size((columns, rows) => show_at_size(edit app, columns, rows))
}

// One test of the size decides both what's drawn and what the keys do, so they can't disagree.
fn show_at_size(edit app: App, columns: Size, rows: Size) {
  // While the terminal is too small, nothing changes a yard or a score.
  claim if columns < 80 or rows < 22 {
    identical(app.scores, old app.scores)
      and app.play?.game == (old app).play?.game
      and app.has_same_attempts(old app)
  }

  claim before handle_global_keys(_, _, can_ask) { can_ask == (columns >= 80 and rows >= 22) }

  has_room = columns >= min_columns and rows >= min_rows
  ui.intercept_keys(event => handle_global_keys(edit app, event, has_room))
  if app.screen() is :yard(_) | :replay(_, _) { run_timers(edit app) }
  ui.canvas((edit frame) => {
    paint.fill(edit frame, 0, frame.rows, paint.plain)
    if has_room { draw(edit frame, app) } else { draw_too_small(edit frame) }
  })
}

// Keeps the rules that hold whichever screen is showing: quitting, the end of typing, and a
// terminal that's too small. Returns false to leave the event to the library, which quits at Ctrl-C
// and suspends at Ctrl-Z.
fn handle_global_keys(edit app: App, event: Event, has_room: Bool) -> Bool {
  claim if (old app).is_on_selected() { app.is_on_selected() }

  // Every finish is marked for saving, whatever its count, and no other key is.
  claim app.saving
    == if app.has_finish() and not (old app).has_finish() { :due } else { old app.saving }

  // Where there's room to ask, no attempt is lost until the player has been asked.
  claim before ui.quit() {
    not has_room
      or (old app).asks_to_quit
      or every level: Level { (old app).attempt(level) is none }
  }

  // Neither asking nor declining changes an attempt or a score.
  claim if app.asks_to_quit or (old app).asks_to_quit {
    identical(app.scores, old app.scores)
      and identical(app.play, old app.play)
      and app.has_same_attempts(old app)
  }

  :key(typed, mods) = event else return false
  key = if typed is :char(letter) { :char(letter.lower_ascii()) } else { typed }
  if (key, mods) is (:char('c'), :ctrl) { return false }

  is_for_typing = mods is :plain and fresh_screen.is_for_typing(key)
  if has_room and not is_for_typing { app.picker.end_typing() }

  match (key, mods) {
    (:char('q'), :plain) => quit_or_ask(edit app, has_room)
    _ if not has_room => {}
    _ if app.asks_to_quit => app.asks_to_quit = false
    (_, :plain) => handle_screen_keys(edit app, key)
    else => return false
  }

  true
}

fn quit_or_ask(edit app: App, has_room: Bool) {
  if not has_room or app.asks_to_quit or app.count_in_play() == 0 { return ui.quit() }
  app.asks_to_quit = true
}

// Gives a plain key to the screen that's showing. Any key closes the help.
fn handle_screen_keys(edit app: App, key: Key) {
  claim if (old app).has_finish() {
    identical(app.scores, old app.scores)
  } else {
    app.has_recorded(old app)
  }

  claim if (old app).is_on_selected() { app.is_on_selected() }

  // A key can only change the attempt at a yard that's open, and that stays open.
  claim every level: Level {
    ((old app).is_open(level) and app.is_open(level))
      or app.attempt(level) == (old app).attempt(level)
  }

  // No key reaches the player's game while the replay is showing.
  claim if old app.play is some(before) and before.replay is not none {
    app.play is some(after) and after.game == before.game
  }

  match app.screen() {
    :help => app.shows_help = false
    _ if key == :char('?') => app.shows_help = true
    :list => list_screen.handle_key(edit app, key)
    :fresh_yards => fresh_screen.handle_key(edit app, key)
    :yard(_) => yard_screen.handle_key(edit app, key)
    :replay(_, _) => replay_screen.handle_key(edit app, key)
  }
}

// A timer only runs while something is moving, so an idle screen takes no work.
fn run_timers(edit app: App) {
  claim app.play?.game == (old app).play?.game and app.play?.level == (old app).play?.level
  claim identical(app.scores, old app.scores) and app.has_same_attempts(old app)

  if app.play is some(play) and play.is_moving() and ui.every("motion", motion.tick_time) {
    app.act(:animate)
  }

  if app.play?.replay is some(replay) and replay.is_running() and ui.every("replay", replay_pace) {
    app.act(:control_replay(:advance))
  }
}

fn draw_too_small(edit frame: Frame) {
  middle = frame.rows / 2
  paint.centered(edit frame, middle - 1, "Enlarge the terminal", paint.plain)
  paint.centered(edit frame, middle, "to {min_columns} by {min_rows}. q quits.", paint.plain)
}

fn draw(edit frame: Frame, app: App) {
  match app.screen() {
    :help => help_screen.draw(edit frame)
    :list => list_screen.draw(edit frame, app)
    :fresh_yards => fresh_screen.draw(edit frame, app)
    :yard(play) => yard_screen.draw(edit frame, play, app.scores.best(play.level.name), app.saving)
    :replay(play, replay) => replay_screen.draw(edit frame, play, replay)
  }

  if app.asks_to_quit {
    yards = app.count_in_play().with_noun("yard", "yards")
    footer.draw_question(edit frame, "Quit and lose {yards} in play? q quits. Any other key stays.")
  }
}
