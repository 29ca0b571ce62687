// The screen on which the solver's route is replayed.
import extra/tui { Frame, Key }
import ./app { App }
import ./footer { Line }
import ./paint
import ./play { Play }
import ./replay { Replay }
import ./words
import ./yard_screen

pub fn handle_key(edit app: App, key: Key) {
  proved require app.play is not none

  match key {
    :char(' ') => app.act(:control_replay(:toggle_pause))
    :right => app.act(:control_replay(:step_forward))
    :left => app.act(:control_replay(:step_back))
    :char('r') => app.act(:control_replay(:restart))
    :escape | :char('s') => app.act(:close_replay)
    else => {}
  }
}

pub fn draw(edit frame: Frame, play: Play, replay: Replay) {
  game = replay.game
  tally = "Couplings {game.couplings()}   Par {play.par}"
  paint.title_bar(edit frame, "{play.level.name}: the solver's route", tally)
  yard_screen.draw_order_and_yard(edit frame, game.yard, replay.motion)

  caption = if game.yard.is_finished() {
    words.verdict(game.couplings(), play.par)
  } else if game.moves.last() is some(move) {
    before = game.start.after_all(game.moves[..game.moves.size - 1])
    words.moved(move, before.set_siding, game.yard)
  } else {
    "This is how the yard started."
  }

  pause = if replay.is_paused { "play" } else { "pause" }
  footer.draw(
    edit frame,
    [
      [("Space", pause), ("←", "step back"), ("→", "step on")],
      [("r", "restart"), ("Esc", "back"), ("q", "quit")],
    ],
    note: Line { text: "Move {game.moves.size} of {replay.route.size}", style: paint.faint },
    message: Line { text: caption, style: paint.advice },
  )
}
