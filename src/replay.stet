// Plays the solver's route through a game of its own, under the same rules as the player's.
import ./game { Game }
import ./motion { Motion }
import ./yard { Move, Yard }

pub type Replay {
  pub readonly route: List<Move>,
  pub readonly game: Game,
  pub readonly is_paused: Bool = false,
  pub motion: Motion = Motion.standing(),
}

pub fn Replay.new(take start: Yard, take route: List<Move>) -> Replay {
  Replay { route, game: Game.new(start) }
}

pub fn Replay.is_running(self) -> Bool { not @is_paused and @game.moves.size < @route.size }

// Makes the route's next move, if there's one left.
pub fn Replay.advance(edit self) {
  move = @route.get(@game.moves.size) else return
  @game.play(move) catch _ { panic("the solver's route follows the rules") }
  @motion = Motion.after(move, @game.yard)
}

pub fn Replay.toggle_pause(edit self) { @is_paused = not @is_paused }

pub fn Replay.step_forward(edit self) {
  @is_paused = true
  @advance()
}

pub fn Replay.step_back(edit self) {
  @is_paused = true
  _ = @game.undo()
  @motion = Motion.standing()
}

pub fn Replay.restart(edit self) { self = Replay.new(@game.start, @route) }
