// Plays the solver's route through a game of its own, under the same rules as the player's.
import ./game { Game }
import ./motion { Motion }
import ./yard { Move, Yard, are_allowed, finishes }

// `advance` comes from the timer, and the rest from keys.
pub type Control = advance | toggle_pause | step_forward | step_back | restart

pub type Replay {
  pub readonly route: List<Move>,
  pub readonly game: Game,
  pub readonly is_paused: Bool = false,
  pub readonly motion: Motion = Motion.standing(),
}
  // The game is part of the way along a route that finishes the yard.
  claim are_allowed(@game.start.layout, @game.start.position(), @route)
  claim finishes(@game.start.layout, @game.start.position(), @route)
  claim @game.moves.is_prefix_of(@route) and @game.before_restarts.is_empty()
  claim @motion.suits(@game.yard)
  claim every method { @route == old @route and @game.start == old @game.start }

pub fn Replay.new(take start: Yard, take route: List<Move>) -> Replay {
  proved require are_allowed(start.layout, start.position(), route)
  proved require finishes(start.layout, start.position(), route)

  Replay { route, game: Game.new(start) }
}

pub fn Replay.is_running(self) -> Bool { not @is_paused and @game.moves.size < @route.size }

pub fn Replay.control(edit self, control: Control) {
  match control {
    :advance => @advance()
    :toggle_pause => @is_paused = not @is_paused
    :step_forward => {
      @is_paused = true
      @advance()
    }
    :step_back => {
      @is_paused = true
      _ = @game.undo()
      @motion = Motion.standing()
    }
    :restart => self = Replay.new(@game.start, @route)
  }
}

pub fn Replay.animate(edit self) { @motion.advance() }

// Makes the route's next move, if there's one left.
fn Replay.advance(edit self) {
  claim @game.moves.size == min(old @game.moves.size + 1, @route.size)
  claim never panics

  move = @route.get(@game.moves.size) else return
  @game.play(move) catch _ { panic("the solver's route follows the rules") }
  @motion = Motion.after(move, @game.yard)
}
