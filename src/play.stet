// A yard that's open for play, and what the player was last told about it.
import ./game { Game }
import ./levels { Level }
import ./motion { Motion }
import ./replay { Replay }
import ./solver { Hint, Solution }
import ./yard { Move, Refusal, couplings, is_true_of }

pub type Notice =
  | story
  | moved(Move)
  | refused(Refusal)
  | undone(Move)
  | nothing_to_undo
  | hint(Hint, best_total: Size)  // The total includes the couplings that have been made.

pub type Play {
  pub readonly level: Level,
  pub readonly par: Size,
  pub readonly game: Game,
  pub readonly notice: Notice = :story,
  pub readonly motion: Motion = Motion.standing(),
  pub replay: Replay? = none,  // Shown in place of the player's game.
  solution: Frozen<Solution>,  // Shared, since the state is copied at every key.
}
  claim @solution.start == @level.start == @game.start

  // A refusal is only on show while its reason is true.
  claim if @notice is :refused(reason) {
    is_true_of(reason, @game.yard.layout, @game.yard.position())
  }

// A yard is settled in full before it opens, which takes up to a second for the largest.
pub fn Play.new(take level: Level) -> Play {
  solution = solver.solve(level.start) else panic("every yard on offer can be finished")
  proof yard.reaches_itself(level.start)
  par = solution.fewest_couplings(level.start)
  game = Game.new(level.start)
  Play { level, par, game, solution: Frozen.of(solution) }
}

pub fn Play.is_finished(self) -> Bool { @game.yard.is_finished() }

pub fn Play.make(edit self, move: Move) {
  claim if (old @game).yard.refusal(move) is some(reason) {
    @notice == :refused(reason) and @game == old @game
  } else {
    @notice == :moved(move) and @game.moves == (old @game).moves + [move]
  }

  @game.play(move) catch reason {
    @notice = :refused(reason)
    return
  }

  @notice = :moved(move)
  @motion = Motion.after(move, @game.yard)
}

// Sets the switches for the siding above (-1) or below (1).
pub fn Play.throw_switches_by(edit self, step: Int) {
  if Size.of(@game.yard.route + step) is some(siding) {
    @make(:throw_switches(siding))
  } else {
    @notice = :refused(:no_such_siding)
  }
}

pub fn Play.undo(edit self) {
  @notice = if @game.undo() is some(move) { :undone(move) } else { :nothing_to_undo }
  @motion = Motion.standing()
}

// The total comes from playing the hints out, so a hint is checked before it's shown.
pub fn Play.ask_for_hint(edit self) {
  @notice = if @solution.hint(@game.yard) is some(hint) {
    :hint(hint, @game.couplings() + couplings(@solution.route(@game.yard)))
  } else {
    :refused(:finished)
  }
}

// The solver's route is only shown once the player has finished.
pub fn Play.start_replay(edit self) {
  if @is_finished() {
    proof yard.reaches_itself(@level.start)
    @replay = Replay.new(@level.start, @solution.route(@level.start))
  }
}

pub fn Play.restart(edit self) {
  @game = Game.new(@level.start)
  @notice = :story
  @motion = Motion.standing()
}

pub fn Play.is_moving(self) -> Bool { (@replay?.motion else @motion).is_moving() }

pub fn Play.animate(edit self) {
  @motion.advance()
  if edit @replay is some(replay) { replay.motion.advance() }
}
