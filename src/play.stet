// A yard that's open for play, and what the player was last told about it.
import ./game { Game, Step }
import ./levels { Level }
import ./motion { Motion }
import ./replay { Control, Replay }
import ./solver { Hint, Solution }
import ./yard { Move, Moves, Refusal, finishes, is_fewest, is_true_of, played, played_in_turn }

pub type Notice =
  | story
  | moved(Move, from: Size)  // The switches were set for `from` before the move.
  | refused(Refusal)
  | undone(Step)
  | nothing_to_undo
  | hint(Hint, best_total: Size)  // The total includes the couplings that have been made.

pub type Play {
  pub readonly level: Level,
  pub readonly par: Size,
  pub readonly game: Game,
  pub readonly notice: Notice = :story,
  pub readonly motion: Motion = Motion.standing(),
  pub readonly replay: Replay? = none,  // Shown in place of the player's game.
  solution: Frozen<Solution>,           // Shared, since the state is copied at every key.
}
  // The game, the solver's answers and par are all for this yard, and it never becomes another.
  claim @solution.start == @level.start == @game.start
  claim is_fewest(@level.start.layout, @level.start.position(), @par)
  claim every method { @level == old @level and @par == old @par }

  // Whatever changes the game is one step, which undo takes back.
  claim every method except [undo] { @game == old @game or @game.follows(old @game) }

  // A hint is only on show in the position that it's for. Its total is the best that's left.
  claim if @notice is :hint(hint, best_total) {
    @solution.hint(@game.yard) == hint
      and is_fewest(
        @game.yard.layout,
        @game.yard.position(),
        best_total - @game.moves.count_of(:couple),
      )
  }

  // A replay finishes this yard at par.
  claim if @replay is some(replay) {
    replay.game.start == @level.start and replay.route.count_of(:couple) == @par
  }

  claim @motion.suits(@game.yard)

  // A refusal is only on show while its reason is true.
  claim if @notice is :refused(reason) {
    is_true_of(reason, @game.yard.layout, @game.yard.position())
  }

// A yard is settled in full before it opens, which takes up to a second for the largest.
pub fn Play.new(take level: Level) -> Play {
  claim result.level == old level and not result.game.can_undo()

  solution = solver.solve(level.start) else panic("every yard on offer can be finished")
  proof yard.reaches_itself(level.start)
  par = solution.fewest_couplings(level.start)
  game = Game.new(level.start)
  Play { level, par, game, solution: Frozen.of(solution) }
}

pub fn Play.is_finished(self) -> Bool { @game.yard.is_finished() }

// Whether there's an attempt here to come back to.
pub fn Play.is_in_play(self) -> Bool {
  claim result
    == (@game.yard.cars.train != @level.start.layout.order
      and @game.moves.size + @game.before_restarts.size > 0)

  not @is_finished() and @game.can_undo()
}

pub fn Play.make(edit self, move: Move) {
  claim @has_tried(move, old @game)

  from = @game.yard.set_siding
  @game.play(move) catch reason {
    @notice = :refused(reason)
    return
  }

  @notice = :moved(move, from)
  @motion = Motion.after(move, @game.yard)
}

// The move has been made, or else it was refused with its reason and the game is as it was.
spec fn Play.has_tried(self, move: Move, before: Game) -> Bool {
  if before.yard.refusal(move) is some(reason) {
    @notice == :refused(reason) and @game == before
  } else {
    @notice == :moved(move, before.yard.set_siding) and @game.moves == before.moves + [move]
  }
}

// From a siding, this runs the train to the one that's chosen. On the lead, it only sets the
// switches.
pub fn Play.choose_siding(edit self, siding: Size) {
  claim if (old @game).yard.is_pushed_in {
    @has_tried(:run_to(siding), old @game)
  } else {
    @has_tried(:throw_switches(siding), old @game)
  }

  // It never costs a coupling, picks up a car or leaves one behind.
  claim @game.moves.count_of(:couple) == (old @game).moves.count_of(:couple)
  claim @game.yard.cars == (old @game).yard.cars

  @make(if @game.yard.is_pushed_in { :run_to(siding) } else { :throw_switches(siding) })
}

// Sets the switches for the siding above (-1) or below (1).
pub fn Play.throw_switches_by(edit self, step: Int) {
  claim if Size.of((old @game).yard.set_siding + step) is some(siding) {
    @has_tried(:throw_switches(siding), old @game)
  } else {
    @notice == :refused(:no_such_siding) and @game == old @game
  }

  if Size.of(@game.yard.set_siding + step) is some(siding) {
    @make(:throw_switches(siding))
  } else {
    @notice = :refused(:no_such_siding)
  }
}

pub fn Play.undo(edit self) {
  claim every before: Game {
    if (old @game).follows(before) { @game == before }
  }

  claim if (old @game).can_undo() { (old @game).follows(@game) } else { @game == old @game }

  @notice = if @game.undo() is some(step) { :undone(step) } else { :nothing_to_undo }

  // Taking back a restart can return to a finish, and then the train leaves again.
  @motion = if @game.yard.is_finished() { Motion.departing() } else { Motion.standing() }
}

pub fn Play.ask_for_hint(edit self) {
  claim @game == old @game and (@notice is :hint(_, _)) == not @is_finished()

  @notice = if @solution.hint(@game.yard) is some(hint) {
    :hint(hint, @game.couplings() + @solution.fewest_couplings(@game.yard))
  } else {
    :refused(:finished)
  }
}

// The solver's route is only shown once the player has finished.
pub fn Play.start_replay(edit self) {
  claim @game == old @game
  claim if @is_finished() { @replay is some(replay) and replay.game.moves.is_empty() }

  if @is_finished() {
    proof yard.reaches_itself(@level.start)
    @replay = Replay.new(@level.start, @solution.route(@level.start))
  }
}

pub fn Play.control_replay(edit self, control: Control) {
  claim @game == old @game

  if edit @replay is some(replay) { replay.control(control) }
}

pub fn Play.close_replay(edit self) {
  claim @game == old @game

  @replay = none
}

pub fn Play.restart(edit self) {
  claim @game.moves.is_empty()
  claim if (old @game).moves.is_empty() { @game == old @game }

  @game.restart()
  @notice = :story
  @motion = Motion.standing()
}

pub fn Play.is_moving(self) -> Bool { (@replay?.motion else @motion).is_moving() }

pub fn Play.animate(edit self) {
  claim @game == old @game

  @motion.advance()
  if edit @replay is some(replay) { replay.animate() }
}

// So the player is never told that a finish, or the best one that's left, is under par.
pub proof fn nothing_shown_beats_par(play: Play) {
  spec made = play.game.moves

  claim if play.is_finished() { made.count_of(:couple) >= play.par }
  claim if play.notice is :hint(_, best_total) { best_total >= play.par }

  (layout, start) = (play.level.start.layout, play.level.start.position())
  prove every rest: Moves {
    if finishes(layout, play.game.yard.position(), rest.list) {
      made.count_of(:couple) + rest.list.count_of(:couple) >= play.par
    }
  } by {
    played_in_turn(layout, start, made, rest.list)
  }
}
