// One attempt at a yard: the moves so far, their count, and undo.
import ./yard { Move, Refusal, Yard, played }

// What one undo takes back.
pub type Step = made(Move) | restart

pub type Game {
  pub readonly start: Yard,
  pub readonly moves: List<Move>,  // Since the last restart that stands. Only these count.
  pub readonly yard: Yard,
  pub readonly before_restarts: List<List<Move>> = [],  // The moves that each one put away.
}
  claim every moves in @before_restarts { moves.size > 0 }

  // The cars stand where the moves that are counted have put them.
  claim @yard.layout == @start.layout
  claim @yard.position() == played(@start.layout, @start.position(), @moves)

pub fn Game.new(take start: Yard) -> Game { Game { start, moves: [], yard: start } }

pub fn Game.couplings(self) -> Size { yard.couplings(@moves) }

pub fn Game.can_undo(self) -> Bool { not @moves.is_empty() or not @before_restarts.is_empty() }

// Makes a move, or fails with the reason that it's refused.
pub fn Game.play(edit self, move: Move) {
  claim fails == ((old @yard).refusal(move) is not none)
  claim if fails Refusal(reason) { (old @yard).refusal(move) == reason }
  claim if fails { self == old self } else { @moves == old @moves + [move] and @follows(old self) }

  if @yard.refusal(move) is some(reason) { fail reason }
  @yard = @yard.after(move)
  @moves.push(move)
}

// With no move standing there's nothing to restart, so that adds no step.
pub fn Game.restart(edit self) {
  claim @moves.is_empty()
  claim if (old @moves).is_empty() { self == old self } else { @follows(old self) }

  if @moves.is_empty() { return }
  @before_restarts.push(replace(edit @moves, []))
  @yard = @start
}

// Takes back the last step and returns it, or returns none if there wasn't one.
pub fn Game.undo(edit self) -> Step? {
  claim (result is none) == not (old self).can_undo()
  claim match result {
    none => self == old self
    some(:made(move)) => (old self).follows(self) and (old @moves).last() == move
    some(:restart) => (old self).follows(self) and (old @moves).is_empty()
  }

  step: Step = if @moves.pop() is some(move) {
    :made(move)
  } else {
    @moves = try @before_restarts.pop()
    :restart
  }

  @yard = @start.after_all(@moves)
  step
}

// This game is one move or one restart on from `before`, which is what undo brings back.
pub spec fn Game.follows(self, before: Game) -> Bool {
  @start == before.start
    and if @moves.size > 0 {
      before.moves == @moves[..@moves.size - 1] and before.before_restarts == @before_restarts
    } else {
      @before_restarts == before.before_restarts + [before.moves]
    }
}
