// One attempt at a yard: the moves so far, their count, and undo.
import ./yard { Move, Yard }

pub type Game { pub readonly start: Yard, pub readonly moves: List<Move>, pub readonly yard: Yard }

pub fn Game.new(take start: Yard) -> Game { Game { start, moves: [], yard: start } }

pub fn Game.couplings(self) -> Size { yard.couplings(@moves) }

// Makes a move, or fails with the reason that it's refused.
pub fn Game.play(edit self, move: Move) {
  if @yard.refusal(move) is some(reason) { fail reason }
  @yard = @yard.after(move)
  @moves.push(move)
}

// Takes back the last move and returns it, or returns none if there wasn't one.
pub fn Game.undo(edit self) -> Move? {
  last = try @moves.pop()
  @yard = @start.after_all(@moves)
  last
}
