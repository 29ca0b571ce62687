// One attempt at a yard: the moves so far, their count, and undo.
import ./yard { Move, Refusal, Yard, played }

pub type Game { pub readonly start: Yard, pub readonly moves: List<Move>, pub readonly yard: Yard }
  // The cars stand where the moves that are counted have put them.
  claim @yard.layout == @start.layout
  claim @yard.position() == played(@start.layout, @start.position(), @moves)

pub fn Game.new(take start: Yard) -> Game { Game { start, moves: [], yard: start } }

pub fn Game.couplings(self) -> Size { yard.couplings(@moves) }

// Makes a move, or fails with the reason that it's refused.
pub fn Game.play(edit self, move: Move) {
  claim fails == ((old @yard).refusal(move) is not none)
  claim if fails Refusal(reason) { (old @yard).refusal(move) == reason }
  claim if fails {
    self == old self
  } else {
    @moves == old @moves + [move] and @start == old @start
  }

  if @yard.refusal(move) is some(reason) { fail reason }
  @yard = @yard.after(move)
  @moves.push(move)
}

// Takes back the last move and returns it, or returns none if there wasn't one.
pub fn Game.undo(edit self) -> Move? {
  claim result == (old @moves).last() and @start == old @start
  claim @moves == (old @moves)[..max(old @moves.size - 1, 0)]

  last = try @moves.pop()
  @yard = @start.after_all(@moves)
  last
}

// This game is one step on from `before`, which is what undo brings back.
pub spec fn Game.follows(self, before: Game) -> Bool {
  @start == before.start and @moves.size > 0 and before.moves == @moves[..@moves.size - 1]
}
