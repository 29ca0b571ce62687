// The fewest couplings with which the player has finished each yard, by the yard's name.
import json { Json }

pub type Scores { best_by_yard: Map<Text, Size> = Map() }

pub Scores is Json { is_saved = true }

pub fn Scores.new() -> Scores { Scores {} }

pub fn Scores.best(self, yard_name: Str) -> Size? { @best_by_yard.get(yard_name) }

// A best that's below par can only have been edited into the file, and doesn't count.
pub fn Scores.is_at_par(self, yard_name: Str, par: Size) -> Bool { @best(yard_name) == par }

// Keeps a score if it's the first for its yard, or better than the one there.
pub fn Scores.record(edit self, yard_name: Str, couplings: Size) {
  claim @best(yard_name) == min(couplings, (old self).best(yard_name) else couplings)
  claim every other: Text { other == yard_name or @best(other) == (old self).best(other) }

  if @best(yard_name) is some(best) and best <= couplings { return }
  @best_by_yard[yard_name] = couplings
}

pub fn Scores.merge(edit self, other: Scores) {
  claim is_best_of(self, old self, other)

  for yard_name, couplings in other.best_by_yard { @record(yard_name, couplings) }
}

// Each yard has the lower of its two scores, or the only one. No score is lost or made up.
pub spec fn is_best_of(merged: Scores, first: Scores, second: Scores) -> Bool {
  every yard_name: Text {
    merged.best(yard_name) == match (first.best(yard_name), second.best(yard_name)) {
      (some(one), some(other)) => min(one, other)
      (one, other) => one else other
    }
  }
}
