// The state of the whole program. This module knows nothing about the screen.
import ./game { Game }
import ./levels { Level }
import ./play { Play }
import ./scores { Scores, is_best_of }

// `due` lasts only until main has tried to save.
pub type Saving = done | due | failed

pub type App {
  pub readonly scores: Scores,
  pub saving: Saving = :done,
  pub score_trouble: Text = "",  // Why the scores couldn't be read or saved.
  pub readonly selected: Size,   // A position in `levels.all`.
  pub play: Play? = none,        // The selected yard, or none while the list of yards is showing.
  pub shows_help: Bool = false,

  // The yards that were in play when the player last left them. They're shared, since the state is
  // copied at every key.
  set_aside: Map<Level, Frozen<Play>> = Map(),
}
  claim every level, left in @set_aside { left.level == level and left.is_in_play() }

  // Only a finish changes a score, or a better one from the file.
  claim every method except [record_if_finished, merge_scores] { identical(@scores, old @scores) }

  // Only leaving a yard touches those that are set aside.
  claim every method except [show_list, open_next] { identical(@set_aside, old @set_aside) }

// Selects the first yard that hasn't been finished.
pub fn App.new(take scores: Scores) -> App {
  claim identical(result.scores, old scores) and result.play is none

  selected = levels.all.find_where(level => scores.best(level.name) is none) else 0
  App { scores, selected }
}

// The list wraps around at each end.
pub fn App.select_by(edit self, step: Int) {
  claim identical(self, App { ..old self, selected: @selected })

  @selected = (@selected + step).floor_mod(levels.all.size)
}

// Whether the list should say that the player has left an attempt at this yard.
pub fn App.is_set_aside(self, level: Level) -> Bool {
  claim if @play is none { result == (@attempt(level) is not none) }

  @set_aside.has(level)
}

// Opens the yard as the player left it, if it was set aside, or else at its start.
pub fn App.open_selected(edit self) {
  proved require @play is none
  claim @has_same_attempts(old self) and @selected == old @selected
  claim @play is some(opened) and opened.level == levels.all[@selected]
  claim @is_as_left(old self)

  level = levels.all[@selected]
  @play = if @set_aside.get(level) is some(left) { left.value } else { Play.new(level) }
}

pub fn App.show_list(edit self) {
  claim @has_same_attempts(old self) and @play is none and @selected == old @selected
  claim if old @play is some(left) and left.is_in_play() {
    @set_aside.get(left.level) is some(kept) and identical(kept.value, left)
  }

  left = @play.take() else return
  if left.is_in_play() {
    @set_aside[left.level] = Frozen.of(left)
  } else {
    _ = @set_aside.swap_remove(left.level)
  }
}

// After the last yard, this goes back to the list.
pub fn App.open_next(edit self) {
  claim @has_same_attempts(old self)
  claim if @play is some(opened) {
    opened.level == levels.all[@selected] and @selected == old @selected + 1
  }

  claim if (old self).is_on_selected() { @is_as_left(old self) }

  @show_list()
  if @selected + 1 < levels.all.size {
    @selected += 1
    @open_selected()
  }
}

pub fn App.record_if_finished(edit self) {
  claim @has_recorded(old self) and identical(@play, old @play) and @selected == old @selected

  if @play is some(current) and current.is_finished() {
    if @scores.record(current.level.name, current.game.couplings()) { @saving = :due }
  }
}

// Takes in the file's scores, which another copy of the game may have improved.
pub fn App.merge_scores(edit self, saved: Scores) {
  claim is_best_of(@scores, old @scores, saved)
  claim identical(self, App { ..old self, scores: @scores })

  @scores.merge(saved)
}

// If the open yard is finished, its best is now the lower of that game's count and the best from
// `before`. No other score has changed, and a save is due if that one has.
pub spec fn App.has_recorded(self, before: App) -> Bool {
  every yard_name: Text {
    earlier = before.scores.best(yard_name)
    if @play is some(current) and current.is_finished() and current.level.name == yard_name {
      count = current.game.moves.count_of(:couple)
      @scores.best(yard_name) == min(count, earlier else count)
        and (@scores.best(yard_name) == earlier or @saving is :due)
    } else {
      @scores.best(yard_name) == earlier
    }
  }
}

// The open yard is just as it was set aside, or else it's at its start.
spec fn App.is_as_left(self, before: App) -> Bool {
  opened = @play else return true
  left = before.set_aside.get(opened.level) else return not opened.game.can_undo()
  identical(opened, left.value)
}

// The game at a yard, whether that's open or set aside, if it's unfinished with something to undo.
pub spec fn App.attempt(self, level: Level) -> Game? {
  if @play is some(open) and open.level == level {
    return if open.is_in_play() { open.game } else { none }
  }

  @set_aside.get(level)?.game
}

// No attempt has been lost, changed or made up.
pub spec fn App.has_same_attempts(self, before: App) -> Bool {
  every level: Level { @attempt(level) == before.attempt(level) }
}

pub spec fn App.is_open(self, level: Level) -> Bool { @play is some(open) and open.level == level }

// The yard that's open is the one that's selected in the list.
pub spec fn App.is_on_selected(self) -> Bool {
  if @play is some(current) { levels.all.get(@selected) == current.level }
}
