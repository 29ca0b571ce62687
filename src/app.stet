// The state of the whole program. This module knows nothing about the screen.
import ./levels
import ./play { Play }
import ./scores { Scores }

// `due` lasts only until main has tried to save.
pub type Saving = done | due | failed

pub data App {
  scores: Scores,
  saving: Saving = :done,
  score_trouble: Text = "",  // Why the scores couldn't be read or saved.
  selected: Size,            // A position in `levels.all`.
  play: Play? = none,        // The selected yard, or none while the list of yards is showing.
  set_aside: Play? = none,   // The yard that the player last left unfinished.
  shows_help: Bool = false,
}

// Selects the first yard that hasn't been finished.
pub fn App.new(take scores: Scores) -> App {
  selected = levels.all.find_where(level => scores.best(level.name) is none) else 0
  App { scores, selected }
}

// The list wraps around at each end.
pub fn App.select_by(edit self, step: Int) {
  @selected = (@selected + step).floor_mod(levels.all.size)
}

pub fn App.open_selected(edit self) {
  level = levels.all[@selected]
  is_resuming = @set_aside is some(earlier) and earlier.level.name == level.name
  @play = if is_resuming { @set_aside.take() } else { Play.new(level) }
}

pub fn App.show_list(edit self) {
  if @play.take() is some(left) and not left.game.moves.is_empty() and not left.is_finished() {
    @set_aside = left
  }
}

// After the last yard, this goes back to the list.
pub fn App.open_next(edit self) {
  @show_list()
  if @selected + 1 < levels.all.size {
    @selected += 1
    @open_selected()
  }
}

pub fn App.record_if_finished(edit self) {
  if @play is some(current) and current.is_finished() {
    if @scores.record(current.level.name, current.game.couplings()) { @saving = :due }
  }
}
