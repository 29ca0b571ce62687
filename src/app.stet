// The state of the whole program. This module knows nothing about keys or drawing.
import ./dealer
import ./game { Game }
import ./grades { Grade, Number, last_number }
import ./levels { Level }
import ./picker { Picker }
import ./play { Play }
import ./replay { Control, Replay }
import ./saving { Saving }
import ./scores { Scores, is_best_of }
import ./yard { Move }

// The screen that yards are chosen on, and that leaving one goes back to.
pub type Menu = list | fresh_yards

// What's showing, with what it shows.
pub type Screen = help | list | fresh_yards | yard(read Play) | replay(read Play, read Replay)

// What a key or a timer can do to the open yard.
pub type Action =
  | make(Move)
  | choose_siding(Size)
  | throw_switches_by(Int)
  | undo
  | restart
  | ask_for_hint
  | start_replay
  | control_replay(Control)
  | close_replay
  | animate

pub type App {
  pub readonly scores: Scores,
  pub saving: Saving,
  pub readonly selected: Size,  // A position in `levels.all`.
  pub picker: Picker,
  pub menu: Menu = :list,
  // The yard that's selected on the menu, or none while that's showing.
  pub readonly play: Play? = none,
  pub shows_help: Bool = false,
  pub asks_to_quit: Bool = false,

  // The yards that are in play but not open. They're shared, since the state is copied at every
  // key.
  set_aside: Map<Level, Frozen<Play>> = Map(),
}
  claim every level, left in @set_aside { left.level == level and left.is_in_play() }

  // No yard is in two places.
  claim if @play is some(open) { not @set_aside.has(open.level) }

  // Only a finish changes a score, or a better one from the file.
  claim every method except [act, merge_scores] { identical(@scores, old @scores) }

  // Only opening or leaving a yard touches those that are set aside.
  claim every method except [open_selected, leave_yard, open_next] {
    identical(@set_aside, old @set_aside)
  }

// Selects the first yard that hasn't been finished.
pub fn App.new(take scores: Scores, take saving: Saving = :done) -> App {
  claim identical(result.scores, old scores) and result.play is none

  selected = levels.all.find_where(level => scores.best(level.name) is none) else 0
  picker = Picker.new(scores)
  App { scores, saving, selected, picker }
}

// Keys, timers and drawing all go by this.
pub fn App.screen(self) -> Screen {
  if @shows_help { return :help }
  play = @play else return match @menu {
    :list => :list
    :fresh_yards => :fresh_yards
  }

  if play.replay is some(replay) { :replay(play, replay) } else { :yard(play) }
}

// The list wraps around at each end.
pub fn App.select_by(edit self, step: Int) {
  claim identical(self, App { ..old self, selected: @selected })

  @selected = (@selected + step).floor_mod(levels.all.size)
}

// The yards in play are all those that are set aside, and this one.
fn App.open_in_play(self) -> read Level? {
  if @play is some(open) and open.is_in_play() { open.level } else { none }
}

pub fn App.is_in_play(self, level: Level) -> Bool {
  claim result == (@attempt(level) is not none)

  @set_aside.has(level) or @open_in_play() == level
}

// The numbers of a grade's yards that are in play, lowest first.
pub fn App.numbers_in_play(self, grade: Grade) -> List<Number> {
  var fresh_yards = @set_aside.filter_map((level, _) => level.fresh)
  if @open_in_play()?.fresh is some(open) { fresh_yards.push(open) }
  fresh_yards.filter(fresh => fresh.grade == grade).map(fresh => fresh.number).sorted()
}

// How many attempts quitting would lose.
pub fn App.count_in_play(self) -> Size {
  claim every level: Level { result > 0 or @attempt(level) is none }

  @set_aside.size + Int(@open_in_play() is not none)
}

// The yard that's selected on the menu. If that's a fresh one, this deals it.
fn App.selected_level(self) -> Level {
  claim @is_selected(result) and not result.start.is_finished()

  match @menu {
    :list => levels.all[@selected]
    :fresh_yards => dealer.deal(@picker.chosen())
  }
}

// Opens the yard as the player left it, if it was set aside, or else at its start.
pub fn App.open_selected(edit self) {
  proved require @play is none
  claim @has_same_attempts(old self) and @has_same_selection(old self)
  claim @play is some(opened) and @is_selected(opened.level)
  claim @is_as_left(old self) and not @has_finish()
  claim every level: Level {
    @is_open(level) or identical(@set_aside.get(level), (old @set_aside).get(level))
  }

  level = @selected_level()
  @play = if @set_aside.swap_remove(level) is some(left) { left.value } else { Play.new(level) }
}

pub fn App.leave_yard(edit self) {
  claim @has_same_attempts(old self) and @play is none and @has_same_selection(old self)
  claim if old @play is some(left) and left.is_in_play() {
    @set_aside.get(left.level) is some(kept) and identical(kept.value, left)
  }

  left = @play.take() else return
  if left.is_in_play() { @set_aside[left.level] = Frozen.of(left) }
}

// After the last yard of the list or of a grade, this goes back to the menu.
pub fn App.open_next(edit self) {
  claim @has_same_attempts(old self)
  claim @menu == old @menu
  claim if @play is some(opened) { @is_selected(opened.level) and @is_one_on_from(old self) }

  claim if (old self).is_on_selected() { @is_as_left(old self) }

  @leave_yard()
  match @menu {
    :list if @selected + 1 < levels.all.size => @selected += 1
    :fresh_yards if @picker.chosen().number < last_number => @picker.step_number(1)
    else => return
  }

  @open_selected()
}

// Whether a yard is open and finished.
pub fn App.has_finish(self) -> Bool { @play is some(current) and current.is_finished() }

// This is the only way to change the open yard, so no finish goes unrecorded. A finish is recorded
// as it happens, and not again while it stays on show.
pub fn App.act(edit self, action: Action) {
  proved require @play is not none
  claim if (old self).has_finish() {
    identical(@scores, old @scores)
  } else {
    @has_recorded(old self)
  }

  claim @saving == if @has_finish() and not (old self).has_finish() { :due } else { old @saving }
  claim @play?.level == (old @play)?.level and @has_same_selection(old self)
  claim if action is :animate | :control_replay(_) | :close_replay {
    @play?.game == (old @play)?.game and @has_same_attempts(old self)
  }

  edit play = @play else panic("a yard is open")
  was_finished = play.is_finished()
  match action {
    :make(move) => play.make(move)
    :choose_siding(siding) => play.choose_siding(siding)
    :throw_switches_by(step) => play.throw_switches_by(step)
    :undo => play.undo()
    :restart => play.restart()
    :ask_for_hint => play.ask_for_hint()
    :start_replay => play.start_replay()
    :control_replay(control) => play.control_replay(control)
    :close_replay => play.close_replay()
    :animate => play.animate()
  }

  if play.is_finished() and not was_finished {
    @scores.record(play.level.name, play.game.couplings())
    @saving = :due  // Even with no new best, since the file may have lost the old one.
  }
}

// Takes in the file's scores, which another copy of the game may have improved.
pub fn App.merge_scores(edit self, saved: Scores) {
  claim is_best_of(@scores, old @scores, saved)
  claim identical(self, App { ..old self, scores: @scores })

  @scores.merge(saved)
}

// If the open yard is finished, its best is now the lower of that game's count and the best from
// `before`, and a save is due. No other score has changed.
pub spec fn App.has_recorded(self, before: App) -> Bool {
  every yard_name: Text {
    earlier = before.scores.best(yard_name)
    if @play is some(current) and current.is_finished() and current.level.name == yard_name {
      count = current.game.moves.count_of(:couple)
      @scores.best(yard_name) == min(count, earlier else count) and @saving is :due
    } else {
      @scores.best(yard_name) == earlier
    }
  }
}

// The open yard is just as it was set aside, or else it's at its start.
spec fn App.is_as_left(self, before: App) -> Bool {
  opened = @play else return true
  left = before.set_aside.get(opened.level) else return not opened.game.can_undo()
  identical(opened, left.value)
}

// The game at a yard, whether that's open or set aside, if it's unfinished with something to undo.
pub spec fn App.attempt(self, level: Level) -> Game? {
  if @play is some(open) and open.level == level {
    return if open.is_in_play() { open.game } else { none }
  }

  @set_aside.get(level)?.game
}

// No attempt has been lost, changed or made up.
pub spec fn App.has_same_attempts(self, before: App) -> Bool {
  every level: Level { @attempt(level) == before.attempt(level) }
}

pub spec fn App.is_open(self, level: Level) -> Bool { @play is some(open) and open.level == level }

// The yard that's open is the one that's selected on the menu.
pub spec fn App.is_on_selected(self) -> Bool {
  if @play is some(current) { @is_selected(current.level) }
}

spec fn App.is_selected(self, level: Level) -> Bool {
  match @menu {
    :list => levels.all.get(@selected) == level
    :fresh_yards => dealer.is_dealt_for(level, @picker.chosen())
  }
}

spec fn App.has_same_selection(self, before: App) -> Bool {
  @menu == before.menu and @selected == before.selected and @picker == before.picker
}

// The next yard is selected, and the selection on the other menu is as it was.
spec fn App.is_one_on_from(self, before: App) -> Bool {
  (now, was) = (@picker.chosen(), before.picker.chosen())
  match @menu {
    :list => @selected == before.selected + 1 and @picker == before.picker
    :fresh_yards =>
      now.grade == was.grade and now.number == was.number + 1 and @selected == before.selected
  }
}
