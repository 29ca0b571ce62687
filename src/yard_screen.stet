// The screen on which a yard is played: the order above, the yard, and then a message and the keys.
import extra/tui { Frame, Key }
import ./app { App }
import ./footer { Line }
import ./motion { Motion }
import ./paint
import ./play { Play }
import ./rolling_stock { Scale }
import ./saving { Saving }
import ./scene
import ./scenery
import ./track_plan { TrackPlan }
import ./words
import ./yard { Yard }

const order_label_width = 18

pub fn handle_key(edit app: App, key: Key) {
  proved require app.play is not none

  match key {
    :char(digit) if digit.to_digit(10) is some(number) and number > 0 => {
      app.act(:choose_siding(number - 1))
    }
    :up => app.act(:throw_switches_by(-1))
    :down => app.act(:throw_switches_by(1))
    :right => app.act(:make(:push_in))
    :left => app.act(:make(:pull_out))
    :char('c') => app.act(:make(:couple))
    :char('u') => app.act(:make(:uncouple))
    :char('z') | :backspace => app.act(:undo)
    :char('h') => app.act(:ask_for_hint)
    :char('s') => app.act(:start_replay)
    :char('r') => app.act(:restart)
    :char('y') | :escape => app.leave_yard()
    :char('n') | :enter if app.has_finish() => app.open_next()
    else => {}
  }
}

pub fn draw(edit frame: Frame, play: Play, best: Size?, saving: Saving) {
  best_text = if best is some(count) { "   Best {count}" } else { "" }
  tally = "Couplings {play.game.couplings()}   Par {play.par}{best_text}"
  paint.title_bar(edit frame, play.level.name, tally)
  draw_order_and_yard(edit frame, play.game.yard, play.motion)
  draw_footer(edit frame, play, saving)
}

fn draw_footer(edit frame: Frame, play: Play, saving: Saving) {
  switch_keys = "1-{play.game.yard.cars.sidings.size}"
  main_keys: List<(Str, Str)> = if play.is_finished() {
    [("s", "watch the solver's route"), ("n", "next yard")]
  } else {
    [
      (switch_keys, "switches"),
      ("→", "push in"),
      ("c", "couple"),
      ("u", "uncouple"),
      ("←", "pull out"),
    ]
  }

  other_keys: List<(Str, Str)> = [
    ("z", "undo"),
    ("h", "hint"),
    ("r", "restart"),
    ("y", "yards"),
    ("?", "help"),
    ("q", "quit"),
  ]
  footer.draw(edit frame, [main_keys, other_keys], note: note(play, saving), message: message(play))
}

fn message(play: Play) -> Line {
  yard = play.game.yard
  (text, style) = match play.notice {
    :story => (play.level.story, paint.plain)
    :moved(_, _) if yard.is_finished() => return verdict(play)
    :moved(move, from) => (words.moved(move, from, yard), paint.plain)
    :refused(reason) => (words.refused(reason, yard), paint.warning)
    :undone(step) => (words.undone(step), paint.plain)
    :hint(next, _) => (words.hint(next, yard), paint.advice)
    :nothing_to_undo => ("There's nothing to undo.", paint.warning)
  }

  Line { text, style }
}

fn note(play: Play, saving: Saving) -> Line? {
  if play.is_finished() and footer.score_warning(saving) is some(warning) { return warning }
  match play.notice {
    :hint(_, best_total) => Line { text: words.outlook(best_total, play.par), style: paint.plain }
    :undone(_) if play.is_finished() => verdict(play)
    else => none
  }
}

fn verdict(play: Play) -> Line {
  Line { text: words.verdict(play.game.couplings(), play.par), style: paint.good }
}

// Fills the rows between the title bar and the footer.
pub fn draw_order_and_yard(edit frame: Frame, yard: Yard, motion: Motion) {
  proved require motion.suits(yard)

  is_roomy = frame.columns >= 110 and frame.rows >= 34
  scale = if is_roomy { Scale { width: 10, height: 4 } } else { rolling_stock.smallest }
  order = yard.layout.order
  left = (frame.columns - order_label_width - scale.train_width(order.size)) / 2
  rail_row = scale.height + if is_roomy { 1 } else { 0 }
  frame.put(0, rail_row, "─".repeat(frame.columns), paint.ink(238))
  frame.put(left, rail_row - 1, "Departing train:", paint.plain)
  rolling_stock.draw_train(edit frame, left + order_label_width, rail_row, order, scale)

  top = rail_row + 1
  var area = paint.blank_frame(frame.columns, frame.rows - top - footer.full_height)
  plan = TrackPlan.fit(yard.layout, area.columns, area.rows) else panic("the screen is too small")
  scenery.draw(edit area, plan.top_row(), seed: u64(order.sum(car => Int(car)) + order.size))
  scene.draw(edit area, plan, yard, motion)
  frame.put_frame(0, top, area)
}
