// The helpers that tests share: keys, reading a screen, a player, and sample yards. A helper that
// only one subject needs is at the top of that subject's file.
import extra/term_ui as ui
import ./app { App }
import ./dealer { designs_in_grade }
import ./grades { Grade }
import ./levels { Level }
import ./scores { Scores }
import ./view
import ./yard { Move, Yard, cars_of, yard_of }

// ---- Keys

// In the keys that a test types, > and < stand for the arrows that push in and pull out, ^ and _
// for up and down, and \r for Enter. This returns what a terminal would send for them.
pub fn key_codes(keys: Str) -> Text {
  keys.replace(">", "\x1b[C").replace("<", "\x1b[D").replace("^", "\x1b[A").replace("_", "\x1b[B")
}

pub const escape = "\x1b"
pub const backspace = "\x7f"
pub const ctrl_c = "\x03"
pub const ctrl_l = "\x0c"

// These finish Primrose Halt, the first yard, once it's open. Its par is 2.
pub const in_two = "2>cu<1>c"
pub const in_three = ">cu<" + in_two

// This finishes it in any number of couplings from 2 up, and changes sidings by a run.
pub fn with_a_run(couplings: Size) -> Text { "2>" + "cu".repeat(couplings - 1) + "1c" }

pub table MoveKey | key: Str | move: Move {
  first           | "1"      | :throw_switches(0)
  second          | "2"      | :throw_switches(1)
  third           | "3"      | :throw_switches(2)
  push_in         | ">"      | :push_in
  couple          | "c"      | :couple
  uncouple        | "u"      | :uncouple
  pull_out        | "<"      | :pull_out
}

// The keys that lead from the start of the program to each of these.
pub table Situation | keys: Str {
  list              | "\r>cy"
  yard              | "\r2>cu<1>"
  restarted         | "\r>cr"
  finish            | "\r2>cu<1>c"
  paused_replay     | "\r2>cu<1>cs >"
  help              | "\r>?"
  fresh_yards       | "f_>45"
  fresh_yard        | "f\r>"
}

// ---- Reading a screen

pub const bad_digit = "Numbers go from 1 to 999."
pub const not_saved = "Can't save your scores: no room (here)"

fn single_spaced(line: Str) -> Text { line.words().list().join(" ") }

pub fn title(screen: Str) -> Text { single_spaced(screen.lines()[0]) }

// The lines on the screen that have this text, with single spaces between their words.
pub fn lines_with(screen: Str, text: Str) -> List<Text> {
  screen.lines().filter(line => line.contains(text)).map(single_spaced)
}

pub fn yards_in_play(list: Str) -> List<Text> {
  names = levels.all.map(level => level.name)
  names.filter(name => list.lines().any(row => row.contains(name) and row.contains("in play")))
}

pub fn entries(fresh_screen: Str) -> List<Text> { lines_with(fresh_screen, "of 999 at par") }

pub fn selected_entry(fresh_screen: Str) -> Text { lines_with(fresh_screen, "▶").join("\n") }

// Returns the key that the hint on this screen names.
pub fn hinted_key(screen: Str) -> Text {
  (_, some(hint)) = screen.cut_text("Hint: ") else panic("there's no hint in {screen}")
  (_, some(rest)) = hint.cut('(') else panic("the hint names no key")
  rest.cut(')').0.replace("→", ">").replace("←", "<")
}

// The column of the engine in the yard, below the one that shows the order.
pub fn engine_column(screen: Str) -> Int? {
  line = try screen.lines()[4..].first_where(line => line.contains("◢"))
  line.cut_text("◢").0.char_count()
}

// ---- A player, who runs the view with no terminal and no disk

pub data Player { app: App, session: ui.Session }

pub fn Player.new(columns: Size = 80, rows: Size = 24) -> Player {
  Player { app: App.new(Scores.new()), session: ui.Session.new((columns, rows)) }
}

// Starts the program again, on these scores.
pub fn Player.with_scores(take scores: Scores) -> Player {
  Player { app: App.new(scores), session: ui.Session.new((80, 22)) }
}

// Returns the text on the screen afterward.
pub fn Player.press(edit self, keys: Str) -> ignorable Text {
  @session.send_keys(key_codes(keys), uses_alt: false)
  @session.render((edit provider) => with ui.View = edit provider { view.show(edit @app) }).text()
}

// Returns the message that's showing after the keys.
pub fn Player.told(edit self, keys: Str) -> Text {
  lines = @press(keys).lines().map(line => Text(line.trim()))
  lines[lines.size - 4]
}

// Lets time pass, and returns the text on the screen afterward.
pub fn Player.wait(edit self, time: Duration) -> ignorable Text {
  for _ in 0..time.ms() / 20 {
    @session.advance(20ms)
    @press("")
  }

  @press("")
}

pub fn Player.resize(edit self, columns: Size, rows: Size) -> ignorable Text {
  @session.resize((columns, rows))
  @press("")
}

// Does what main does when a save fails, and returns the text on the screen afterward.
pub fn Player.fail_to_save(edit self) -> ignorable Text {
  @app.saving = :failed(:disk("no room", "here"))
  @press("")
}

// Presses the keys that the hints name until the yard is finished, and returns the last screen.
pub fn Player.follow_hints(edit self) -> Text {
  loop {
    screen = @press(hinted_key(@press("h")))
    if screen.contains("next yard") { return screen }
  }
}

pub fn Player.yard(self) -> Yard { @app.play?.game.yard else panic("the list is showing") }

pub fn Player.shows_count(edit self, couplings: Size) -> Bool {
  @press("").contains("Couplings {couplings} ")
}

// Whether the engine is in this siding, counting from 1, with just these cars behind it.
pub fn Player.has_train(self, siding: Size, cars: Str) -> Bool {
  yard = @yard()
  yard.is_pushed_in and yard.set_siding + 1 == siding and yard.cars.train == cars_of(cars)
}

// Opens the first yard, and then types the keys.
pub fn screen_after(keys: Str) -> Text {
  var player = Player.new()
  player.press("\r" + keys)
}

// ---- Sample yards

pub fn small_yard() -> Yard {
  yard_of(lead: 2, order: "BTC", sidings: [(3, "C.T"), (2, "B."), (2, "")])
}

pub const track_count = levels.all.size + Grade.all.size * designs_in_grade

// A yard for each set of tracks in the game: the twelve, and then one of each fresh design.
pub fn with_tracks(at: Size) -> Level {
  if at < levels.all.size { return levels.all[at] }
  fresh = Grade.all.flat_map(grade => copy grade.yards()[..designs_in_grade])
  dealer.deal(fresh[at - levels.all.size])
}
