// Plays the game beside a logbook of the player's moves, and compares the two at every step. The
// logbook is a model that checks the game, so keep it apart from the code, however alike they look.
import ./helpers { MoveKey, Player, hinted_key }
import ./levels
import ./solver
import ./yard { Move, Yard }

// The first three yards are quick to solve, and differ in par and in their number of sidings.
pub type SmallYard = Size where it < 3

pub type Step =
  | key(MoveKey)
  | undo
  | restart
  | hint
  | finish  // by following the hints
  | watch_replay
  | read_help
  | decline_to_quit(with_key: MoveKey)
  | go_to(SmallYard)

type Steps = List<Step> where it.size <= 25

type Entry = made(Move) | ran(to: Size) | restarted

// What the player could have written down as they played.
type Logbook {
  open: SmallYard = 0,
  pages: [List<Entry>; 3] = [[], [], []],  // One for each yard. Undo strikes out the last entry.
  bests: [Size?; 3] = [none; 3],
}

// The moves since the last restart that stands, with each run written out as three single moves.
fn Logbook.moves(self) -> List<Move> {
  var moves = List<Move>()
  for entry in @pages[@open] {
    match entry {
      :made(move) => moves.push(move)
      :ran(to) => moves.extend([:pull_out, :throw_switches(to), :push_in])
      :restarted => moves.clear()
    }
  }

  moves
}

fn Logbook.yard(self) -> Yard { levels.all[@open].start.after_all(@moves()) }

fn Logbook.count(self) -> Size { @moves().count(move => move == :couple) }

fn Logbook.make(edit self, move: Move) {
  if move is :throw_switches(to) and @yard().is_pushed_in {
    by_hand = @yard().after_all([:pull_out, move, :push_in])
    if by_hand != @yard() { @pages[@open].push(:ran(to)) }
    return
  }

  if @yard().refusal(move) is not none { return }
  @pages[@open].push(:made(move))
  if @yard().is_finished() { @bests[@open] = min(@count(), @bests[@open] else @count()) }
}

fn Logbook.restart(edit self) {
  if not @moves().is_empty() { @pages[@open].push(:restarted) }
}

fn Logbook.leave(edit self) {
  if @yard().is_finished() { @pages[@open].clear() }
}

// What q should ask, or none if it would lose nothing.
fn Logbook.question(self) -> Text? {
  var after = self
  after.leave()
  match after.pages.count(page => not page.is_empty()) {
    0 => none
    1 => "Quit and lose 1 yard in play? q quits. Any other key stays."
    count => "Quit and lose {count} yards in play? q quits. Any other key stays."
  }
}

// This solves the yard afresh, so it shares nothing with the solution that the game keeps.
fn Logbook.best_total(self) -> Size {
  solution = solver.solve(levels.all[@open].start) else panic("it can be finished")
  @count() + solution.fewest_couplings(@yard())
}

fn Logbook.expect_yard_screen(self, screen: Str) {
  level = levels.all[@open]
  best = if @bests[@open] is some(count) { " Best {count}" } else { "" }
  expect screen.lines()[0].words().list().join(" ")
    == "{level.name} Couplings {@count()} Par {level.par}{best}"

  for at, siding in @yard().cars.sidings {
    row = screen.lines().find_where(line => line.contains("[{at + 1}]")) else panic("it's unmarked")
    expect screen.lines()[row + 1]
      .contains("{siding.size} of {level.start.layout.siding_rooms[at]}")
  }
}

fn Logbook.expect_outlook(self, screen: Str) {
  over_par = @best_total() - levels.all[@open].par
  expect screen.contains(
    if @yard().is_finished() {
      "The train has left."
    } else if over_par == 0 {
      "You can still make par."
    } else {
      "The best finish from here is {@best_total()} couplings, which is {over_par} over par."
    }
  )
}

fn Logbook.expect_list(self, screen: Str) {
  for at, best in @bests {
    level = levels.all[at]
    row = screen.lines().first_where(line => line.contains(level.name)) else panic("it's unlisted")
    score = if best is some(count) { "{count}" } else { "-" }
    star = if best == level.par { " ★" } else { "" }
    mark = if @pages[at].is_empty() { "" } else { " in play" }
    expect row.words().list().join(" ").ends_with(" {level.par} {score}{star}{mark}")
  }
}

fn undo_beside_logbook(edit player: Player, edit logbook: Logbook) {
  screen = player.press("z")
  undone = logbook.pages[logbook.open].pop()
  logbook.expect_yard_screen(screen)
  expect player.yard() == logbook.yard()
  expect screen.contains("Took back the restart.") == (undone == :restarted)
  expect screen.contains("Took back the run") == (undone is some(:ran(_)))
  expect screen.contains("There's nothing to undo.") == (undone is none)
}

pub fn play_beside_logbook(steps: [Step]) {
  var player = Player.new(), logbook = Logbook {}
  player.press("\r")
  for step in steps {
    match step {
      :key(pressed) => {
        player.press(pressed.key)
        logbook.make(pressed.move)
      }
      :undo => undo_beside_logbook(edit player, edit logbook)
      :restart => {
        player.press("r")
        logbook.restart()
      }
      :hint => logbook.expect_outlook(player.press("h"))
      :finish => {
        promised = logbook.best_total()
        while not logbook.yard().is_finished() {
          key = hinted_key(player.press("h"))
          player.press(key)
          logbook.make(
            (MoveKey.all.first_where(each => each.key == key) else panic("no such key")).move
          )
        }

        expect logbook.count() == promised
      }
      :watch_replay => if logbook.yard().is_finished() {
        par = levels.all[logbook.open].par
        screen = player.press("s>>><r" + ">".repeat(40))
        expect screen.contains("Couplings {par}   Par {par}") and screen.contains("that's par")
        player.press("s")
      }
      :read_help => player.press("?c")
      :decline_to_quit(pressed) => if logbook.question() is some(question) {
        before = player.press("")
        expect player.press("q").contains(question) and not player.session.has_quit()
        expect player.press(pressed.key) == before
      }
      :go_to(next) => {
        logbook.leave()
        logbook.expect_list(player.press("y"))
        player.press("^".repeat(logbook.open) + "_".repeat(next) + "\r")
        logbook.open = next
      }
    }

    logbook.expect_yard_screen(player.press(""))
    expect player.yard() == logbook.yard()
  }

  // Undo leads all the way back to the start, and no further.
  for _ in 0..=logbook.pages[logbook.open].size { undo_beside_logbook(edit player, edit logbook) }

  // Only the other yards can now be in play.
  screen = player.press("q")
  expect player.session.has_quit() == (logbook.question() is none)
  if logbook.question() is some(question) { expect screen.contains(question) }
}

test "the numbers on the screen agree with a logbook of the player's moves" (steps: Steps) {
  set_time_limit(120s)
  play_beside_logbook(steps)
}

test "a wasted coupling follows its yard through a visit to another, a replay, undo and restart" {
  wasted: List<Step> = [:key(:push_in), :key(:couple), :key(:uncouple), :hint]
  elsewhere: List<Step> = [:go_to(2), :finish, :watch_replay, :go_to(1), :go_to(0), :hint]
  again: List<Step> = [:finish, :watch_replay, :undo, :hint, :restart, :hint, :finish, :go_to(2)]
  play_beside_logbook(wasted + elsewhere + again)
}
