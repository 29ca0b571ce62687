// These tests run whole copies of the game, on a simulated machine.
import extra/tui
import server/scenarios {
  HostProcess, becomes_true, main_host, power_loss, read_file, read_file_bytes, remove_file,
  set_disk_fault, start_command, write_file,
}
import ./dealer
import ./grades { FreshYard, Grade }
import ./helpers { ctrl_c, entries, in_three, in_two, key_codes, with_a_run }
import ./levels
import ./main as program
import ./solver

const saved_at = "state/freight-yard/scores.json"
const mend_it = "Can't save scores. Mend or remove the file: "
const creamery_spur_in_three = "2>c<1>u<2>u<1>c<2>c"
const easy_1_in_three = "3>c1u2c1c"

// ---- Running the game

fn on_machine(files: [(Str, [u8])] = [], state_folder: Str = "state", scene: fn()) {
  scenarios.run(
    program.main,
    autostart: false,
    settings: ["XDG_STATE_HOME={state_folder}"],
    files: files,
    scene,
  )
}

fn screen(game: HostProcess) -> Text {
  var pane = tui.Pane.new(80, 24, 0)
  _ = pane.push(game.terminal_output().bytes)
  pane.frame(0).text()
}

fn send(game: HostProcess, keys: Str) { game.type_text(key_codes(keys)) }

// Types the keys, and waits for the screen to show the text.
fn press(game: HostProcess, keys: Str, expected: Str) {
  send(game, keys)
  expect becomes_true(5s, () => screen(game).contains(expected))
}

fn start_game() -> HostProcess {
  game = start_command("", has_terminal: true)
  press(game, "", "Freight Yard Sorting")
  game
}

fn quit(game: HostProcess) -> Int? {
  send(game, "q")
  game.wait_for_exit(5s)
}

// What's left in the shell once the game has given the terminal back.
fn parting_words(game: HostProcess) -> Text {
  game.terminal_output().cut_text("\x1b[?1049l").1 else panic("the game is still showing")
}

fn saved_best(yard_name: Str) -> Size? {
  json.decode_saved<Scores>(try read_file(saved_at)).best(yard_name)
}

fn listed_best(list: Str, yard_name: Str) -> Int? {
  row = list.lines().first_where(line => line.contains(yard_name)) else panic("it's unlisted")
  row.replace("★", "").words().list().reversed()[0].to_int()
}

// The keys that the hints name, from the start of a grade's first yard to its finish.
fn hinted_keys(grade: Grade) -> Text {
  start = dealer.deal(FreshYard { grade, number: 1 }).start
  solution = solver.solve(start) else panic("it can be finished")
  keys = solution.route(start).map(move => match move {
    :throw_switches(siding) => "{siding + 1}"
    :push_in => ">"
    :couple => "c"
    :uncouple => "u"
    :pull_out => "<"
    :run_to(_) => panic("hints go by single moves")
  })

  keys.join("")
}

// ---- Generated scores and faults

type OverPar = Size where it <= 3

// How far over par the best in each of the first four yards is, for those that have one.
type Results = [OverPar?; 4]

fn scores_of(results: Results) -> Scores {
  var scores = Scores.new()
  for at, over_par in results {
    level = levels.all[at]
    if over_par is some(extra) { scores.record(level.name, level.par + extra) }
  }

  scores
}

fn better_of(one: Results, other: Results) -> Results {
  var better = one
  for at in 0..better.size {
    better[at] = [one[at], other[at]].filter_map(result => result).min()
  }

  better
}

// What happens to the file before a finish.
type Meddling = left_alone | removed | replaced(Results)

type Rounds = List<(Meddling, OverPar)> where it.size <= 4

table Fault    | reason: Str {
  full_disk    | "the disk is full"
  failing_disk | "the system reported an error"
  is_folder    | "it's a folder"
  cut_short    | "must be JSON, but ends too soon"
  from_later   | "isn't known to this version"
}

type NameSize = Size where 1 <= it <= 60

// Ways for a file to have something in it that isn't scores.
type Damage =
  | cut_short(Results, at: u8)
  | followed_by(Results, List<u8>)
  | blank(u8)
  | other_json(u8)

fn Damage.contents(self) -> List<u8> {
  match self {
    :cut_short(results, at) => {
      whole = json.encode(scores_of(results)).into_bytes()
      copy whole[..1 + at % (whole.size - 1)]
    }
    :followed_by(results, junk) => concat([json.encode(scores_of(results)), junk, "x"])
    :blank(choice) => copy ["\n", " ", "\0", "\u{feff}"][choice % 4].bytes
    :other_json(choice) => {
      wrong = ["null", "[]", `{"medals":3}`, `{"best_by_yard":{"Easy 1":-1}}`]
      copy wrong[choice % wrong.size].bytes
    }
  }
}

type Remedy = ignored | removed | emptied | mended

// ---- What a finish saves

test "a score that has been shown survives a power cut" with scenarios {
  on_machine(() => {
    press(start_game(), "\r" + in_three, "Best 3")
    power_loss()

    // The next run starts at the first yard that hasn't been finished.
    again = start_game()
    press(again, "", "▶ 2  Creamery Spur")
    press(again, "^\r", "Best 3")
    expect quit(again) == 0
  })
}

test "going back to an earlier, worse finish leaves the saved best alone" with scenarios {
  on_machine(() => {
    game = start_game()
    press(game, "\r2>cucu<1>c", "Best 3")
    press(game, "r" + in_two, "Couplings 2   Par 2   Best 2")
    press(game, "z".repeat(9), "Couplings 3   Par 2   Best 2")
    expect quit(game) == 0 and saved_best("Primrose Halt") == 2
  })
}

test "the score of a yard that this version doesn't have is kept" with scenarios {
  on_machine([(saved_at, `{"best_by_yard":{"Old Wharf":7}}`)], () => {
    game = start_game()
    press(game, "\r" + in_two, "Best 2")
    expect quit(game) == 0 and saved_best("Old Wharf") == 7 and saved_best("Primrose Halt") == 2
  })
}

test "a fresh yard's best is saved beside the scores from before there were any" with scenarios {
  on_machine([(saved_at, `{"best_by_yard":{"Primrose Halt":2}}`)], () => {
    game = start_game()
    press(game, "f\r" + hinted_keys(:easy), "Best 3")
    expect quit(game) == 0 and saved_best("Easy 1") == 3 and saved_best("Primrose Halt") == 2

    again = start_game()
    press(again, "", "1 of 12 at par")
    press(again, "f", "▶ Easy 2 ")
    press(again, "<", "▶ Easy 1 ")
    expect entries(screen(again))[0] == "▶ Easy 1 Par 3 Best 3 ★ 1 of 999 at par"
  })
}

test "looking at a finish or its replay doesn't save again, but coming back to it does"
    with scenarios {
  on_machine(() => {
    game = start_game()
    press(game, "\r" + in_two, "Best 2")
    remove_file(saved_at)
    press(game, "hc?", "How to play")
    press(game, "?s >", "Move 1 of 8")
    press(game, "s", "n next yard")
    expect read_file(saved_at) is none

    press(game, each("zc", "rz"), "that's par")
    expect becomes_true(5s, () => saved_best("Primrose Halt") == 2)
  })
}

test "a file of no bytes counts as no scores, and is saved over" with scenarios {
  on_machine([(saved_at, "")], () => {
    game = start_game()
    expect not screen(game).contains("Can't")
    press(game, "\r" + in_two, "Best 2")
    expect not screen(game).contains("Can't") and quit(game) == 0
    expect listed_best(screen(start_game()), "Primrose Halt") == 2
  })
}

test "a best that was edited to below par is shown and kept, and earns no star" with scenarios {
  on_machine([(saved_at, `{"best_by_yard":{"Primrose Halt":1}}`)], () => {
    game = start_game()
    list = screen(game)
    expect list.contains("▶ 2  Creamery Spur") and not list.contains("★")
    expect listed_best(list, "Primrose Halt") == 1
    press(game, "^\r" + with_a_run(2), "Couplings 2   Par 2   Best 1")
    expect quit(game) == 0 and saved_best("Primrose Halt") == 1
  })
}

test "with no XDG_STATE_HOME, the scores are kept under HOME" with scenarios {
  scenarios.run(program.main, autostart: false, settings: ["HOME=ann"], () => {
    game = start_game()
    press(game, "\r" + with_a_run(2), "Best 2")
    expect quit(game) == 0
    expect read_file("ann/.local/state/freight-yard/scores.json")
      == `{"best_by_yard":{"Primrose Halt":2}}`
  })
}

// ---- Two copies at once

test "two copies that finish at once keep the better score" with scenarios {
  on_machine(() => {
    (first, second) = (start_game(), start_game())
    (first_keys, second_keys) = each((in_two, in_three), (in_three, in_two))
    send(first, "\r" + first_keys)
    send(second, "\r" + second_keys)
    expect quit(first) == 0 and quit(second) == 0
    expect saved_best("Primrose Halt") == 2
  })
}

test "two copies that finish different yards at once keep both scores" with scenarios {
  on_machine(() => {
    (first, second) = (start_game(), start_game())
    simulate(only: [], () => {
      send(first, "\r" + in_two + "q")
      send(second, "_\r" + creamery_spur_in_three + "q")
      expect first.wait_for_exit(1m) == 0 and second.wait_for_exit(1m) == 0
    })

    expect saved_best("Primrose Halt") == 2 and saved_best("Creamery Spur") == 3
  })
}

test "two copies that finish fresh yards at once keep both, and a third starts after them"
    with scenarios {
  set_time_limit(120s)
  on_machine(() => {
    (first, second) = (start_game(), start_game())
    send(first, "f\r" + hinted_keys(:easy))
    send(second, "f_\r" + hinted_keys(:medium))
    expect quit(first) == 0 and quit(second) == 0

    third = start_game()
    press(third, "f", "Hard 1 ")
    expect entries(screen(third)) == [
      "▶ Easy 2 Par 4 Best - 1 of 999 at par",
      "Medium 2 Par 7 Best - 1 of 999 at par",
      "Hard 1 Par 9 Best - 0 of 999 at par",
    ]
  })
}

test "a worse finish isn't shown as the best, after another copy has made par" with scenarios {
  on_machine(() => {
    (first, second) = (start_game(), start_game())
    press(first, "\r" + in_two, "Best 2")
    press(second, "\r" + in_three, "Couplings 3   Par 2   Best 2")
  })
}

// ---- A file that changes during a game

test "scores that were put back during a game are shown once it has saved" with scenarios {
  on_machine([(saved_at, `{"best_by`)], () => {
    game = start_game()
    press(game, "", mend_it)
    write_file(saved_at, `{"best_by_yard":{"Primrose Halt":2,"Creamery Spur":3}}`)
    press(game, "\r" + in_three, "Couplings 3   Par 2   Best 2")
    press(game, "y", "2 of 12 at par")
  })
}

test "scores that a save brings in show on the fresh yards, but move no number" with scenarios {
  set_time_limit(120s)
  on_machine(() => {
    game = start_game()
    write_file(saved_at, `{"best_by_yard":{"Medium 1":6}}`)
    press(game, "\r" + in_two + "yf", "Hard 1 ")
    expect entries(screen(game))[1] == "Medium 1 Par 6 Best 6 ★ 1 of 999 at par"
  })
}

test "a finish that matches the best is saved over an older file that was put back" with scenarios {
  on_machine(() => {
    game = start_game()
    press(game, "\r" + in_three, "Best 3")
    press(game, "y", "0 of 12 at par")
    older = read_file(saved_at) else panic("it was saved")
    press(game, "\r" + in_two, "Best 2")
    press(game, "y", "1 of 12 at par")
    write_file(saved_at, older)

    press(game, "\r" + in_two, "Couplings 2   Par 2   Best 2")
    expect saved_best("Primrose Halt") == 2 and not screen(game).contains("Can't")
    expect quit(game) == 0

    list = screen(start_game())
    expect listed_best(list, "Primrose Halt") == 2 and list.contains("★")
  })
}

test "a finish that misses the best saves every best, after the file was deleted" with scenarios {
  on_machine(() => {
    game = start_game()
    press(game, "\r" + in_two, "Best 2")
    press(game, "yf\r" + easy_1_in_three, "Couplings 3   Par 3   Best 3")
    press(game, "yy", "1 of 12 at par")
    remove_file(saved_at)

    press(game, "\r" + in_three, "Couplings 3   Par 2   Best 2")
    expect saved_best("Primrose Halt") == 2 and saved_best("Easy 1") == 3
  })
}

// With no `at_start`, the file is damaged when the game starts.
test "after a save, the list and the file both have the best of every score" (
  at_start: Results?,
  meanwhile: Results,
  makes_par: Bool,
) with scenarios {
  set_time_limit(120s)

  // The first yard starts unfinished, so it's selected, and finishing it leads to a save.
  var loaded: Results = at_start else [none; 4]
  loaded[0] = none
  played: Results = [if makes_par { 0 } else { 1 }, none, none, none]
  contents = if at_start is none { "damaged" } else { json.encode(scores_of(loaded)) }
  on_machine([(saved_at, contents.bytes)], () => {
    game = start_game()
    write_file(saved_at, json.encode(scores_of(meanwhile)))
    press(game, "\r" + (if makes_par { in_two } else { in_three }) + "y", "of 12 at par")
    expect becomes_true(5s, () => listed_best(screen(game), "Primrose Halt") is not none)

    list = screen(game)
    expect not list.contains("Can't")
    for at, level in levels.all[..4] {
      over_par = [loaded[at], meanwhile[at], played[at]].filter_map(result => result).min()
      best = over_par.map(extra => level.par + extra)
      expect saved_best(level.name) == best and listed_best(list, level.name) == best
    }
  })
}

test "whatever has become of the file, each finish leaves it with the best of every score" (
  rounds: Rounds,
) with scenarios {
  set_time_limit(120s)
  on_machine(() => {
    game = start_game()
    var bests: Results = [none; 4]
    for (meddling, extra) in rounds {
      match meddling {
        :left_alone => {}
        :removed => if read_file(saved_at) is not none { remove_file(saved_at) }
        :replaced(results) => {
          write_file(saved_at, json.encode(scores_of(results)))
          bests = better_of(bests, results)
        }
      }

      bests = better_of(bests, [extra, none, none, none])
      best = scores_of(bests).best("Primrose Halt") else panic("it was just finished")
      keys = "\r" + with_a_run(2 + extra)
      press(game, keys, "Couplings {2 + extra}   Par 2   Best {best}")
      expect read_file(saved_at).map(saved => json.decode_saved<Scores>(saved)) == scores_of(bests)
      expect not screen(game).contains("Can't")
      press(game, "y", "of 12 at par")
    }
  })
}

// ---- A disk that fails

test "a save that failed is tried again on quitting" with scenarios {
  on_machine(() => {
    game = start_game()
    set_disk_fault(:full)
    press(game, "\r" + in_two, "Can't save your scores")
    set_disk_fault(:ok)
    expect quit(game) == 0 and saved_best("Primrose Halt") == 2
  })
}

test "once a folder in the file's place is removed, even Ctrl-C saves the scores" with scenarios {
  on_machine(() => {
    main_host().edit_disk(disk => { disk.folders[saved_at] = true })
    game = start_game()
    press(game, "", "Can't read your scores: it's a folder")
    press(game, "\r" + with_a_run(2), "Can't save your scores: it's a folder")
    main_host().edit_disk(disk => { _ = disk.folders.swap_remove(saved_at) })
    send(game, ctrl_c)
    expect game.wait_for_exit(5s) == 130 and saved_best("Primrose Halt") == 2
  })
}

test "the warning says that the disk is full, with the scores in their usual place" with scenarios {
  on_machine(state_folder: "home/annabel/.local/state", () => {
    game = start_game()
    set_disk_fault(:full)
    press(game, "\r" + in_two, "the disk is full")
  })
}

test "whatever fails during a save, the file has the old scores or the new ones" with scenarios {
  on_machine([(saved_at, `{"best_by_yard":{"Old Wharf":7,"Primrose Halt":3}}`)], () => {
    game = start_game()
    (shown, exit_code) = simulate(() => {
      send(game, "^\r" + in_two)
      _ = becomes_true(5s, () => screen(game).contains("Best 2"))
      (screen(game), quit(game))
    })

    power_loss()
    expect saved_best("Old Wharf") == 7

    // A fault that ends the key's handler takes back the finishing move, and then there's no score.
    if shown.contains("Best 2") and (exit_code == 0 or not shown.contains("Can't save")) {
      expect saved_best("Primrose Halt") == 2
    } else {
      expect saved_best("Primrose Halt") is some(2 | 3)
    }
  })
}

test "whatever goes wrong and wherever the scores are, the player is told why and where" (
  name_size: NameSize,
  has_wide_name: Bool,
) with scenarios {
  set_time_limit(120s)
  fault = each(Fault.all)
  state_folder = "home/{(if has_wide_name { "林" } else { "a" }).repeat(name_size)}/.local/state"
  folder = "{state_folder}/freight-yard"
  (file, below_file) = ("{folder}/scores.json", "{folder}/scores.json/notes")
  files: List<(Str, [u8])> = match fault {
    :full_disk | :failing_disk => []
    :is_folder => [(below_file, "")]
    :cut_short => [(file, `{"best_by`)]
    :from_later => [(file, `{"best_by_yard":{},"medals":3}`)]
  }

  on_machine(files, state_folder, () => {
    game = start_game()
    match fault {
      :full_disk => set_disk_fault(:full)
      :failing_disk => set_disk_fault(:error, checks_next_run: false)
      :is_folder => press(game, "", "Can't read your scores: {fault.reason}")
      :cut_short | :from_later => press(game, "", fault.reason)
    }

    press(game, "\r" + in_two, "Best 2")
    is_damaged = fault is :cut_short | :from_later
    expect screen(game).contains(if is_damaged { mend_it } else { "Can't save your scores: " })
    expect screen(game).contains(fault.reason)
    expect quit(game) == 1 and parting_words(game).contains(fault.reason)
    expect parting_words(game).contains(if files.is_empty() { folder } else { file })
  })
}

// ---- A damaged file

test "a damaged file is reported and left alone, and the game can still be played" with scenarios {
  on_machine([(saved_at, "shopping list")], () => {
    game = start_game()
    press(game, "", mend_it)
    press(game, "\r" + in_two, "Best 2")
    expect screen(game).contains(mend_it)
    expect quit(game) == 1 and read_file(saved_at) == "shopping list"
  })
}

test "the player is told which file is damaged" with scenarios {
  on_machine([(saved_at, "\n")], () => {
    game = start_game()
    expect quit(game) == 0 and parting_words(game).contains(saved_at)
  })
}

test "the player is told to mend or remove a damaged file, and then quitting saves" with scenarios {
  damaged = `{"best_by_yard":{"`
  on_machine([(saved_at, damaged)], () => {
    game = start_game()
    warning = mend_it + "must be JSON, but ends too soon"
    expect screen(game).lines()[22].starts_with(warning)
    press(game, "\r" + in_two, "Best 2")
    expect screen(game).lines()[21].starts_with(warning) and read_file(saved_at) == damaged

    remove_file(saved_at)
    expect quit(game) == 0
    expect listed_best(screen(start_game()), "Primrose Halt") == 2
  })
}

test "a player who has mended the file isn't told to on quitting, even with no finish"
    with scenarios {
  on_machine([(saved_at, `{"best_by`)], () => {
    game = start_game()
    mended = `{"best_by_yard": {"Old Wharf": 7}}`
    write_file(saved_at, mended)
    expect quit(game) == 0 and not parting_words(game).contains("Can't")
    expect read_file(saved_at) == mended
  })
}

test "any damaged file is kept and has advice, and once that's taken, the run's bests are saved" (
  damage: Damage,
  is_there_at_start: Bool,
  remedy: Remedy,
  finishes_again: Bool,
) with scenarios {
  set_time_limit(120s)
  contents = damage.contents()
  on_machine(if is_there_at_start { [(saved_at, contents[..])] } else { [] }, () => {
    game = start_game()
    expect screen(game).contains(mend_it) == is_there_at_start
    write_file(saved_at, contents)
    press(game, "\r" + in_two, "Best 2")
    expect screen(game).contains(mend_it)
    press(game, "yf", "Hard 1 ")
    expect screen(game).contains(mend_it) and read_file_bytes(saved_at) == contents

    match remedy {
      :ignored => {}
      :removed => remove_file(saved_at)
      :emptied => write_file(saved_at, "")
      :mended => write_file(saved_at, `{"best_by_yard":{"Old Wharf":7}}`)
    }

    if finishes_again {
      press(game, "\r" + easy_1_in_three, "Best 3")
      expect screen(game).contains(mend_it) == (remedy is :ignored)
      expect remedy is :ignored or (saved_best("Primrose Halt") == 2 and saved_best("Easy 1") == 3)
    }

    if remedy is :ignored {
      expect quit(game) == 1 and read_file_bytes(saved_at) == contents
      expect parting_words(game).contains(mend_it) and parting_words(game).contains(saved_at)
    } else {
      expect quit(game) == 0 and not parting_words(game).contains("Can't")
      expect saved_best("Primrose Halt") == 2
      expect (saved_best("Old Wharf") == 7) == (remedy is :mended)
    }
  })
}
