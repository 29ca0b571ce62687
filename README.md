# Freight Yard Sorting

Freight Yard Sorting is a shunting puzzle for the terminal, for a railway fan with a spare quarter
hour. You have one engine and a jumble of freight cars. Your job is to couple up the departing train
in the order that's shown, with as few couplings as you can. There are twelve yards on the list, and
then 999 fresh yards in each of three grades. This is the first yard:

```
 Primrose Halt                                              Couplings 0   Par 2
                                        █ ▄ █▜ ▗▄▆▄▖ ▄▄█▄▄
                     Departing train:  ▟██████━▜█C█▛━██V██
───────────────────────────────────────◢o─O─OO─o───o─o───o──────────────────────

                                           "                    "

●  █  ▄" █▜                                                      ▄▄▄█▄▄▄
│ ▟████████                               "                      ███V███▐ [1]
══◢o══O══OO╧═══════╧═══════╧════════════════════╧═══════╧═══════╧o═════o▟ 1 of 3
  lead holds 2              ╰───╮
                                ╰───╮ "
                                    ╰───╮        ▗▄▄▆▄▄▖
                                        ╰───╮    ▜██C██▛ ███·███▐ [2]
                                            ╰───┴o─────o┴o─────o▟ 2 of 2

                 "        "
                                                " "
    Fetch the coal from siding 2, leave the spare, and then collect the van.

         1-2 switches   → push in   c couple   u uncouple   ← pull out
            z undo   h hint   r restart   y yards   ? help   q quit
```

- A **siding** is one of the numbered dead-end tracks on the right, where the cars stand. Each holds
  only a few, so `1 of 3` means one car in a siding that holds three.
- The **lead** is the track on the left, where the engine starts. It's the only way from one siding to
  another, and it holds only a few cars behind the engine.
- A **spare** is a gray car marked `·`. The departing train doesn't need it, but it gets in the way.
- **Par** is the fewest couplings that can finish the yard, as found by the game's solver. Every
  coupling counts one, and everything else is free.

You finish the moment that the engine has the ordered cars and no others, even in a siding. The spares
can be left anywhere. A finish at par earns a star.

## Playing

You need a UTF-8 terminal of at least 80 by 22, and the yard grows to fill a larger one. From this
folder, build the game and start it:

    stet build
    tmp/main

Then press these keys to make par in the first yard:

| Press | The game says |
|-|-|
| `Enter` | Fetch the coal from siding 2, leave the spare, and then collect the van. |
| `2` | The switches are set for siding 2. |
| `→` | Pushed into siding 2 with no cars. |
| `c` | Coupled up. The engine has 2 cars. |
| `u` | Left the spare in siding 2. The engine has 1 car. |
| `1` | Ran from siding 2 to siding 1 with 1 car. |
| `c` | Right away! 2 couplings: that's par, and it can't be beaten. |

That `1` is a **run**, which does the work of `←` `1` `→` in one step. The train still has to fit the
lead.

### Keys in a yard

| Key | What it does |
|-|-|
| `1` to `4`, `↑` `↓` | On the lead, these throw the switches for a siding. |
| `1` to `4` | In a siding, these run the train to another. |
| `→`, `←` | These push the train into the siding, and pull it back out. |
| `c` | This couples to all the cars that stand in the siding, and counts one. |
| `u` | This uncouples the last car, and leaves it in the siding. |
| `z`, `r` | These undo a step, and restart the yard. Undo takes back a restart too. |
| `h` | This shows the next move toward the best finish from here. |
| `s`, `n` | After a finish, these replay the solver's route, and open the next yard. |
| `y`, `?`, `q` | These go back to choose a yard, show the rules, and quit. |

You may push into a full siding to fetch its cars, but you can't leave more there than it holds. The
finished train leaves straight from its siding, so it may be longer than the lead.

A yard that you leave unfinished, with something to undo, is listed as **in play**. It's there as you
left it until you quit. While any yard is in play, `q` asks first, and a second `q` quits. Ctrl-C
never asks.

### Fresh yards

Press `f` on the list of yards. A grade and a number, such as "Medium 42", give the same yard on any
machine, so you can come back to it or give it to a friend. Easy has pars 3 to 5, Medium 6 to 8 and
Hard 9 to 11, and par goes round with the number.

| Key | What it does |
|-|-|
| `↑` `↓` | These choose the grade. |
| `←` `→` | These step its number by one. |
| `0` to `9`, `Backspace` | These type a number from 1 to 999, and take back a digit. |
| `Enter` | This opens the yard. |
| `Esc`, `y` | These go back to the list. |

So `f` `↓` `4` `2` `Enter` opens Medium 42. It plays like the twelve, and has its own best score. `n`
goes on to the next number after a finish, and `y` comes back to this screen, which shows how many
of each grade you've finished at par, and which are in play.

### Scores

Your best scores are kept in `freight-yard/scores.json`, under `$XDG_STATE_HOME` or else
`~/.local/state`. If that file is damaged, the game leaves it alone and warns you. Mend or remove it,
and your next finish, or quitting, saves your bests.

## Limits

- Some fresh yards are a lower number repainted, with sidings of equal length swapped.
- Each Hard yard in play keeps about 1 MB of memory.
- The score file is trusted. An edited best below par is shown and earns no star, and a named pipe in
  the file's place hangs the start.
- Alt with a character counts as Esc and that character. An arrow key that arrives in slow pieces
  counts as Esc too. That can take you out of a yard, but your attempt is kept.

## What's proved, and what's only tested

A proof covers every case, and a test covers only those that it tries. Before a yard opens, the solver
works through every position that you can get into, and checks that you could still finish from each.
The proofs hold for any yard that passes that check.

### Moves and undo

These are proved:
- No move makes cars pass through each other, vanish or appear.
- No siding is left with more cars than it holds, and no train pulls out onto a lead that's too short.
- A move is refused exactly when the rules in src/rulebook.stet forbid it, and then neither the cars
  nor the count change. The reason is about that move, and is true while it's on show.
- A run ends where its three single moves would. It never changes the count, the train's cars or
  those in any siding.
- One undo takes back one move, run or restart, and leaves the game as it was before that. A restart
  with no moves to clear leaves the game alone.

It's only tested that each key makes the right move, and that the screens give the right numbers and
words. For that, generated sessions are compared with a logbook of the moves.

### Par, hints and the replay

These are proved, and hold through undo and restart:
- The par of the open yard can be matched by your own moves, and can't be beaten. So can the par that
  goes with a fresh yard's number.
- There's a hint until the yard is finished, and it's only on show in the position that it's for.
- Following the hints finishes with the fewest couplings that are still possible, which is the total
  that they give. They never name a refused move or a run.
- No hint takes back the one before it. The hints aim at one siding and one length of train until you
  pull out or finish with that length, and they don't send you straight back in.
- The replay finishes the open yard at par, and leaves your game alone.

It's only tested that a hint is put into the right words, and that the list shows the solver's par.

### The yards

It's proved that the yard that opens is the one that's selected, and that a fresh yard starts with the
engine alone on the lead.

These are only tested:
- Each of the twelve passes the solver's check.
- All 2,997 fresh yards can be dealt, keep to their limits, and are the yards that they always were.
- No fresh yard is exactly like any other yard, and no two yards share the name that scores go by.
- Hard 1 to 50 each open within two seconds, and take under 250 MB when they're all in play.
- The Fresh yards screen has the right numbers, pars, bests and counts, and takes typing rightly.

### Yards in play, and quitting

These are proved:
- Leaving or opening a yard loses no unfinished attempt, and each comes back as it was left.
- Until you quit, no key changes the attempt at any yard but the open one.
- While the game sees a terminal smaller than 80 by 22, no key changes an attempt or a score.
- In one that's large enough, `q` loses no attempt unless the game is already asking whether to quit.
  Neither asking nor declining changes an attempt or a score.

These are only tested:
- The menus say "in play" of the right yards.
- The question about quitting is on show while it's asked, and has the right number of yards. Any
  other key takes it away, and with no yard in play, `q` quits at once.
- Keys go by the terminal's latest size. While it's too small, `q` and Ctrl-C quit, and no other key
  has any effect, then or later.

### Best scores

These are proved:
- When you finish a yard, its best in the running game becomes the lower of your count and its earlier
  best. No other score changes, except that a save can bring in better ones from the file.
- Every finish is marked for saving, whatever its count, and no other key is.
- What a save writes has the better of the file's score and yours, for every yard. It writes nothing
  over a file that it can't read, and takes one of no bytes to have no scores.
- No other code writes a file.

These are only tested:
- Scores are loaded, and after a save the list agrees with the file.
- A finish reaches the disk and lasts, even through a crash, a power cut, a failing disk, two games at
  once, or a file that's replaced or removed in play.
- A warning says what's wrong and where. For a damaged file it says what to do, and once that's done,
  your bests are saved.

### The picture

These are proved, at any size and in any frame of a move:
- Each standing car that's drawn is in its place on its own siding's row.
- The engine and its cars are never drawn into or beyond the cars that they face, nor over those on
  another track. This is about where each vehicle is put, and takes its picture to fit its space.

These are only tested:
- The picture shows every car, with the train in order on the track that's set. While a train departs,
  only its order and the spares are checked.
- Every track is joined up, however the switches are set.
- Every yard fits the terminal, with the right order above it.

## The code

To check a change, run `stet prove --thorough`, and then `stet test --thorough --scripts`. NOTES.md has
the rules that a change has to keep.

| In src/ | What it has |
|-|-|
| yard, rulebook, game | The moves, the same rules as the claims state them, restart and undo |
| solver | Par, hints and routes |
| lower_bound, upper_bound, hint_proof | The proofs that par can't be beaten, that it can be matched, and that the hints get there and agree with each other |
| levels | The twelve yards |
| grades, dealer | The fresh yards: their names and pars, and their tracks and cars |
| app, picker, play, replay, motion, scores, saving | The state of the program |
| view, \*_screen, footer, words | The keys, the screens and the messages |
| scene, track_plan, rolling_stock, scenery, paint | The pictures |
| clearance | The proof that a train keeps clear of the other sidings |
| main, score_file | The terminal and the disk |

A module's tests are in the .tests file of its name. Subjects that span modules have files of their
own: hints, in_play, quitting, runs, small_terminal and undo. logbook.tests has the model that the
game is compared with, and helpers.tests has the helpers that tests share. The scripts in test/ run
the built program.

The spec functions, the 80 and 22 in the claims, and the tests' models are there to check the code. Keep
them apart from it, however alike they look.
