# Freight Yard Sorting

A shunting puzzle for the terminal. With one engine, a short lead and a few dead-end sidings, couple
up the departing train in the order that's shown. Every coupling counts against par, which is the
fewest that can do it. There are twelve yards, with pars from 2 to 11, and then 999 fresh yards in
each of three grades.

```
                                                       ▄▄█▄▄
                                                       ██V██▐ [1]
                                       ╭──┴─────┴─────┴o───o▟ 1 of 3
                                     ╭─╯
                                  ╭──╯
●                     █ ▄ █▜ ▗▄▆▄▖╯                    ▗▄▆▄▖   ▄   ╞═╪═╡
│                    ▟██████━▜█C█▛━██·██   ██·██ ██·██ ▜█C█▛ ▐█T█▌ ██L██▐ [2]
═════════╧═════╧═════◢o═O═OO═o═══o═o═══o══╧o═══o╧o═══o╧o═══o╧o═══o╧o═══o▟ 5 of 5
  lead holds 3              ╰──╮
                               ╰──╮
                                  ╰──╮
                                     ╰─╮                    ▐ [3]
                                       ╰──┴─────┴─────┴─────▟ 0 of 3
```

## Playing

    stet build
    tmp/main

It needs a UTF-8 terminal of at least 80 by 22, and the yard grows to fill a larger one. A smaller one
shows a notice, and takes only `q` and Ctrl-C.

| Key | What it does |
|-|-|
| `1` to `4`, `↑` `↓` | On the lead, throw the switches for a siding |
| `1` to `4` | From a siding, run the train to another |
| `→`, `←` | Push in, and pull back out |
| `c` | Couple to all the cars that stand in the siding. Only this counts |
| `u` | Uncouple the last car, and leave it in the siding |
| `z`, `r` | Undo, and restart. Undo takes back a restart too |
| `h` | Show the next move toward the best finish from here |
| `s`, `n` | After a finish, watch the solver's route, or go to the next yard |
| `y`, `?`, `q` | Go back to choose a yard, show the rules, and quit |

To make par in the first yard, press `Enter` to open it, and then `2` `→` `c` `u` `1` `c`.

That `1` is a run, which does the work of `←` `1` `→`. It's free, it couples nothing and leaves
nothing behind, and one `z` takes it back. The train still has to fit the lead. Hints and the replay
go by single moves.

A yard that you leave unfinished is listed as "in play", and is there as you left it until you quit.
While any yard is in play, `q` asks first, and a second `q` quits. Ctrl-C never asks.
Best scores are kept in `freight-yard/scores.json`, under `$XDG_STATE_HOME` or `~/.local/state`.
If that file is damaged, the game leaves it alone and warns you. Mend or remove it, and your next
finish, or quitting, saves your bests.

### Fresh yards

Press `f` on the list of yards. A grade and a number, such as "Medium 42", give the same yard on any
machine, so you can come back to it or give it to a friend. Easy has pars 3 to 5, Medium 6 to 8 and
Hard 9 to 11, and par goes round with the number.

| Key | What it does |
|-|-|
| `↑` `↓` | Choose the grade |
| `←` `→` | Step its number by one |
| `0` to `9`, `Backspace` | Type a number from 1 to 999, and take back a digit |
| `Enter` | Open the yard |
| `Esc`, `y` | Go back to the list |

So `f` `↓` `4` `2` `Enter` opens Medium 42. It plays like the twelve, and has its own best score. `n`
goes on to the next number after a finish, and `y` comes back to this screen, which shows how many
of each grade you've finished at par, and which are in play.

## How sure it is

Before a yard opens, the solver works through every position that you can get into, and checks that
you could still finish from each.

**Proved,** for any yard that passes that check:

*Moves*
- No move makes cars pass through each other, vanish or appear.
- No siding is left with more cars than it holds, and no train pulls out onto a lead that's too
  short. A train may still push into a full siding. The finished train leaves straight from its
  siding, so it may be longer than the lead.
- A move is refused exactly when the rules in src/rulebook.stet forbid it, and then neither the cars
  nor the count of couplings change. The reason is about that move, and is true while it's on show.
- A run keeps those rules too. It ends where pulling out, throwing the switches and pushing in
  would, and never changes the count, the train's cars or those in any siding.
- One undo takes back one move, run or restart, and leaves the cars, the count and all that can
  still be undone as they were before it. A restart with no moves to clear changes none of those.

*Par and hints*
- The par of the open yard can be matched by the player's own moves, and can't be beaten.
- There's a hint until the yard is finished. Following the hints makes no refused move, never goes
  round in a circle, and finishes with the fewest couplings that are still possible. No hint is a run.
- No hint takes back the one before it. From any position, the hints aim at one siding and one length
  of train until you pull out or finish, and the train then has that length. They don't send it
  straight back into that siding.
- A hint is only on show in the position that it's for. Its total is the couplings made so far plus
  the fewest that can finish from there.
- The replay follows a route that finishes the open yard at par, and leaves the player's game alone.
- All of that holds through undo, restart and replay.
- A fresh yard starts with the engine alone on the lead, and the par that goes with its number can
  be matched and can't be beaten.

*Attempts*
- The yard that opens is the one that's selected on the list, or has the grade and number that are
  selected on the Fresh yards screen.
- Leaving or opening a yard loses no unfinished attempt, and each comes back as it was left. Until
  you quit, no key changes the attempt at any yard but the open one.
- While the game sees a terminal smaller than 80 by 22, no key changes an attempt or a score.
- In one that's large enough, `q` loses no attempt unless the game is already asking whether to quit.
  Neither asking nor declining changes an attempt or a score.

*Scores*
- When you finish a yard, its best in the running game becomes the lower of your count and its
  earlier best. No other score changes, except that a save can bring in better ones from the file.
- Every finish is marked for saving, whatever its count, and no other key is. That it then reaches
  the disk is only tested.
- What a save writes has the better of the file's score and yours, for every yard. A save writes
  nothing over a file that it can't read, and takes one of no bytes to have no scores. No other code
  writes a file.

*The picture,* at any size and in any frame of a move
- Each standing car that's drawn is in its place on its own siding's row.
- The engine and its cars are never drawn into or beyond the cars that they face, nor over those on
  another track. This is about where each vehicle is put, and takes its picture to fit its space.

**Only tested:**
- That each of the twelve yards passes the solver's check, and that the list shows the solver's par
  for it.
- That every grade and number can be dealt, and gives the yard that it always has. A test deals all
  2,997, and checks that they differ from each other and from the twelve, and keep to their limits.
- That no two yards share a name. Scores go by name, so that's what keeps their bests apart.
- That fresh yards open within two seconds, and that fifty in play take under 250 MB. Both are
  measured on Hard 1 to 50 alone.
- That the Fresh yards screen has the right numbers, pars, bests and counts, and takes typing rightly.
- That each key makes the right move, and that the screens print the proved numbers and put reasons
  and hints into the right words. Generated sessions are compared with a logbook of the moves.
- That the list says "in play" on the right rows, and the Fresh yards screen of the right numbers.
- That the question about quitting is on show while it's being asked, with the right number of yards,
  that any other key takes it away, and that `q` quits at once with none in play.
- That keys go by the terminal's latest size, and that while it's too small, `q` and Ctrl-C quit and
  no other key has any effect, then or later.
- That the picture shows every car, with the train in order on the track that's set. Each frame of
  a move is read back from its characters. While a train departs, only its order and the spares are
  checked.
- That every track is joined up, however the switches are set.
- That every yard fits the terminal, with the right order above it.
- That scores are loaded, and that a finish is saved and lasts, including through a crash, a power
  cut, a failing disk, two games at once and a file that's replaced or removed in play. After a save,
  the list agrees with the file.
- That a warning about the scores says what's wrong, and where. For a damaged file it says what to
  do, and once that's done, the run's bests are saved.

## The code

| In src/ | What it has |
|-|-|
| yard, rulebook, game | The moves, the same rules as the claims state them, restart and undo |
| solver | Par, hints and routes |
| lower_bound, upper_bound, hint_proof | The proofs that par can't be beaten, that it can be matched, and that the hints get there and agree with each other |
| levels | The twelve yards |
| grades, dealer | The fresh yards: their names and pars, and their tracks and cars |
| app, picker, play, replay, motion, scores | The state of the program |
| view, \*_screen, words | The keys, the screens and the messages |
| scene, track_plan, rolling_stock, scenery, paint | The pictures |
| clearance | The proof that a train keeps clear of the other sidings |
| main, score_file | The terminal and the disk |
