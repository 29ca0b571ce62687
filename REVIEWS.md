# Reviews

## 2027-01-06, of ae68367

One small bug, in saving scores. None found in the moves, runs, undo, par, hints or the replay.

### Bug: a finish isn't saved, with no warning, after the score file is replaced during a game

- **Input.** Start with no scores, and keep the game running throughout.
  1. Finish Primrose Halt in 3, by `Enter` `2` `→` `c` `u` `c` `u` `1` `c` `y`. Copy scores.json.
  2. Finish it in 2, by `Enter` `2` `→` `c` `u` `1` `c` `y`.
  3. Put the copy back, as a restore or a sync between machines might.
  4. Finish it in 2 again, press `q`, and start the game again.
- **Right answer.** Best 2, with its star, or else a warning that it wasn't saved. The last finish
  came after the file was replaced, and NOTES.md says "A score is saved as soon as its yard is
  finished. If that fails, the game says so", and in rule 7 that a best is kept.
- **What it did.** It showed "Best 2" and no warning, and exited with 0. The file still had 3, and the
  next start listed Best 3, with no star. If step 3 deletes the file instead, as a player who wants
  to start over might, step 4 saves nothing and the next start has no best.

### What was tried, in the built program

- **Play.** All twelve yards and 48 fresh ones (every design, and each grade's 1 and 999), at sizes
  from 80 by 22 to 240 by 67. Each was read off the screen and solved by a separate search over
  the player's moves. Then came up to 240 random moves, runs, undos, restarts and visits to the
  menu, the hints to the finish, and the replay. Pars, counts, hint totals and saved bests all agreed.
- **Runs.** The ticket's seven cases, a train that's too long, undo back through a finish, and
  10,000 runs followed by 10,000 undos.
- **The terminal.** Sizes from 0 by 0 to 600 by 200, and keys while it's too small, in the help and in
  the replay. Modified and function keys, a paste, bad UTF-8, Ctrl-Z just after a run, and no terminal.
- **Scores.** Files that were empty, cut short, doubled, or had unknown or repeated names, and one
  with all 2,997 fresh bests. Links to the file and to its folder, and odd or missing `$HOME` and
  `$XDG_STATE_HOME`. The file or the folder removed or replaced in play, and four games finishing at
  once. Quitting in the same burst of keys as a finish. A failed save was made good on `q`, Ctrl-C,
  SIGTERM, SIGHUP and a closed terminal.
- **Size.** All 999 Hard yards in play at once. The slowest opened in 0.1 s.

### Gaps for the owner to decide

These look deliberate, and aren't counted as bugs.

- `q` drops every yard that's in play, at once and without asking. It's next to `1` and `2`, which
  runs have made the busiest keys.
- Once the score file is damaged, or just empty, no score is saved until the player mends or removes
  it. The game warns, but doesn't say what to do, and that session's scores are lost on quitting.
- A score file that links outside its folder is refused too. The screen says only "access is denied",
  and the link is mentioned only after quitting.
- A train may run into a full siding and stand out over the switches, as in the ticket's case 7. So
  SPEC.md's "never overfill a track" holds for the cars that are left in a siding, and for the lead.
- Each Hard yard in play keeps about 1 MB, with no limit: 55 MB for 50, and 940 MB for all 999.

## 2027-01-06, of 58a1bbf

No new bug. The code hasn't changed since the review above, so its bug and its gaps are still open.

### What was tried, in the built program

- **The Fresh yards screen.** About 18,000 random keys, against a model written from NOTES.md: typing,
  Backspace, wrapping, the help, going on to the next, and the pars, bests, stars and numbers in play.
  The score file agreed at the end.
- **A hint's words.** 639 finishes, mostly from random positions, by doing what each hint says it's
  for ("to leave 2 cars in siding 1") and not by its keys. Each met the hint's total. Then the twelve
  and 300 fresh yards by the hints' keys, comparing each hint with the next.
- **The deals and the picture.** All 2,997 fresh yards were read off the screen and compared. The
  twelve and one of each design were resized in play through 72 sizes, on both sides of the change
  of scale at 110 by 34, with every car and label on show.
- **Timers.** The replay under the help, paused, stepped past each end and in a small terminal. Keys
  in bursts at up to 480 by 135 (7 ms each). An idle screen takes no work.
- **Other terminals.** 229 key codes, from the Linux console, xterm, rxvt, screen, tmux and VT220, and
  an arrow that arrives in two pieces. 16 colors and none. Suspending, resizing, `bg`, `fg` and `kill`
  in tmux. A finish while the terminal takes no output, and then each of five signals.
- **Saving.** A full disk, a failed sync, a limit on file size, another game holding the lock, and
  SIGTERM or SIGHUP in the middle of a save. Each either saved or warned. Files with a byte-order
  mark or wrong types, a folder or a pipe in the file's place, and dangling or looping links.

### Gaps for the owner to decide

None of these breaks a rule in SPEC.md, README.md or NOTES.md.

- **Some fresh yards are the same puzzle.** 366 of them (219 Easy, 100 Medium and 47 Hard) are a lower
  number with its freight repainted and its sidings of equal length swapped. Medium 5 wants `LGBV`
  from `L` and `V·GB·`, and Medium 47 wants `BGTV` from `V·GT·` and `B`. Easy 4 comes back eight
  times, first as 46, 88 and 130.
- **A hint can take back the one before it.** In Easy 27, `2` `→` `c` `h` says "uncouple (u), to leave
  2 cars in siding 2." After one `u`, `h` says "There's nothing more to do in siding 2." Either way
  still makes par. It happens on the hinted route in 24 of the 300, and in none of the twelve.
- **Alt and a character count as Esc and that character.** So Alt-→ in a terminal that sends it as
  Alt-f leaves Primrose Halt for the Fresh yards screen. An arrow whose pieces come 80 ms apart, as on
  a poor link, leaves the yard too. The attempt is kept.
- **The replay is gone once a finished yard is left,** as by one Esc too many. The yard reopens at its
  start, where `s` does nothing and says nothing, so it has to be finished again.
- **A score file is trusted.** An edited best of 1 for Primrose Halt is shown beside Par 2, and a real
  finish at par then never earns its star. A named pipe in the file's place hangs the start.
