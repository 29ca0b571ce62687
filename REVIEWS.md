# Reviews

## 2027-01-06, of ae68367

One small bug, in saving scores. None found in the moves, runs, undo, par, hints or the replay.

### Bug: a finish isn't saved, with no warning, after the score file is replaced during a game

- **Input.** Start with no scores, and keep the game running throughout.
  1. Finish Primrose Halt in 3, by `Enter` `2` `→` `c` `u` `c` `u` `1` `c` `y`. Copy scores.json.
  2. Finish it in 2, by `Enter` `2` `→` `c` `u` `1` `c` `y`.
  3. Put the copy back, as a restore or a sync between machines might.
  4. Finish it in 2 again, press `q`, and start the game again.
- **Right answer.** Best 2, with its star, or else a warning that it wasn't saved. The last finish
  came after the file was replaced, and NOTES.md says "A score is saved as soon as its yard is
  finished. If that fails, the game says so", and in rule 7 that a best is kept.
- **What it did.** It showed "Best 2" and no warning, and exited with 0. The file still had 3, and the
  next start listed Best 3, with no star. If step 3 deletes the file instead, as a player who wants
  to start over might, step 4 saves nothing and the next start has no best.

### What was tried, in the built program

- **Play.** All twelve yards and 48 fresh ones (every design, and each grade's 1 and 999), at sizes
  from 80 by 22 to 240 by 67. Each was read off the screen and solved by a separate search over
  the player's moves. Then came up to 240 random moves, runs, undos, restarts and visits to the
  menu, the hints to the finish, and the replay. Pars, counts, hint totals and saved bests all agreed.
- **Runs.** The ticket's seven cases, a train that's too long, undo back through a finish, and
  10,000 runs followed by 10,000 undos.
- **The terminal.** Sizes from 0 by 0 to 600 by 200, and keys while it's too small, in the help and in
  the replay. Modified and function keys, a paste, bad UTF-8, Ctrl-Z just after a run, and no terminal.
- **Scores.** Files that were empty, cut short, doubled, or had unknown or repeated names, and one
  with all 2,997 fresh bests. Links to the file and to its folder, and odd or missing `$HOME` and
  `$XDG_STATE_HOME`. The file or the folder removed or replaced in play, and four games finishing at
  once. Quitting in the same burst of keys as a finish. A failed save was made good on `q`, Ctrl-C,
  SIGTERM, SIGHUP and a closed terminal.
- **Size.** All 999 Hard yards in play at once. The slowest opened in 0.1 s.

### Gaps for the owner to decide

These look deliberate, and aren't counted as bugs.

- `q` drops every yard that's in play, at once and without asking. It's next to `1` and `2`, which
  runs have made the busiest keys.
- Once the score file is damaged, or just empty, no score is saved until the player mends or removes
  it. The game warns, but doesn't say what to do, and that session's scores are lost on quitting.
- A score file that links outside its folder is refused too. The screen says only "access is denied",
  and the link is mentioned only after quitting.
- A train may run into a full siding and stand out over the switches, as in the ticket's case 7. So
  SPEC.md's "never overfill a track" holds for the cars that are left in a siding, and for the lead.
- Each Hard yard in play keeps about 1 MB, with no limit: 55 MB for 50, and 940 MB for all 999.
