# Notes

## Open questions
None.

## Rules that must always hold
1. Par is the fewest couplings that can finish the yard. I can always match it, and never beat it.
   That goes for the par of a fresh yard too, on any screen.
2. If I follow the hints, none takes back what an earlier one said, and I finish with the fewest
   couplings that are still possible from where my cars stand.
3. Cars never pass through each other, vanish or appear, in the yard or on the screen.
4. No siding is left with more cars than it holds, and the lead never takes more than it holds.
5. A move that's refused changes nothing, costs nothing, and gives me a reason that's true.
6. Undo is free: it puts back the cars and the count exactly as they were, across restarts and
   visits to other yards.
7. My best score for a yard is kept, and is only ever replaced by a better one.
8. Nothing that I do in one yard, fresh or not, changes my attempt or my best at another.
9. While the terminal is too small, no key changes a yard or a score.
10. A grade and a number always give the same yard, in any run and on any machine, whatever I've
    played before.
11. Wherever I've got to in a yard, I can still finish it.
12. A run to another siding never changes my count of couplings, the cars in my train, or the cars
    that stand in any siding.
13. One undo takes back exactly one run, even after I've visited another yard or taken back a restart.
14. After any finish, the best on my screen is in the score file, or I've been warned.
15. At 80 by 22 or more, a single `q` never loses a yard in play, and declining to quit changes no
    attempt or score.

## Other rules
- One press of the couple key hooks on every car that's standing in that siding, and counts one.
  Uncoupling is free, and cars that are left in a siding join those already there at no cost.
- A train may push into a siding that's full. It stops against the standing cars, with the engine
  and what doesn't fit still out on the switches.
- The departing train may be longer than the lead, since it leaves straight from its siding.
- When a hint says to pick up or leave some cars in a siding, following the hints has done just that
  by the time I pull out or finish. Picking up some of its cars means coupling and leaving the rest.
- Hints don't spoil a score, so following them earns the star for par.
- A yard is finished the moment that the engine has the ordered cars and no others, even in a
  siding. Spares can be left anywhere.
- Cars of one kind are interchangeable, and so are all the spares.
- Cars can't be left on the lead, and `↑` and `↓` only throw the switches while the train is on it.
- While the train is in a siding, another siding's number runs it there, and it ends pushed in. Only
  the push in is shown. The number of its own siding is refused as `→` is there.
- A run goes by way of the lead, so by rule 4 a train that's longer than the lead is refused, as `←`
  is. A finish, a number with no siding and the train's own siding each give their reason first.
- A run is one step for undo. Hints and the replay never use one.
- After a finish, moves are refused, but undo still works, and the score stands.
- A restart is one step for undo, which takes back the moves since it, then the restart, and then
  the moves before it. With no move standing since the start or the last restart, `r` adds no step.
- The count, a hint's total and the score take in only the couplings since the last restart that
  stands.
- Taking back the restart of a finished yard shows that finish again: the train leaves, and the
  result is under "Took back the restart.", unless a warning about the scores needs that row.
- A yard that's unfinished and has something to undo is "in play", and the list or the Fresh yards
  screen says so. Each is kept until the program quits, and reopens as it was left, from there or by
  going on to the next. A yard that's left finished opens at its start, with nothing to undo.
- While any yard is in play, counting the open one, `q` on any screen asks first, on the last row:
  "Quit and lose 1 yard in play? q quits. Any other key stays." A second `q` quits. Any other key only
  takes the question away, even Ctrl-Z. A paste, or a key code that the terminal library doesn't know,
  leaves it showing. A train or a replay that's running goes on meanwhile.
- With no yard in play, `q` quits at once. So do Ctrl-C and signals, at any time.
- While the terminal is too small, `q` and Ctrl-C quit at once, and the notice says that `q` does. Every
  other key is ignored, even Ctrl-Z, and isn't saved up. A replay that's running goes on, and a
  question about quitting is still there afterward.
- Every yard is open from the start, and the list begins at the first that hasn't been finished.
- A fresh yard has two to four sidings, starts with the engine alone on the lead, and fits 80 by 22.
  Its departing train ends with its only van.
- No two yards have the same tracks, standing cars and order, and any ten numbers in a row have at
  least three different sets of tracks.
- A fresh yard opens within two seconds. With fifty Hard yards in play, the game takes under 250 MB.
- A fresh yard plays by all the rules of the twelve, and has its own best, under a name like
  "Medium 42". The list's "of 12 at par" counts only the twelve.
- The Fresh yards screen starts on Easy, with each grade at its lowest number that has no best, or 1
  if all have one. After that only the player moves them, by the keys there or by going on to the
  next yard. Going on from 999 leads back to that screen, at 999.
- There, a leading 0 or a fourth digit changes nothing, and says "Numbers go from 1 to 999." until
  the next key. Backspace takes back a typed digit, and with none left the earlier number returns.
  Any other key ends the typing and keeps the number, even `?` or a key with Ctrl. Backspace then
  does nothing.
- A grade's numbers in play are listed lowest first. If they don't all fit, "…" follows the last
  whole number that does.
- Every finish is saved at once, whether it beats, matches or misses the best. The file then has, for
  every yard, the better of its own score and the running game's. If that fails, the game says so and
  goes on. It tries again on quitting, and exits with 1 if that fails too.
- Keys that only look at a finish or its replay don't save again. Taking back the restart of a
  finished yard counts as a finish, and does.
- Scores that another copy of the game has saved, or that were put back in the file, show after
  this game's next save, or its next start.
- A score file of no bytes counts as no scores, with no warning, and is saved over.
- Any other score file that can't be read is reported, and is never overwritten. If its contents aren't
  scores, even if they're only a blank line, the warning begins "Can't save scores. Mend or remove the
  file:". Once that's done, the next finish, or quitting, saves all of this run's bests.
- A score file that links outside its folder is refused, with a warning, so scores are neither read
  nor saved. Linking the whole folder works.
- A warning about the scores shows on the list, on the Fresh yards screen and after a finish. It gives
  the reason and then the place. If it still stands on quitting, it's printed in full. A file that
  couldn't be read doesn't by itself change the exit code.
