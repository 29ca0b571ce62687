# Notes

## Open questions
None.

## Rules that must always hold
1. Par is the fewest couplings that can finish the yard, fresh or not, on any screen. I can always
   match it, and never beat it.
2. Wherever I've got to in a yard, I can still finish it. If I follow the hints, none takes back what
   an earlier one said, and I finish with the fewest couplings that are still possible.
3. Cars never pass through each other, vanish or appear, in the yard or on the screen.
4. No siding is left with more cars than it holds, and the lead never takes more than it holds.
5. A move that's refused changes nothing, costs nothing, and gives me a reason that's true.
6. A run to another siding never changes my count of couplings, the cars in my train, or the cars
   that stand in any siding.
7. Undo is free. Each one takes back exactly one move, run or restart, and puts back the cars and the
   count as they were, across restarts and visits to other yards.
8. My best score for a yard is kept, and is only ever replaced by a better one. After any finish, the
   best on my screen is in the score file, or I've been warned.
9. Nothing that I do in one yard, fresh or not, changes my attempt or my best at another.
10. While the terminal is smaller than 80 by 22, no key changes a yard or a score.
11. In one that's large enough, a single `q` never loses a yard in play, and declining to quit changes
    no attempt or score.
12. A grade and a number always give the same yard, in any run and on any machine, whatever I've
    played before.

## Other rules

### Keys
- `Space` and `→` on the list do what `Enter` does. In a yard, `Backspace` does what `z` does, `Esc` what
  `y` does, and `Enter` what `n` does.
- The help holds a train or a replay still, and the key that closes it does nothing else.

### Moves
- Cars of one kind are interchangeable, and so are all the spares.
- Cars can't be left on the lead. Those that are left in a siding join the ones there at no cost.
- A train that pushes into a full siding stops against the standing cars, with the engine and what
  doesn't fit still out on the switches.
- A run is shown as just its push in. It's refused, in this order, after a finish, for a number with no
  siding, for the train's own siding (as `→` is there), and for a train that's longer than the lead (as
  `←` is).
- After a finish, moves are refused, but undo still works, and the score stands.

### Undo and hints
- Undo takes back the moves since a restart, then the restart, and then the moves before it. The count,
  a hint's total and the score take in only the couplings since the last restart that stands.
- Taking back the restart of a finished yard counts as a finish. The train leaves again, and the result
  is under "Took back the restart.", unless a warning about the scores needs that row.
- A hint to pick up some of a siding's cars means coupling to them all and leaving the rest.
- Hints don't spoil a score, so following them earns the star. The replay, like them, uses no run.

### Choosing a yard
- Every yard is open from the start, and the list begins at the first that hasn't been finished. Its
  "of 12 at par" counts only the twelve.
- A yard in play reopens as it was left even by going on to the next. One that's left finished opens at
  its start, with nothing to undo.
- A fresh yard has two to four sidings, fits 80 by 22, and opens within two seconds. Its departing train
  ends with its only van. Any ten numbers in a row have at least three different sets of tracks.
- The Fresh yards screen starts on Easy, with each grade at its lowest number that has no best, or 1 if
  all have one. After that only the player moves them, by the keys there or by going on to the next
  yard. Going on from 999 leads back to that screen, at 999.
- There, a leading 0 or a fourth digit changes nothing, and says "Numbers go from 1 to 999." until the
  next key. With no typed digit left, the earlier number returns. Any key but a digit or Backspace ends
  the typing and keeps the number, even `?` or a key with Ctrl, and Backspace then does nothing.
- A grade's numbers in play are listed lowest first. If they don't all fit, "…" follows the last whole
  number that does.

### Quitting, and a small terminal
- The question that `q` asks is on the last row of any screen, and counts the open yard: "Quit and lose 1
  yard in play? q quits. Any other key stays." Any other key only takes it away, even Ctrl-Z. A paste, or
  a key code that the terminal library doesn't know, leaves it showing. Signals never ask.
- A terminal that's too small shows a notice, which says that `q` quits, and it does so at once. A key
  that's ignored there, even Ctrl-Z, isn't saved up, and a question is still there afterward.
- A train or a replay that's running goes on behind the question or the notice.

### Saving
- Every finish is saved at once, whether it beats, matches or misses the best, but looking at a finish
  or its replay doesn't save again. Scores that reached the file some other way show after the next
  save, or the next start.
- If a save fails, the game says so and goes on. It tries again on quitting, and exits with 1 if that
  fails too. A file that couldn't be read doesn't by itself change the exit code.
- A warning about the scores shows on the list, on the Fresh yards screen and after a finish. It gives
  the reason and then the place. If it still stands on quitting, it's printed in full.
- A file of no bytes gets no warning, and is saved over. One with anything else that isn't scores, even
  a blank line, gets a warning that begins "Can't save scores. Mend or remove the file:".
- A score file that links outside its folder is refused, with a warning, so scores are neither read nor
  saved. Linking the whole folder works.
