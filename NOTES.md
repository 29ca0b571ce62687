# Notes

## Open questions
- **What counts as one coupling?** The spec doesn't say. Here it's one press of the couple key,
  which hooks on every car that's standing in that siding. Uncoupling is free, and cars that are
  left in a siding join those already there at no cost.
- **May a train push into a siding that's full?** Here it may, as on a real railway, or nothing
  could ever be fetched from one. It stops against the standing cars, with the engine and what
  doesn't fit still out on the switches. What's limited is the cars that are left in a siding, and
  the cars that are pulled back onto the lead.
- **Does a hint spoil a score?** Here it doesn't.

## Rules that must always hold
1. Par is the fewest couplings that can finish the yard. I can always match it, and never beat it.
2. If I follow the hints, I finish with the fewest couplings that are still possible from where my
   cars stand.
3. Cars never pass through each other, vanish or appear, in the yard or on the screen.
4. No siding is left with more cars than it holds, and the lead never takes more than it holds.
5. A move that's refused changes nothing, costs nothing, and gives me a reason that's true.
6. Undo is free: it puts back the cars and the count exactly as they were.
7. My best score for a yard is kept, and is only ever replaced by a better one.

## Other rules
- A yard is finished the moment that the engine has the ordered cars and no others, even in a
  siding. The departing train may be longer than the lead. Spares can be left anywhere.
- Cars of one kind are interchangeable, and so are all the spares.
- Cars can't be left on the lead, and the switches can only be thrown while the train is on it.
- After a finish, moves are refused, but undo still works, and the score stands.
- A restart can't be undone.
- Every yard is open from the start, and the list begins at the first that hasn't been finished.
- The last yard that was left unfinished is kept until the program quits. It isn't saved.
- A score is saved as soon as its yard is finished. If that fails, the game says so and goes on. It
  tries again on quitting, and exits with 1 if that fails too.
- Scores that another copy of the game has saved, or that were put back in the file, show after
  this game's next save, or its next start.
- A score file that can't be read is reported, and is never overwritten.
- A warning about the scores gives the reason and then the place. If it still stands on quitting,
  it's printed in full. A file that couldn't be read doesn't by itself change the exit code.
