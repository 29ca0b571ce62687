# Notes

## Open questions
- **What counts as one coupling?** The spec doesn't say. Here it's one press of the couple key,
  which hooks on every car that's standing in that siding. Uncoupling is free, and cars that are
  left in a siding join those already there at no cost.
- **May a train push into a siding that's full?** Here it may, as on a real railway, or nothing
  could ever be fetched from one. It stops against the standing cars, with the engine and what
  doesn't fit still out on the switches. What's limited is the cars that are left in a siding, and
  the cars that are pulled back onto the lead.
- **Does a hint spoil a score?** Here it doesn't.

## Rules that must always hold
1. Par is the fewest couplings that can finish the yard. I can always match it, and never beat it.
2. If I follow the hints, I finish with the fewest couplings that are still possible from where my
   cars stand.
3. Cars never pass through each other, vanish or appear.
4. No siding is left with more cars than it holds, and the lead never takes more than it holds.
5. A move that's refused changes nothing, costs nothing, and tells me why.
6. Undo is free: it puts back the cars and the count exactly as they were.
7. My best score for a yard is kept, and is only ever replaced by a better one.
