// How to play.
import extra/tui { Frame }
import ./footer
import ./paint

const rules = """
  Couple the departing train behind the engine, in the order shown and with
  nothing else, and it leaves. Gray cars marked · are spares, which stay.

  Every coupling counts one, and everything else is free. Par is the fewest
  couplings that can do it. You can push into a full siding to fetch cars, but
  you can't leave more there than it holds, or pull more than the lead holds.
  """

const keys = [
  ("1-4 ↑ ↓", "Throw the switches for a siding, while the engine is on the lead"),
  ("1-4", "From a siding, run the train to another, if it fits the lead"),
  ("→", "Push in, as far as the standing cars or the buffer stop"),
  ("c", "Couple to all the cars that stand in the siding"),
  ("u", "Uncouple the last car, and leave it in the siding"),
  ("←", "Pull back out onto the lead"),
  ("z", "Undo a move and its coupling, or take back a restart"),
  ("h", "Show the next move toward the best finish from here"),
  ("r", "Restart the yard"),
  ("y Esc", "Go to the list of yards, or from a fresh yard, choose another"),
  ("f", "On the list, choose from the fresh yards, by grade and number"),
]

pub fn draw(edit frame: Frame) {
  paint.title_bar(edit frame, "How to play", "")
  lines = rules.lines()
  left = (frame.columns - 76) / 2
  top = (frame.rows - lines.size - keys.size - 1) / 2
  for at, line in lines { frame.put(left, top + at, line, paint.plain) }
  for at, (key, action) in keys {
    row = top + lines.size + 1 + at
    frame.put(left, row, key, paint.advice)
    frame.put(left + 10, row, action, paint.plain)
  }

  footer.draw(edit frame, [[("Esc", "back"), ("q", "quit")]])
}
