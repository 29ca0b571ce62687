// Types into the built program, PROGRAM, on a terminal of its own, and checks what it draws.
//
// Keep this to starting, a key or two and quitting. Test whole screens with a ui.Session.
import exec
import io
import tasks
import extra/tui
import ./driver { down, left, right, start_game, wait_for }

fn main() {
  child = start_game(80, 24)
  terminal = Exec.stream(child, :input) else panic("it has no terminal")
  var screen = tui.Pane.new(80, 24, 0)
  wait_for(terminal, edit screen, "0 of 12 at par")
  terminal.add("\r".bytes)
  wait_for(terminal, edit screen, "Couplings 0")
  terminal.add("2{right}cu{left}1{right}c".bytes)
  wait_for(terminal, edit screen, "2 couplings: that's par")

  // The Inglenook has the most arrangements to settle.
  terminal.add(("y" + down.repeat(6) + "\rh").bytes)
  wait_for(terminal, edit screen, "Couplings 0   Par 7")
  wait_for(terminal, edit screen, "You can still make par.")

  // Easy 1 by runs, with all of its keys sent at once.
  terminal.add("yf\r3{right}c1u2c1c".bytes)
  wait_for(terminal, edit screen, "Couplings 3   Par 3   Best 3")
  terminal.add("q".bytes)

  // Read to the end, since it can't end while the terminal's buffer is full.
  while tasks.limit_waits(10s, () => terminal.next()) is not none {}
  if not exec.wait_for_end(child) is :exited(0) { panic("it didn't end cleanly") }

  saved = io.read_text("state/freight-yard/scores.json")
  if not saved.contains(`"Primrose Halt":2`) { panic("the score wasn't saved: {saved}") }
}
