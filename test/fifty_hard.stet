// Puts Hard 1 to 50 in play in the built program, and checks its speed and its memory.
import tasks
import extra/tui
import ./driver { right, start_game, up, wait_for }

fn main() {
  child = start_game(80, 22)
  terminal = Exec.stream(child, :input) else panic("it has no terminal")
  var screen = tui.Pane.new(80, 22, 0)
  wait_for(terminal, edit screen, "0 of 12 at par")
  terminal.add("f{up}".bytes)
  for number in 1..=50 {
    wait_for(terminal, edit screen, "▶ Hard {number} ")
    pressed = Clock.monotonic()
    terminal.add("\r".bytes)
    wait_for(terminal, edit screen, "Couplings 0   Par {[11, 9, 10][number % 3]}")
    taken = Clock.monotonic() - pressed
    if taken > 2s { panic("Hard {number} took {taken} to open") }
    terminal.add("{right}y{right}".bytes)
  }

  wait_for(terminal, edit screen, "In play: 1, 2, 3,")
  terminal.add("q".bytes)
  wait_for(terminal, edit screen, "Quit and lose 50 yards in play?")
  terminal.add("q".bytes)

  // Read to the end, since it can't end while the terminal's buffer is full.
  while tasks.limit_waits(10s, () => terminal.next()) is not none {}
  _ = Exec.wait_without_reaping(child)
  :ok(_, _, some(peak_bytes)) = Exec.resource_usage(child) else panic("its memory isn't known")
  if peak_bytes >= 250_000_000 { panic("it took {peak_bytes} bytes") }
}
