// These tests run the real main on a fake terminal. Time is simulated, so waiting takes no time.
import sockets { FakeSignals }
import system { FakeDisk, FakeEnv, FakeLog, FakeStdin, FakeStdout }
import unix { FakeTerminal }
import ./helpers { ctrl_c, key_codes }

with Env = FakeEnv { vars: Map.of_pairs([("HOME", "/home/ann")]), arguments: [] },
  Fs, Disk, FileInfo, FileControl = FakeDisk.new(),
  Log = FakeLog.new(),
  Signals = FakeSignals.new(),
  Stdin = FakeStdin { input: [], stays_open: true },
  Stdout, Console = FakeStdout.new(),
  Terminal = FakeTerminal.new()

test "q quits, and the terminal is put back" {
  // If the q were lost, the program would rightly keep running.
  run_as_written()
  Stdin.after(1s, "\r")
  Stdin.after(2s, "q")
  expect main() == 0 and Terminal.mode is :normal
  expect Stdout.out.contains("Departing train")
}

test "Ctrl-C isn't a success" {
  run_as_written()
  Stdin.after(1s, ctrl_c)
  expect main() == 130
}

test "in a terminal that's too small, q and Ctrl-C quit as usual" {
  run_as_written()
  (key, exit_code) = each(("q", 0), (ctrl_c, 130))
  Terminal.after(1s, 80, 21)
  Stdin.after(2s, "\r")
  Stdin.after(3s, key)
  expect main() == u8(exit_code) and Terminal.mode is :normal
  expect Stdout.out.contains("q quits") and not Stdout.out.contains("Departing train")
}

test "the terminal is put back after SIGTERM" {
  run_as_written()  // If the signal were lost, the program would rightly keep running.
  Signals.after(1s, :term)
  _ = main()
  expect Terminal.mode is :normal and Signals.exit_signal == :term
}

test "it says so if there's no terminal" {
  Terminal.attached = false
  expect main() == 1 and Log.lines.any(line => line.contains("can't use the terminal"))
}

test "with a yard in play, it takes a second q to quit, but only one Ctrl-C" {
  run_as_written()
  (keys, exit_code) = each(("qq", 0), ("q" + ctrl_c, 130), ("qx" + ctrl_c, 130), (ctrl_c, 130))
  Stdin.after(1s, key_codes("\r>"))
  Stdin.after(2s, keys)
  expect main() == u8(exit_code) and Terminal.mode is :normal
}

test "a signal doesn't wait for the question to be answered" {
  run_as_written()
  Stdin.after(1s, key_codes("\r>q"))
  Signals.after(2s, :term)
  _ = main()
  expect Stdout.out.contains("Quit and lose") and Signals.exit_signal == :term
}
