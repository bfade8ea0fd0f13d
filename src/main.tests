// These tests run the real main on a fake terminal. Time is simulated, so waiting takes no time.
import sockets { FakeSignals }
import system { FakeEnv, FakeLog, FakeStdin, FakeStdout }
import unix { FakeTerminal, SignalKind }

with Env = FakeEnv.new(),
  Log = FakeLog.new(),
  Signals = FakeSignals.new(),
  Stdin = FakeStdin { input: [], stays_open: true },
  Stdout, Console = FakeStdout.new(),
  Terminal = FakeTerminal.new()

test "q quits, and the terminal is put back" {
  // If the q were lost, the program would rightly keep running.
  run_as_written()
  Stdin.after(1s, "\r")
  Stdin.after(2s, "q")
  expect main() == 0 and Terminal.mode is :normal
  expect Stdout.out.contains("Your street")
}

test "Q quits with status 0, on the welcome screen, in the street and on the flat shirt" {
  run_as_written()
  Stdin.after(1s, each("Q", "\rQ", "\r\tQ"))
  expect main() == 0 and Terminal.mode is :normal
}

test "Ctrl-C isn't a success" {
  run_as_written()
  Stdin.after(1s, "\x03")
  expect main() == 130
}

test "SIGTERM, SIGINT and SIGQUIT put the terminal back, and then end the game by that signal" {
  run_as_written()  // If the signal were lost, the program would rightly keep running.
  signal = each(SignalKind.term, SignalKind.int, SignalKind.quit)
  Signals.after(1s, signal)
  _ = main()
  expect Terminal.mode is :normal and Signals.exit_signal == signal
}

test "it says so if there's no terminal" {
  Terminal.attached = false
  expect main() == 1 and Log.lines.any(line => line.contains("can't use the terminal"))
}

test "the game begins in town 1, or the one that --town gives" {
  run_as_written()
  (arguments, sign) = each(("", "Town 1, par 94"), ("--town 40", "Town 40, par 115"))
  Env.arguments = arguments.words().map(word => Text(word))
  Stdin.after(1s, "\r")
  Stdin.after(2s, "q")
  expect main() == 0 and Stdout.out.contains(sign)
}

test "any other town is refused with status 2, before the screen is taken over" {
  Env.arguments = ["--town", each("0", "41", "two", "-1", "1.5", "", "99999999999999999999")]
  expect main() == 2 and Stdout.out.is_empty()
  expect Log.lines.any(line => line.contains("--town"))
}
