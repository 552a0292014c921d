// These tests run the real main on a fake terminal. Time is simulated, so waiting takes no time.
import sockets { FakeSignals }
import system { FakeEnv, FakeLog, FakeStdin, FakeStdout }
import unix { FakeTerminal }

with Env = FakeEnv.new(),
  Log = FakeLog.new(),
  Signals = FakeSignals.new(),
  Stdin = FakeStdin { input: [], stays_open: true },
  Stdout, Console = FakeStdout.new(),
  Terminal = FakeTerminal.new()

test "q quits, and the terminal is put back" {
  // If the q were lost, the program would rightly keep running.
  run_as_written()
  Stdin.after(1s, "\rs")
  Stdin.after(2s, "qy")
  expect main() == 0 and Terminal.mode is :normal
  expect Stdout.out.contains("Pantry")
}

test "Ctrl-C isn't a success" {
  run_as_written()
  Stdin.after(1s, "\x03")
  expect main() == 130
}

test "Ctrl-C quits at once from a job, the board, a bill, the question and the books" {
  run_as_written()
  week = "w".repeat(91)
  Stdin.after(1s, "\r" + each("s", "sd", "sq", week, "{week}q", "{week}\r"))
  Stdin.after(2s, "\x03")
  expect main() == 130 and Terminal.mode is :normal
}

test "the terminal is put back after SIGTERM" {
  run_as_written()  // If the signal were lost, the program would rightly keep running.
  Signals.after(1s, :term)
  _ = main()
  expect Terminal.mode is :normal and Signals.exit_signal == :term
}

test "it says so if there's no terminal" {
  Terminal.attached = false
  expect main() == 1 and Log.lines.any(line => line.contains("can't use the terminal"))
}

test "a week opens on the rules" {
  run_as_written()
  Env.arguments = ["7"]
  Stdin.after(1s, "q")
  expect main() == 0
  expect Stdout.out.contains("Gathering Clouds") and not Stdout.out.contains("Pantry")
}

test "the largest week starts, and the question before quitting names it" {
  run_as_written()
  Env.arguments = ["4294967295"]
  Stdin.after(1s, "\rwq")
  Stdin.after(2s, "y")
  expect main() == 0 and Stdout.out.contains("week 4294967295?")
}

test "a week that isn't a number from 0 to 4294967295 is refused" {
  (week, complaint) = each(
    ("abc", "WEEK has to be an integer"),
    ("-1", "WEEK must be from 0 to 4294967295"),
    ("4294967296", "WEEK must be from 0 to 4294967295"),
  )
  Env.arguments = [week]
  expect main() == 2 and Stdout.out.is_empty()
  expect Log.lines.any(line => line.contains(complaint))
}
