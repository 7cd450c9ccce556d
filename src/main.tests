// These tests run the real main on a fake terminal. Time is simulated, so waiting takes no time.
import sockets { FakeSignals }
import system { FakeEnv, FakeLog, FakeStdin, FakeStdout }
import unix { FakeTerminal }

with Env = FakeEnv.new(),
  Log = FakeLog.new(),
  Signals = FakeSignals.new(),
  Stdin = FakeStdin { input: [], stays_open: true },
  Stdout, Console = FakeStdout.new(),
  Terminal = FakeTerminal.new()

test "q quits, and the terminal is put back" {
  // If the q were lost, the program would rightly keep running.
  run_as_written()
  Stdin.after(1s, "\x1b[C")
  Stdin.after(2s, "q")
  expect main() == 0 and Terminal.mode is :normal
  expect Stdout.out.contains("Beam 15°")
}

test "quitting from the report is a success" {
  run_as_written()
  Env.arguments = ["--seed", "7"]
  Env.trusts_arguments = true  // Other tests damage the arguments, without playing a shift.
  Stdin.after(1s, "1\rn".repeat(8))
  Stdin.after(2s, "q")
  expect main() == 0 and Stdout.out.contains("depot")
}

test "Ctrl-C isn't a success" {
  run_as_written()
  Stdin.after(1s, "\x03")
  expect main() == 130
}

test "the terminal is put back after SIGTERM" {
  run_as_written()  // If the signal were lost, the program would rightly keep running.
  Signals.after(1s, :term)
  _ = main()
  expect Terminal.mode is :normal and Signals.exit_signal == :term
}

test "it says so if there's no terminal" {
  Terminal.attached = false
  expect main() == 1 and Log.lines.any(line => line.contains("can't use the terminal"))
}

test "the game is shaded with characters unless the terminal has 256 colors" {
  run_as_written()
  term = each("xterm", "xterm-256color")
  Env.vars["TERM"] = term
  Stdin.after(1s, "q")
  expect main() == 0 and Stdout.out.contains("░") == (term == "xterm")
}

test "a seed that's out of range is refused" {
  Env.arguments = ["--seed", each("-1", "4294967296", "kettle")]
  Stdin.after(1s, "q")
  expect main() == 2
}

test "the largest seed is played, and named in the report" {
  run_as_written()
  Env.arguments = ["--seed", "4294967295"]
  Env.trusts_arguments = true  // The test above damages the arguments, without playing a shift.
  Stdin.after(1s, "1\rn".repeat(8))
  Stdin.after(2s, "q")
  expect main() == 0 and Stdout.out.contains("4294967295")
}

test "NO_COLOR asks for shading characters too" {
  run_as_written()
  Env.vars["TERM"] = "xterm-256color"
  Env.vars["NO_COLOR"] = "1"
  Stdin.after(1s, "q")
  expect main() == 0 and Stdout.out.contains("░")
}

test "--jam jams that direction, with or without a seed" {
  run_as_written()
  degrees = each(0, 30, 165)
  Env.arguments = ["--jam", "{degrees}"]
  if each(true, false) { Env.arguments += ["--seed", "7"] }
  Env.trusts_arguments = true  // The next test damages the arguments, without dealing a crate.
  Stdin.after(1s, "q")
  expect main() == 0 and Stdout.out.contains("{degrees}° jammed")
}

test "any other jam is refused before the game starts, with what's allowed" {
  Env.arguments = ["--jam", each("20", "180", "-15", "x", "", "30.0", "99999999999999999990")]
  Stdin.after(1s, "q")
  expect main() == 2 and Stdout.out.is_empty()
  expect Log.lines.any(line => line.contains("a multiple of 15 from 0 to 165"))
}

test "--help describes the jam" {
  Env.arguments = ["--help"]

  // Printing the help would end the test, as it does the program.
  _ = cli.read<Options>("crate", prints_help: false) catch e {
    expect e.help.any(line => "{line}".contains("--jam DEGREES  jam one direction"))
    expect e.help.any(line => "{line}".contains("may replace a crate that couldn't be solved"))
    expect e.help.all(line => "{line}".char_count() <= 80)
    return
  }

  panic("it didn't ask for the help")
}
