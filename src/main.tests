// These tests run the real main on a fake terminal. Time is simulated, so waiting takes no time.
import sockets { FakeSignals }
import system { FakeEnv, FakeLog, FakeStdin, FakeStdout }
import unix { FakeTerminal }

with Env = FakeEnv.new(),
  Log = FakeLog.new(),
  Signals = FakeSignals.new(),
  Stdin = FakeStdin { input: [], stays_open: true },
  Stdout, Console = FakeStdout.new(),
  Terminal = FakeTerminal.new()

test "q quits, and the terminal is put back" {
  // If the q were lost, the program would rightly keep running.
  run_as_written()
  Stdin.after(1s, "\rk")
  Stdin.after(2s, "q")
  expect main() == 0 and Terminal.mode is :normal
  expect Stdout.out.contains("Hills")
}

test "Ctrl-C isn't a success" {
  run_as_written()
  Stdin.after(1s, "\x03")
  expect main() == 130
}

test "the terminal is put back after SIGTERM" {
  run_as_written()  // If the signal were lost, the program would rightly keep running.
  Signals.after(1s, :term)
  _ = main()
  expect Terminal.mode is :normal and Signals.exit_signal == :term
}

test "it says so if there's no terminal" {
  Terminal.attached = false
  expect main() == 1 and Log.lines.any(line => line.contains("can't use the terminal"))
}

test "the score is left on the terminal" {
  run_as_written()
  Env.arguments = ["1"]
  Stdin.after(1s, "\rjflf7\r")
  Stdin.after(20s, "q")
  expect main() == 0
  expect Stdout.out.contains(
    "Hills 1: 2 correctly enclosed, 1 wrongly enclosed, 210 missed. Match: 0%\n"
  )
}

test "no score is printed for a loop that's open, or that she has left behind" {
  run_as_written()
  Env.arguments = ["1"]
  Stdin.after(1s, "\rjflf7")
  if each(true, false) {
    Stdin.after(2s, "\r")
    Stdin.after(20s, "r")
  }

  Stdin.after(30s, "q")
  expect main() == 0 and not Stdout.out.contains("Hills 1:")
}

test "random hills have a number below 10000" {
  run_as_written()
  Random.below.answer_next(9999)
  Stdin.after(1s, "\r")
  Stdin.after(2s, "q")
  expect main() == 0 and Stdout.out.contains("9999")
  expect Random.below.calls.map(call => call.args.n) == [10_000]
}

test "hills that aren't a number in range are refused" {
  Env.arguments = [each("alps", "-1", "4294967296")]
  expect main() == 2 and Terminal.mode is :normal
}

test "the map is shaded only if the terminal has the colors for it" {
  run_as_written()
  (term, no_color, is_shaded) =
    each(("xterm-256color", false, true), ("xterm-256color", true, false), ("linux", false, false))
  Env.vars["TERM"] = term
  if no_color { Env.vars["NO_COLOR"] = "1" }
  Stdin.after(1s, "q")
  expect main() == 0 and Stdout.out.contains("▀") == is_shaded
}
