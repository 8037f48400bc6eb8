// How the real main starts and ends, on a fake terminal.

with main

test "q quits, and the terminal is put back" {
  // If the q were lost, the program would rightly keep running.
  run_as_written()
  Stdin.after(1s, "d")
  Stdin.after(2s, "q")
  expect main() == 0 and Terminal.mode is :normal
  expect Stdout.out.contains("@")
}

test "Ctrl-C isn't a success" {
  run_as_written()
  Stdin.after(1s, "\x03")
  expect main() == 130
}

test "the terminal is put back after SIGTERM" {
  run_as_written()  // If the signal were lost, the program would rightly keep running.
  Signals.after(1s, :term)
  _ = main()
  expect Terminal.mode is :normal and Signals.exit_signal == :term
}

test "it says so if there's no terminal" {
  Terminal.attached = false
  expect main() == 1 and Log.lines.any(line => line.contains("can't use the terminal"))
}

test "a seed that isn't an integer, or is too large, is refused" {
  (seed, complaint) =
    each(("x", "--seed has to be an integer"), ("9223372036854775808", "--seed is out of range"))
  Env.arguments = ["--seed", seed]
  expect main() == 2 and Stdout.out.is_empty()
  expect Log.lines.any(line => line.contains(complaint))
}

test "with no seed, it plays a random crater and shows its number" {
  run_as_written()
  Env.arguments = []
  Random.below.answer_next(4321)
  Stdin.after(1s, "\r")
  Stdin.after(2s, "q")
  expect main() == 0 and last_screen().contains("#4321")
}
