// Starting, quitting and suspending the real main, on the fake terminal of main.fakes.
import ./helpers { first_sip_keys }
import ./songs

with main

test "q quits, and the terminal is put back" {
  // If the q were lost, the program would rightly keep running.
  run_as_written()
  Stdin.after(1s, "\r")
  Stdin.after(2s, each("q", "Q"))
  expect main() == 0 and Terminal.mode is :normal
  expect Stdout.out.contains("get ready")
}

test "Ctrl-C isn't a success" {
  run_as_written()
  Stdin.after(1s, "\x03")
  expect main() == 130
}

test "the terminal is put back after SIGTERM" {
  run_as_written()  // If the signal were lost, the program would rightly keep running.
  Signals.after(1s, :term)
  _ = main()
  expect Terminal.mode is :normal and Signals.exit_signal == :term
}

test "it says so if there's no terminal" {
  Terminal.attached = false
  expect main() == 1 and Log.lines.any(line => line.contains("can't use the terminal"))
}

test "a seed that isn't a whole number from 0 up is refused" {
  (seed, problem) = each(("x", "has to be an integer"), ("-1", "is out of range"))
  Env.arguments = ["--seed", seed]
  expect main() == 2 and Log.lines == ["cups: --seed {problem} (see --help)"]
}

test "a whole song is won on the terminal's own clock" {
  run_as_written()  // If a key were lost, the round would rightly be lost too.
  set_time_limit(120s)
  Env.arguments = ["--seed", "3"]
  Stdin.after(1s, "\r")
  for at, time in songs.all[0].beat_times() { Stdin.after(1s + time, first_sip_keys[at..at + 1]) }
  Stdin.after(40s, "q")
  expect main() == 0
  expect Stdout.out.contains("Every cup came home!") and Stdout.out.contains("1900")
}

test "Ctrl-Z suspends the program, and the song is paused when it's back" {
  run_as_written()  // If the q were lost, the program would rightly keep running.
  Stdin.after(1s, "\r")
  Stdin.after(2s, "\x1a")
  Stdin.after(3s, "q")
  expect main() == 0
  expect Terminal.set_input_mode.calls.any(call => call.args.mode is :stopped)
  expect Stdout.out.contains("P A U S E D")
}

test "Ctrl-Z just as a choice is due costs neither the round nor any timing" {
  run_as_written()  // If a key were lost, the round would rightly be lost too.
  set_time_limit(120s)
  Env.arguments = ["--seed", "3"]
  Stdin.after(1s, "\r")
  times = songs.all[0].beat_times()
  for at in 0..7 { Stdin.after(1s + times[at], first_sip_keys[at..at + 1]) }
  Stdin.after(1s + times[7], "\x1a")

  // The choice comes two seconds after the song is resumed.
  Stdin.after(6s + times[7], "\r")
  for at in 7..32 { Stdin.after(8s + times[at], first_sip_keys[at..at + 1]) }
  Stdin.after(47s, "q")
  expect main() == 0
  expect Stdout.out.contains("Every cup came home!") and Stdout.out.contains("1900")
}

test "whichever key hands the terminal back to the shell, the song waits for the player" {
  run_as_written()  // If the q were lost, the program would rightly keep running.
  set_time_limit(120s)
  (key, into_song) = (u8(each(0..32)), each(10ms, 4s))
  Stdin.after(1s, "\r")
  Stdin.after(1s + into_song, [key])
  Stdin.after(2s + into_song, "q")
  _ = main()
  if Terminal.set_input_mode.calls.any(call => call.args.mode is :stopped) {
    expect Stdout.out.contains("P A U S E D")
  }
}
