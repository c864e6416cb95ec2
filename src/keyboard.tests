import sim
import tasks
import ./helpers { Mode, first_sip_keys }
import ./main { after_keys }
import ./songs
import ./timing { Grade }

with main

// A terminal at which nobody types, and whose shell keeps it for a minute after Ctrl-Z.
type Idle {}

Idle is ScreenIo {
  forward size, palette, is_full_screen, hold, release, draw, write, wait_for_resize

  fn read(self, _max_bytes: Size) -> ScreenIo.read {
    _ = tasks.sleep(18ms)
    :timed_out
  }

  fn suspend(self) -> ScreenIo.suspend {
    _ = tasks.sleep(1m)
    :resumed
  }
}

test "the clock moves only when keys are looked for, and leaves out the time in the shell" {
  run_as_written()  // If a wait were longer, the clock would rightly show it.
  sim.set_max_delay(0ms)
  with ScreenIo = Idle {} {
    with Keyboard = Timekeeper.new(), ScreenIo = Listener {} {
      _ = tasks.sleep(1s)
      expect Keyboard.time() == 0s
      _ = ScreenIo.read(1)
      expect Keyboard.time() == 1018ms
      _ = ScreenIo.suspend()
      _ = ScreenIo.read(1)
      expect Keyboard.time() == 1036ms
    }
  }
}

// Types First Sip's first seven beats, and returns when its first choice is due.
fn type_up_to_choice(mode: Mode) -> Duration {
  times = songs.all[0].beat_times(mode.speed)
  Stdin.after(0s, mode.keys)
  for at in 0..7 { Stdin.after(times[at], first_sip_keys[at..at + 1]) }
  times[7]
}

test "Esc keeps a choice that's still open, as Enter does" {
  run_as_written()  // If a key were lost, the round would rightly be lost too.
  set_time_limit(120s)
  due = type_up_to_choice(:real)
  Stdin.after(due + 150ms, each("\r", "\x1b"))
  Stdin.after(due + 1s, "q")
  var player = after_keys()
  expect player.sees("P A U S E D") and player.sees("bar 1/4") and player.sees("streak 7")
  player.press("\r")
  player.perform(25)
  player.wait_out_pour()
  expect player.sees("1900")
}

test "Esc on a choice that's still open brings no warning in practice" {
  run_as_written()  // If a key were lost, the round would rightly be lost too.
  set_time_limit(120s)
  due = type_up_to_choice(:practice)
  Stdin.after(due + 150ms, "\x1b")
  Stdin.after(due + 1150ms, "q")
  player = after_keys()
  expect player.sees("P A U S E D") and player.sees("streak 7") and not player.sees("way home")
}

test "an arrow that comes in two pieces makes a choice, and doesn't pause" {
  run_as_written()  // If a key were lost, the round would rightly be lost too.
  set_time_limit(120s)
  due = type_up_to_choice(:real)
  Stdin.after(due, "\x1b")
  Stdin.after(due + 20ms, "[A")
  Stdin.after(due + 300ms, "q")
  ended = after_keys().game()
  expect not ended.is_paused and ended.play.tally.streak == 8 and ended.play.moves[7].trick is :flip
}

type Lateness = Int where 100 <= it <= 220  // in milliseconds
type Lag = Int where 0 <= it < 50           // in milliseconds

test "any key counts from its first byte, whatever follows it" (
  lateness: Lateness,
  lag: Lag,
  choice: u8,
) {
  run_as_written()  // If a byte were lost, it would rightly be another key.
  set_time_limit(120s)
  sim.set_max_delay(0ms)
  keys = [("\r", ""), ("\x1b", ""), ("\x1b", "f"), ("\x1b", "[A"), ("\x1b", "OA"), ("f", "")]
  (first, rest) = keys[choice % keys.size]
  due = songs.all[4].beat_times()[0]  // a flip
  Stdin.after(0s, "\x1b[A\r")
  Stdin.after(due + 1ms * lateness, first)
  if not rest.is_empty() { Stdin.after(due + 1ms * (lateness + lag), rest) }
  Stdin.after(due + 400ms, "q")
  ended = after_keys().game()
  is_flip = first == "f" or rest.ends_with("A")
  expect ended.is_paused != is_flip
  expected: List<Grade> = match (is_flip, lateness) {
    (_, 181..=220) => [:missed]
    (false, _) => []
    (true, 100..=120) => [:good]
    (true, _) => [:late]
  }

  expect ended.play.tally.grades == expected
}
