// These tests run the real main on a fake terminal. Time is simulated, so waiting takes no time.
import sim
import sockets { FakeSignals }
import system { FakeEnv, FakeLog, FakeStdin, FakeStdout }
import tasks
import unix { FakeTerminal }
import ./helpers { Mode, Tens, first_sip_keys }
import ./sessions { Player }
import ./songs
import ./timing { Grade }

with Env = FakeEnv.new(),
  Log = FakeLog.new(),
  Signals = FakeSignals.new(),
  Stdin = FakeStdin { input: [], stays_open: true },
  Stdout, Console = FakeStdout.new(),
  Terminal = FakeTerminal.new()

test "q quits, and the terminal is put back" {
  // If the q were lost, the program would rightly keep running.
  run_as_written()
  Stdin.after(1s, "\r")
  Stdin.after(2s, "q")
  expect main() == 0 and Terminal.mode is :normal
  expect Stdout.out.contains("get ready")
}

test "Ctrl-C isn't a success" {
  run_as_written()
  Stdin.after(1s, "\x03")
  expect main() == 130
}

test "the terminal is put back after SIGTERM" {
  run_as_written()  // If the signal were lost, the program would rightly keep running.
  Signals.after(1s, :term)
  _ = main()
  expect Terminal.mode is :normal and Signals.exit_signal == :term
}

test "it says so if there's no terminal" {
  Terminal.attached = false
  expect main() == 1 and Log.lines.any(line => line.contains("can't use the terminal"))
}

test "a whole song is won on the terminal's own clock" {
  run_as_written()  // If a key were lost, the round would rightly be lost too.
  set_time_limit(120s)
  Env.arguments = ["--seed", "3"]
  Stdin.after(1s, "\r")
  for at, time in songs.all[0].beat_times() { Stdin.after(1s + time, first_sip_keys[at..at + 1]) }
  Stdin.after(40s, "q")
  expect main() == 0
  expect Stdout.out.contains("Every cup came home!") and Stdout.out.contains("1900")
}

test "Ctrl-Z suspends the program, and the song is paused when it's back" {
  run_as_written()  // If the q were lost, the program would rightly keep running.
  Stdin.after(1s, "\r")
  Stdin.after(2s, "\x1a")
  Stdin.after(3s, "q")
  expect main() == 0
  expect Terminal.set_input_mode.calls.any(call => call.args.mode is :stopped)
  expect Stdout.out.contains("P A U S E D")
}

test "Ctrl-Z just as a choice is due costs neither the round nor any timing" {
  run_as_written()  // If a key were lost, the round would rightly be lost too.
  set_time_limit(120s)
  Env.arguments = ["--seed", "3"]
  Stdin.after(1s, "\r")
  times = songs.all[0].beat_times()
  for at in 0..7 { Stdin.after(1s + times[at], first_sip_keys[at..at + 1]) }
  Stdin.after(1s + times[7], "\x1a")

  // The choice comes two seconds after the song is resumed.
  Stdin.after(6s + times[7], "\r")
  for at in 7..32 { Stdin.after(8s + times[at], first_sip_keys[at..at + 1]) }
  Stdin.after(47s, "q")
  expect main() == 0
  expect Stdout.out.contains("Every cup came home!") and Stdout.out.contains("1900")
}

test "whichever key hands the terminal back to the shell, the song waits for the player" {
  run_as_written()  // If the q were lost, the program would rightly keep running.
  set_time_limit(120s)
  (key, into_song) = (u8(each(0..32)), each(10ms, 4s))
  Stdin.after(1s, "\r")
  Stdin.after(1s + into_song, [key])
  Stdin.after(2s + into_song, "q")
  _ = main()
  if Terminal.set_input_mode.calls.any(call => call.args.mode is :stopped) {
    expect Stdout.out.contains("P A U S E D")
  }
}

// A terminal that takes no output from one time until another, and then is slow with each write.
type Stall { from: MonotonicTime, until: MonotonicTime, delay: Duration }

Stall is Stdout {
  forward write, flush

  fn write_unbuffered(self, data: [u8], more_ms: Int) -> Stdout.write_unbuffered {
    now = Clock.monotonic()
    wait = if now < @from { 0s } else { max(@until - now, @delay) }
    if wait > 0s and tasks.sleep(wait) is not :woke { return :canceled }
    Stdout.write_unbuffered(data, more_ms)
  }
}

// Runs the game until it reads a Q, and returns a player who can go on from there.
fn after_keys() -> Player {
  var state = App.new(3)
  _ = run_on_screen(edit state)
  Player.taking_over(state)
}

fn after_stall(from: Duration, length: Duration, delay: Duration = 0s) -> Player {
  start = Clock.monotonic() + from
  with Stdout = Stall { from: start, until: start + length, delay } { after_keys() }
}

test "a terminal that stops taking output costs no beat, and makes no key a stray" {
  run_as_written()  // If a key were lost, the round would rightly be lost too.
  set_time_limit(120s)
  (beat, length) = each((4, 3s), (6, 1200ms))
  times = songs.all[0].beat_times()
  from = times[beat] + 20ms
  Stdin.after(0s, "\r")
  for at, time in times {
    if time < from + length { Stdin.after(time, first_sip_keys[at..at + 1]) }
  }

  Stdin.after(from + length + 10ms, "q")
  var player = after_stall(from, length)
  tally = player.game().play.tally
  expect not tally.grades.has(:missed) and tally.strays == 0
  player.wait(500ms)
  if player.sees("P A U S E D") { player.press("\r") }
  player.perform(32 - tally.grades.size)
  player.wait_out_pour()
  expect player.sees("★ ★ ★") and player.sees("32 of 32")
}

test "no key that comes on its beat misses, whenever and however the terminal is stuck" (
  start: Tens,
  stall: Tens,
  slowness: Tens,
) {
  run_as_written()  // If a key were lost, its beat would rightly be missed.
  set_time_limit(120s)

  // When a frame is overdue, term_ui gives a read 1 ms. That's enough for a real terminal to hand
  // over a waiting key, but the fake would take 2 ms.
  sim.set_max_delay(0ms)
  times = songs.all[4].beat_times()
  (from, length, delay) = (times[0] - 200ms + 10ms * start, 10ms * stall, 2ms * slowness)
  end = from + length + 600ms
  keys = "fp pfp"[..times.count(time => time < end)]
  Stdin.after(0s, "\x1b[A\r")
  for at in 0..keys.size { Stdin.after(times[at], keys[at..at + 1]) }
  Stdin.after(end, "q")
  ended = after_stall(from, length, delay).game()
  expect ended.play.tally.streak == ended.play.moves.size and ended.play.tally.strays == 0

  // The song needn't stop for a terminal that nearly keeps up, and mustn't unless it pauses.
  expect ended.is_paused or ended.play.moves.size == keys.size
  if max(length, delay) < 130ms { expect not ended.is_paused }
  if length > 1020ms { expect ended.is_paused }
}

test "a warning's second doesn't start until a stuck terminal has taken it" {
  run_as_written()  // If a key were lost, the song would rightly stay paused.
  set_time_limit(120s)
  (length, (delay, resumes)) =
    (each(400ms, 2s), each((-100ms, false), (950ms, false), (1050ms, true)))
  times = songs.all[0].beat_times(70)
  Stdin.after(0s, "t")
  Stdin.after(times[7], "p")

  // The stall starts between the last frame of the song and the warning.
  Stdin.after(times[7] + length + delay, "\r")
  Stdin.after(times[7] + length + 1100ms, "q")
  ended = after_stall(times[7], length).game()
  expect ended.warning() is some(loss) and loss.chosen == :plain
  expect ended.is_paused != resumes
}

// Types First Sip's first seven beats, and returns when its first choice is due.
fn type_up_to_choice(mode: Mode) -> Duration {
  times = songs.all[0].beat_times(mode.speed)
  Stdin.after(0s, mode.keys)
  for at in 0..7 { Stdin.after(times[at], first_sip_keys[at..at + 1]) }
  times[7]
}

test "Esc keeps a choice that's still open, as Enter does" {
  run_as_written()  // If a key were lost, the round would rightly be lost too.
  set_time_limit(120s)
  due = type_up_to_choice(:real)
  Stdin.after(due + 150ms, each("\r", "\x1b"))
  Stdin.after(due + 1s, "q")
  var player = after_keys()
  expect player.sees("P A U S E D") and player.sees("bar 1/4") and player.sees("streak 7")
  player.press("\r")
  player.perform(25)
  player.wait_out_pour()
  expect player.sees("1900")
}

test "Esc on a choice that's still open brings no warning in practice" {
  run_as_written()  // If a key were lost, the round would rightly be lost too.
  set_time_limit(120s)
  due = type_up_to_choice(:practice)
  Stdin.after(due + 150ms, "\x1b")
  Stdin.after(due + 1150ms, "q")
  player = after_keys()
  expect player.sees("P A U S E D") and player.sees("streak 7") and not player.sees("way home")
}

test "an arrow that comes in two pieces makes a choice, and doesn't pause" {
  run_as_written()  // If a key were lost, the round would rightly be lost too.
  set_time_limit(120s)
  due = type_up_to_choice(:real)
  Stdin.after(due, "\x1b")
  Stdin.after(due + 20ms, "[A")
  Stdin.after(due + 300ms, "q")
  ended = after_keys().game()
  expect not ended.is_paused and ended.play.tally.streak == 8 and ended.play.moves[7].trick is :flip
}

type Lateness = Int where 100 <= it <= 220  // in milliseconds
type Lag = Int where 0 <= it < 50           // in milliseconds

test "any key counts from its first byte, whatever follows it" (
  lateness: Lateness,
  lag: Lag,
  choice: u8,
) {
  run_as_written()  // If a byte were lost, it would rightly be another key.
  set_time_limit(120s)
  sim.set_max_delay(0ms)
  keys = [("\r", ""), ("\x1b", ""), ("\x1b", "f"), ("\x1b", "[A"), ("\x1b", "OA"), ("f", "")]
  (first, rest) = keys[choice % keys.size]
  due = songs.all[4].beat_times()[0]  // a flip
  Stdin.after(0s, "\x1b[A\r")
  Stdin.after(due + 1ms * lateness, first)
  if not rest.is_empty() { Stdin.after(due + 1ms * (lateness + lag), rest) }
  Stdin.after(due + 400ms, "q")
  ended = after_keys().game()
  is_flip = first == "f" or rest.ends_with("A")
  expect ended.is_paused != is_flip
  expected: List<Grade> = match (is_flip, lateness) {
    (_, 181..=220) => [:missed]
    (false, _) => []
    (true, 100..=120) => [:good]
    (true, _) => [:late]
  }

  expect ended.play.tally.grades == expected
}
