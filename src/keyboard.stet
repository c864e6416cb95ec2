// The game's clock, which runs only as far as the keyboard has been read.
//
// term_ui reads no keys while it waits for the terminal to take a frame, but its own clock and its
// timers go on. On this clock that wait is one long gap, just like any other hold-up.
import screen_io { ScreenIo }

pub shared port Keyboard = Timekeeper { time, catch_up, skip }

pub type Timekeeper { start: MonotonicTime, read_until: Duration = 0s }

pub fn Timekeeper.new() -> Timekeeper { Timekeeper { start: Clock.monotonic() } }

// Returns how long the program had been running when it last looked for keys.
fn Timekeeper.time(self) -> Duration { @read_until }

fn Timekeeper.catch_up(edit self, now: MonotonicTime) { @read_until = now - @start }

fn Timekeeper.skip(edit self, time: Duration) { @start += time }

// Passes term_ui's calls on to the terminal, and keeps the clock.
pub data Listener {}

pub Listener is ScreenIo {
  forward size, palette, is_full_screen, hold, release, draw, write, wait_for_resize

  fn read(self, max_bytes: Size) -> ScreenIo.read {
    input = ScreenIo.read(max_bytes)
    if input is :bytes(_) | :timed_out { Keyboard.catch_up(Clock.monotonic()) }
    input
  }

  // The time that's spent in the shell after Ctrl-Z doesn't count.
  fn suspend(self) -> ScreenIo.suspend {
    left_at = Clock.monotonic()
    outcome = ScreenIo.suspend()
    Keyboard.skip(Clock.monotonic() - left_at)
    outcome
  }
}
