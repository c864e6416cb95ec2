// The game's clock, which runs only as far as the keyboard has been read.
//
// term_ui reads no keys while it waits for the terminal to take a frame, but its own clock and its
// timers go on. On this clock that wait is one long gap, just like any other hold-up.
import screen_io { ScreenIo }

const escape = 0x1b

// How long term_ui waits after an Esc, in case it's the first byte of an arrow.
const escape_wait = 50ms

pub shared port Keyboard = Timekeeper { time, catch_up, skip }

pub type Timekeeper {
  start: MonotonicTime,
  read_until: Duration = 0s,
  ends_in_escape: Bool = false,  // whether the input so far does
}

pub fn Timekeeper.new() -> Timekeeper { Timekeeper { start: Clock.monotonic() } }

// Returns how long the program had been running when it last looked for keys.
fn Timekeeper.time(self) -> Duration { @read_until }

// The clock stands still at an Esc until term_ui knows which key it is, so that the key counts from
// its first byte. A lone Esc is only handed over after the wait, so that case allows some slack.
fn Timekeeper.catch_up(edit self, now: MonotonicTime, last_byte: u8?) {
  patience = if last_byte is none { escape_wait * 2 } else { escape_wait }
  is_waiting = @ends_in_escape and now - @start - @read_until < patience
  if not is_waiting { @read_until = now - @start }
  @ends_in_escape = if last_byte is some(byte) { byte == escape } else { is_waiting }
}

fn Timekeeper.skip(edit self, time: Duration) { @start += time }

// Passes term_ui's calls on to the terminal, and keeps the clock.
pub data Listener {}

pub Listener is ScreenIo {
  forward size, palette, is_full_screen, hold, release, draw, write, wait_for_resize

  fn read(self, max_bytes: Size) -> ScreenIo.read {
    input = ScreenIo.read(max_bytes)
    match input {
      :bytes(bytes) => Keyboard.catch_up(Clock.monotonic(), bytes.last())
      :timed_out => Keyboard.catch_up(Clock.monotonic(), none)
      else => {}  // It may not have looked.
    }

    input
  }

  // The time that's spent in the shell after Ctrl-Z doesn't count.
  fn suspend(self) -> ScreenIo.suspend {
    left_at = Clock.monotonic()
    outcome = ScreenIo.suspend()
    Keyboard.skip(Clock.monotonic() - left_at)
    outcome
  }
}
