// A fake terminal for the real program. Time is simulated, so waiting takes no time.
import sockets { FakeSignals }
import system { FakeEnv, FakeLog, FakeStdin, FakeStdout }
import tasks
import unix { FakeTerminal }
import ./sessions { Player }

with Env = FakeEnv.new(),
  Log = FakeLog.new(),
  Signals = FakeSignals.new(),
  Stdin = FakeStdin { input: [], stays_open: true },
  Stdout, Console = FakeStdout.new(),
  Terminal = FakeTerminal.new()

// A terminal that takes no output from one time until another, and then is slow with each write.
type Stall { from: MonotonicTime, until: MonotonicTime, delay: Duration }

Stall is Stdout {
  forward write, flush

  fn write_unbuffered(self, data: [u8], more_ms: Int) -> Stdout.write_unbuffered {
    now = Clock.monotonic()
    wait = if now < @from { 0s } else { max(@until - now, @delay) }
    if wait > 0s and tasks.sleep(wait) is not :woke { return :canceled }
    Stdout.write_unbuffered(data, more_ms)
  }
}

// Runs the game until it reads a Q, and returns a player who can go on from there.
pub fn after_keys() -> Player {
  var state = App.new(3)
  _ = run_on_screen(edit state)
  Player.taking_over(state)
}

pub fn after_stall(from: Duration, length: Duration, delay: Duration = 0s) -> Player {
  start = Clock.monotonic() + from
  with Stdout = Stall { from: start, until: start + length, delay } { after_keys() }
}
