import sim
import tasks

// A terminal at which nobody types, and whose shell keeps it for a minute after Ctrl-Z.
type Idle {}

Idle is ScreenIo {
  forward size, palette, is_full_screen, hold, release, draw, write, wait_for_resize

  fn read(self, _max_bytes: Size) -> ScreenIo.read {
    _ = tasks.sleep(18ms)
    :timed_out
  }

  fn suspend(self) -> ScreenIo.suspend {
    _ = tasks.sleep(1m)
    :resumed
  }
}

test "the clock moves only when keys are looked for, and leaves out the time in the shell" {
  run_as_written()  // If a wait were longer, the clock would rightly show it.
  sim.set_max_delay(0ms)
  with ScreenIo = Idle {} {
    with Keyboard = Timekeeper.new(), ScreenIo = Listener {} {
      _ = tasks.sleep(1s)
      expect Keyboard.time() == 0s
      _ = ScreenIo.read(1)
      expect Keyboard.time() == 1018ms
      _ = ScreenIo.suspend()
      _ = ScreenIo.read(1)
      expect Keyboard.time() == 1036ms
    }
  }
}
