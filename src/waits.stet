// The short waits in which some keys are ignored. `controls.is_ignored` says which keys.
import ./hold_ups { longest_frame, time_to_wake }

const time_to_read = 1s

pub type Cause =
  | hold_up  // one that interrupted the song or the pour
  | warning  // one that has just paused practice

pub type Wait {
  pub readonly cause: Cause,
  pub readonly left: Duration,
  pub readonly is_running: Bool,
}
  claim @left > 0s

pub fn Wait.for_warning() -> Wait {
  Wait { cause: :warning, left: time_to_read, is_running: false }
}

// Covers the keys that piled up in a hold-up that has just ended.
pub fn Wait.for_waking(cause: Cause) -> Wait {
  Wait { cause, left: time_to_wake, is_running: true }
}

// Returns what's left of the wait once `elapsed` has passed, or none if it's over.
pub fn Wait.after(self, elapsed: Duration) -> Wait? {
  if elapsed <= 0s { return self }

  // The clock stands still until the terminal has taken a frame. So a warning is on the screen by
  // the time that the clock next moves, though perhaps only just.
  if not @is_running { return Wait { ..self, is_running: true } }
  if elapsed < @left { return Wait { ..self, left: @left - elapsed } }

  // A warning keeps the frames coming, so a long gap was a hold-up, and its keys may have been
  // typed too soon. Any other pause has no frames, and long gaps are usual there.
  if @cause is :warning and elapsed > longest_frame { Wait.for_waking(:warning) } else { none }
}

// A warning can't be read while it's off the screen, so its wait stops until it's drawn again.
pub fn Wait.leave_screen(edit self) {
  if @cause is :warning { @is_running = false }
}
