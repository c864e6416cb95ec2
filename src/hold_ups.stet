// The limits of a hold-up, and which hold-ups the song can't play through.
import ./performance { Performance }

// A longer gap between frames is a hold-up: the program was stopped by a signal, starved of time or
// stuck behind its terminal, and couldn't take keys.
pub const longest_frame = 150ms

// A longer hold-up than this throws the player off the rhythm, even if no beat goes by in it.
const longest_hold_up = 1s

// Long enough to read the keys that piled up in a hold-up, and too short to react to a new screen.
pub const time_to_wake = 250ms

// Returns whether a gap between frames is more than the song can play through.
pub fn is_interruption(gap: Duration, play: Performance) -> Bool {
  gap > longest_hold_up or (gap > longest_frame and play.misses_beat_in(gap))
}
