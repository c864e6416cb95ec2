// What the tests share: a dealt round, and a player who keeps time.
import random
import ./circle { Move }
import ./forecast
import ./performance { Action, Performance }
import ./rounds { Beat }
import ./songs { Speed }

// These win First Sip, as seed 3 deals it: Flip, Pass, Swap, Pass.
pub const first_sip_keys = "   p  ff   p  fp   p  fs   p  fp"

// The ways to play a song, with the keys that start each from the menu.
pub table Mode  | keys: Str | speed: Speed {
  real          | "\r"      | 100
  practice      | "t"       | 70
  slow_practice | "t\r--\r" | 50
}

pub type Tens = Int where 0 <= it <= 120  // of milliseconds

pub fn new_performance(song: Size, seed: Int) -> Performance {
  var rng = random.new(seed)
  Performance.new(forecast.readable_deal(songs.all[song], edit rng), songs.all[song].beat_times())
}

// Returns the action that makes this move on this beat.
pub fn action_to_make(beat: Beat, move: Move) -> Action {
  name = if beat is :choice and move.trick is not :plain { move.trick.name } else { move.step.name }
  Action.from_name(name) else panic("every step and trick has an action of its name")
}

// Makes each of these moves, `offset` after its beat.
pub fn perform(edit play: Performance, moves: [Move], offset: Duration = 0s) {
  for move in moves {
    at = play.moves.size
    play.advance(play.beat_times[at] + offset - play.time)
    play.press(action_to_make(play.round.beats[at], move))
  }
}

// What the player types for an action.
pub table keystroke(action: Action) -> Str {
  :clap => " "
  :flip => "f"
  :pass => "p"
  :swap => "s"
}
