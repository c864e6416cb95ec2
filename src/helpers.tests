// What the tests share: a dealt round, and a player who keeps time.
import random
import ./circle { Move }
import ./forecast
import ./performance { Action, Performance }
import ./rounds { Beat }
import ./songs

pub fn new_performance(song: Size, seed: Int) -> Performance {
  var rng = random.new(seed)
  Performance.new(forecast.readable_deal(songs.all[song], edit rng), songs.all[song].beat_times())
}

// Returns the action that makes this move on this beat.
pub fn action_to_make(beat: Beat, move: Move) -> Action {
  name = if beat is :choice and move.trick is not :plain { move.trick.name } else { move.step.name }
  Action.from_name(name) else panic("every step and trick has an action of its name")
}

// Makes each of these moves, `offset` after its beat.
pub fn perform(edit play: Performance, moves: [Move], offset: Duration = 0s) {
  for move in moves {
    at = play.moves.size
    play.advance(play.beat_times[at] + offset - play.time)
    play.press(action_to_make(play.round.beats[at], move))
  }
}

// What the player types for an action.
pub table keystroke(action: Action) -> Str {
  :clap => " "
  :flip => "f"
  :pass => "p"
  :swap => "s"
}
