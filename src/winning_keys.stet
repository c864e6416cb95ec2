// The proof that every round can be won at the keyboard. The program never calls this.
part of controls

import ./circle { Move }
import ./pour
import ./rounds { Beat, Round }
import ./songs { Song }

// A Duration stops growing after some 36,000 years, so the proof needs a limit on the clock.
const century = 876_000h

// How long after its beat a key comes.
pub type Offset = Duration where -180ms <= it <= 180ms

// The time from one frame or key to the next frame. A longer one always pauses the game.
pub type Gap = Duration where 0s < it <= 1s

// The keys as README.md gives them.
table key_for(beat: Beat, move: Move) -> Key {
  :choice | Move { trick: :flip, .. } => :char('f')
  :choice | Move { trick: :swap, .. } => :char('s')
  _       | Move { step: :clap, .. }  => :char(' ')
  _       | Move { step: :flip, .. }  => :char('f')
  _       | Move { step: :pass, .. }  => :char('p')
}

// Whether the game has been running since `start`, and its first `count` beats were hit with the
// winning moves.
spec fn is_winning(
  state: App,
  start: Duration,
  round: Round,
  times: [Duration],
  count: Int,
) -> Bool {
  current = state.game else return false
  play = current.play
  not current.is_paused
    and not current.is_practice()
    and play.round == round
    and play.beat_times == times
    and 0s <= start <= century
    and 0s <= play.time <= 3m
    and state.clock == start + play.time
    and play.moves.size == count
    and play.moves == round.winning_moves[..count]
    and play.tally.strays == 0
    and every grade in play.tally.grades { grade.points > 0 }
}

// Plays any round of any song by its winning keys, through the calls that `view.show` makes for a
// frame and for a key. It wins wherever each key falls in its window, and however the frames fall.
pub fn wins_with_keys(
  take state: App,
  song: Song,
  round: Round,
  offset_of: fn(Size) -> Offset,
  gap_after: fn(Duration) -> Gap,
) -> Bool {
  require 0s <= state.clock <= century and round.beats.size == song.beat_count()

  claim result

  (start, times) = (state.clock, song.beat_times())
  state.game = Game.new(song, round)
  for at, beat in round.beats {
    invariant is_winning(state, start, round, times, at)

    // The clock never has to run backward to reach a key.
    invariant if at < times.size { state.clock <= start + times[at] - 180ms }

    key_time = start + times[at] + offset_of(at)
    loop {
      invariant is_winning(state, start, round, times, at) and state.clock <= key_time

      frame_at = state.clock + gap_after(state.clock)
      if frame_at > key_time { break }
      state.advance_to(frame_at)
    }

    press_key(edit state, key_for(beat, round.winning_moves[at]), key_time)
  }

  state.game is some(ended) and ended.play.is_over() and pour.score(ended.play).is_win
}
