import ./circle { Trick }
import ./helpers
import ./songs

// One beat: its key comes `offset` after it, if at all, and may be followed by a stray key.
data Attempt { offset: Offset?, trick: Trick, strays: Bool }
type Offset = Int where -180 <= it <= 180
type Repeats = Int where 1 <= it <= 12
type Step = play(Attempt, Repeats) | back | pause_and_set(Speed)

fn Game.attempt(edit self, attempt: Attempt) {
  if @is_paused { @resume() }
  beat = @play.beats_left()[0]
  @advance(@play.beat_times[@play.moves.size] + 1ms * (attempt.offset else 181) - @play.time)
  if attempt.offset is not none {
    @press(helpers.action_to_make(beat, beat.move(attempt.trick)))
  }

  if attempt.strays and not @is_paused {
    @press(if beat is :choice { :clap } else { :swap })
  }
}

test "practice ends up as a real try would that played only the beats that weren't undone" (
  seed: Int,
  steps: List<Step>,
) {
  song = songs.all[1]
  round = helpers.new_performance(1, seed).round
  var practice = Game.new_practice(song, round, 70), kept = List<Attempt>()
  for step in steps {
    match step {
      :play(attempt, repeats) => for _ in 0..min(repeats, song.beat_count() - kept.size) {
        practice.attempt(attempt)
        kept.push(Attempt { ..attempt, strays: attempt.strays and not practice.is_paused })
      }
      :back => {
        practice.go_back()
        _ = kept.pop()
        while kept.size % 8 != 0 { _ = kept.pop() }
        if edit kept.last() is some(choice) { choice.strays = false }
      }
      :pause_and_set(speed) => {
        practice.pause()
        if practice.is_paused { practice.set_speed(speed) }
      }
    }

    var real = Game.new(song, round)
    for attempt in kept { real.attempt(attempt) }
    expect practice.play.moves == real.play.moves and practice.play.circle == real.play.circle
    expect practice.play.tally == real.play.tally
  }
}

test "a long step that misses a losing choice stops there, so that B replays its bar" {
  var practice = Game.new_practice(songs.all[4], helpers.new_performance(4, 3).round, 100)
  for _ in 0..31 {
    practice.attempt(Attempt { offset: 0, trick: :plain, strays: false })
  }

  practice.advance(practice.play.beat_times[31] + 1100ms - practice.play.time)
  expect practice.warning() is some(Loss { beat: 31, chosen: none, .. })
  expect practice.is_paused and practice.play.moves.size == 32
  practice.go_back()
  expect practice.play.moves.size == 24 and practice.warning() is none
}
