import ./forecast
import ./helpers { new_performance, perform }
import ./songs

// Plays the first song perfectly up to a beat, and waits until that one is due.
fn on_beat(at: Size) -> Performance {
  var play = new_performance(0, 1)
  perform(edit play, copy play.round.winning_moves[..at])
  play.advance(play.beat_times[at] - play.time)
  play
}

test "the winning keys bring the cups home from anywhere in each beat's window" (seed: Int) {
  (offset, percent) = each((-180ms, 40), (0s, 100), (100ms, 75), (180ms, 40))
  var play = new_performance(seed.floor_mod(songs.all.size), seed)
  perform(edit play, copy play.round.winning_moves, offset)
  expect play.is_over() and play.circle.is_home() and play.tally.percent() == percent
}

test "a fixed beat takes only its own key, and moves the cups the same for any" {
  (at, wanted) = each((0, Action.clap), (3, Action.pass), (6, Action.flip))
  action = each(Action.all)
  var play = on_beat(at)
  play.press(action)
  expect play.tally.grades[at] == if action == wanted { Grade.perfect } else { :wrong_key }
  expect play.circle == on_beat(at + 1).circle
}

test "a choice takes a pass, a flip or a swap, and a clap is a stray that leaves it open" {
  (action, trick) = each((Action.pass, Trick.plain), (:flip, :flip), (:swap, :swap))
  claps = each(0..3)
  var play = on_beat(7)
  for _ in 0..claps { play.press(:clap) }
  play.press(action)
  expect play.moves[7].trick == trick
  expect play.tally.grades[7] is :perfect and play.tally.strays == claps
}

test "a second key can't change a choice" {
  var play = on_beat(7)
  play.press(:flip)
  play.press(:swap)
  expect play.moves.size == 8 and play.moves[7].trick is :flip and play.tally.strays == 1
}

test "keys before the first beat and after the last cost nothing" {
  var play = new_performance(0, 1)
  play.press(:clap)
  perform(edit play, copy play.round.winning_moves)
  play.press(:clap)
  expect play.tally.percent() == 100
}

test "with no keys, every beat is missed and the cups end as forecast" {
  var play = new_performance(each(0..songs.all.size), 1)
  expected = forecast.ending(play.circle, play.beats_left(), :plain)
  play.advance(1h)
  expect play.is_over() and play.circle == expected
  expect play.tally.grades.all(grade => grade is :missed)
}

test "holding a key down scores next to nothing" {
  var play = new_performance(each(0..songs.all.size), 1)
  action = each(Action.all)
  while not play.is_over() {
    play.advance(30ms)
    play.press(action)
  }

  expect play.tally.percent() < 5
}

test "no key is ever within reach of two beats" {
  times = songs.all[each(0..songs.all.size)].beat_times()
  for at in 1..times.size { expect times[at] - times[at - 1] > timing.window * 2 }
}

test "a clap that's late enough to land on the choice after it doesn't spoil the round" {
  // At the top tempo, a choice's window opens 195 ms after the clap before it.
  lateness = each(181ms, 195ms, 250ms, 370ms)
  var play = new_performance(4, each(1..=3))
  moves = play.round.winning_moves
  for clap in 6..moves.size by 8 {
    perform(edit play, moves[clap - 6..clap])
    play.advance(play.beat_times[clap] + lateness - play.time)
    play.press(:clap)
    play.advance(play.beat_times[clap + 1] - play.time)
    play.press(helpers.action_to_make(:choice, moves[clap + 1]))
  }

  expect play.circle.is_home()
  expect play.tally.grades.count(grade => grade is :missed) == 10 and play.tally.strays == 10
}

test "a player who lags on the other beats, but makes each choice on time, wins" {
  // Each key lands on the beat after its own, so the last clap of a bar lands on the choice.
  (song, lag) = each((1, 450ms), (2, 360ms), (3, 300ms), (4, 250ms))
  var play = new_performance(song, each(1..=3))
  round = play.round
  for at, beat in round.beats {
    play.advance(play.beat_times[at] + (if beat is :choice { 0s } else { lag }) - play.time)
    play.press(helpers.action_to_make(beat, round.winning_moves[at]))
  }

  expect play.circle.is_home()
}

// What a clumsy player does about a beat that isn't a choice.
data Fumble { offset: FumbleOffset, presses: Presses }
type Presses = Int where 0 <= it <= 2

// In milliseconds. An F or a P that's any later can land on the choice, and count as it.
type FumbleOffset = Int where -500 <= it <= 500

test "the winning choices win, however the keys for the other beats are timed" (
  seed: Int,
  bar: [Fumble; 7],
  choice_at: u8,
) {
  var play = new_performance(each(0..songs.all.size), seed)
  (round, times) = (play.round, play.beat_times)
  choice_offset = 1ms * (Int(choice_at) * 360 / 255) - 180ms
  for at, beat in round.beats {
    // The keys keep their order, so none comes after the choice that ends its bar.
    choice_time = times[at - at % 8 + 7] + choice_offset
    (time, presses) = match bar.get(at % 8) {
      some(fumble) => (min(times[at] + 1ms * fumble.offset, choice_time), Int(fumble.presses))
      none => (choice_time, 1)
    }

    play.advance(max(time - play.time, 0s))
    for _ in 0..presses {
      play.press(helpers.action_to_make(beat, round.winning_moves[at]))
    }
  }

  expect play.is_over() and play.circle.is_home()
}

// A key, and the tens of milliseconds since the one before it.
data Tap { action: Action, delay: TapDelay }
type TapDelay = Int where 0 <= it <= 30

// The model notes which key settled each beat, when it came, and whether it was right.
test "a flurry of keys is judged as a plain model of the rules says" (taps: List<Tap>) {
  (song, first) = each((0, 5), (3, 54), (4, 68))
  var play = new_performance(song, 1)
  perform(edit play, copy play.round.winning_moves[..first])
  var settled_by = Map<Int, (Action, Duration, Bool)>(), strays = 0
  last_key = helpers.action_to_make(play.round.beats[first - 1], play.moves[first - 1])
  settled_by[first - 1] = (last_key, play.time, true)
  for Tap { action, delay } in taps {
    play.advance(10ms * delay)
    (before, next) = (play, play.moves.size)
    if play.is_over() { break }
    play.press(action)

    step = songs.all[song].pattern.get(next % 8)
    is_right = if step is some(wanted) { wanted.name == action.name } else { action is not :clap }
    is_on_beat = (play.time - play.beat_times[next]).abs() <= 180ms
    is_repeat = settled_by.get(next - 1) is some((key, time, true))
      and key == action
      and play.time - time <= 250ms
    if is_on_beat and (is_right or (step is not none and not is_repeat)) {
      settled_by[next] = (action, play.time, is_right)
      expect play.moves.size == next + 1 and (play.tally.grades[next].points > 0) == is_right
    } else if is_repeat {
      expect play == before
    } else {
      strays += 1
      expect play.moves.size == next and play.tally.streak == 0
    }

    expect play.tally.strays == strays
  }
}

test "no double tap makes a choice, in any song, however late the hit and its repeat" {
  var play = new_performance(each(0..songs.all.size), 1)
  round = play.round
  for at, beat in round.beats {
    action = helpers.action_to_make(beat, round.winning_moves[at])
    offset = if at % 8 == 6 { 180ms } else { 0s }
    play.advance(play.beat_times[at] + offset - play.time)
    play.press(action)
    if at % 8 == 6 {
      play.advance(250ms)
      play.press(action)
      expect play.moves.size == at + 1
    }
  }

  expect play.circle.is_home() and play.tally.strays == 0
}
