import ./circle { Move, Trick }
import ./helpers { new_performance, perform }
import ./rounds { Beat, Round }

// A flip wins this round at either of its choices, since the cups go right round between them.
fn score_for(first: Trick, second: Trick) -> Score {
  beats = [Beat.choice] + List.filled(5, Beat.fixed(Move { step: :pass })) + [Beat.choice]
  round = Round.built_backward(beats, [:flip, :plain, :plain, :plain, :plain, :plain, :plain])
  var play = Performance.new(round, List.filled_by(7, at => 1s * at))
  perform(edit play, List.filled_by(7, at => beats[at].move(if at == 0 { first } else { second })))
  score(play)
}

test "choices that a round wasn't built from win too, if they get the cups home" {
  choices = (each(Trick.all), each(Trick.all))
  expect score_for(choices.0, choices.1).is_win == (choices is (:flip, :plain) | (:plain, :flip))
}

test "a wet lap scores nothing, and a borrowed cup scores half" {
  spilled = score_for(:plain, :plain)
  expect (spilled.dry_laps, spilled.cups_home, spilled.total(), spilled.stars()) == (5, 5, 1750, 0)
  mixed = score_for(:flip, :swap)
  expect (mixed.dry_laps, mixed.cups_home, mixed.total(), mixed.stars()) == (6, 4, 1750, 0)
}

test "a win earns more stars for better timing" {
  (offset, stars, total) = each((0s, 3, 1900), (100ms, 2, 1650), (150ms, 1, 1300))
  var play = new_performance(0, 1)
  perform(edit play, copy play.round.winning_moves, offset)
  expect score(play).stars() == stars and score(play).total() == total
}

test "the second star comes at 70% timing and the third at 90%, but only with a win" {
  (timing_percent, stars) = each((0, 1), (69, 1), (70, 2), (89, 2), (90, 3), (100, 3))
  expect Score { ..score_for(:flip, :plain), timing_percent }.stars() == stars
  expect Score { ..score_for(:plain, :plain), timing_percent }.stars() == 0
}
