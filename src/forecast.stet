// Looks ahead to the pour. Nobody can follow six cups through a whole song, so the screen shows a
// forecast, and the game only deals rounds that can be won by reading it.
import random { Rng }
import ./circle { Circle, Move, Trick, played, played_in_two_parts, player, seats }
import ./performance { Performance }
import ./rounds { Beat, Round }
import ./songs { Song }

// Returns how the cups end if the next choice is `trick`, and all later ones are plain passes.
pub fn ending(now: Circle, beats_left: [Beat], trick: Trick) -> Circle {
  claim result == played(now, planned(beats_left, trick))

  var later = now, next_trick = trick
  for at, beat in beats_left {
    // The beats so far have gone as planned, and the trick is spent if one of them was a choice.
    invariant later == played(now, planned(beats_left[..at], trick))
    invariant next_trick == if beats_left[..at].has(:choice) { :plain } else { trick }

    later = later.after(beat.move(next_trick))
    if beat is :choice { next_trick = :plain }
  }

  later
}

// Returns the cups as they'll be when the next choice comes, or none if there are no more.
pub fn at_next_choice(now: Circle, beats_left: [Beat]) -> Circle? {
  claim (result is none) == not beats_left.has(:choice)
  claim if beats_left.find(:choice) is some(next) {
    result == played(now, planned(beats_left[..next], :plain))
  }

  var later = now
  for at, beat in beats_left {
    invariant later == played(now, planned(beats_left[..at], :plain))

    :fixed(move) = beat else return later
    later = later.after(move)
  }

  none
}

// The rule of thumb that the game teaches for the next choice: swap if that sends a cup to its
// owner, or else flip if your cup would end upside down, or else pass.
pub fn advice(now: Circle, beats_left: [Beat]) -> Trick? {
  // It never talks the player out of a win that passing would get.
  claim if ending(now, beats_left, :plain).is_home() { (result else :plain) is :plain }

  held = (try at_next_choice(now, beats_left)).cups[player]
  passed = ending(now, beats_left, :plain).cups
  swapped = ending(now, beats_left, :swap).cups
  if seats.any(seat => swapped[seat].owner == seat and passed[seat].owner != seat) { return :swap }
  if passed.any(cup => cup.owner == held.owner and not cup.is_upright) { return :flip }
  :plain
}

// Deals until the rule of thumb leads to the winning choices.
pub fn readable_deal(song: Song, edit rng: Rng) -> Round {
  loop {
    round = rounds.deal(song, edit rng)
    if is_readable(round) { return round }
  }
}

fn is_readable(round: Round) -> Bool {
  var now = round.start
  for at, move in round.winning_moves {
    if round.beats[at] is :choice and advice(now, round.beats[at..]) != move.trick { return false }
    now = now.after(move)
  }

  true
}

// The moves that these beats make if their first choice is `trick`, and the others are passes.
pub spec fn planned(beats: [Beat], trick: Trick) -> [Move] {
  claim result.size == beats.size
  claim every at in 0..beats.size {
    result[at] == beats[at].move(if beats[..at].has(:choice) { :plain } else { trick })
  }

  last = beats.last() else return []
  earlier = beats[..beats.size - 1]
  planned(earlier, trick) + [last.move(if earlier.has(:choice) { :plain } else { trick })]
}

// Take a performance at any point, on the winning path or off it, and any way that it later ends.
pub proof fn forecast_comes_true(now: Performance, ended: Performance, next: Size) {
  require ended.continues(now) and ended.is_over()

  // The next choice is on beat `next`.
  require now.moves.size <= next < now.round.beats.size and now.round.beats[next] is :choice
  require every at in now.moves.size..next { now.round.beats[at] is not :choice }

  // That choice is made with the cups that were forecast.
  claim at_next_choice(now.circle, now.beats_left())
    == played(ended.round.start, ended.moves[..next])

  // If the player only passes after it, the lemonade is poured into the cups forecast for it.
  spec only_passes = every at in next + 1..ended.moves.size {
    if ended.round.beats[at] is :choice { ended.moves[at].trick is :plain }
  }

  claim if only_passes {
    ending(now.circle, now.beats_left(), ended.moves[next].trick) == ended.circle
  }

  // The real moves are those already made, and then the very ones that the forecast planned.
  spec done = now.moves.size
  played_in_two_parts(now.round.start, ended.moves, done)
  played_in_two_parts(now.round.start, ended.moves[..next], done)
  prove planned(now.beats_left()[..next - done], :plain) == ended.moves[done..next]
  prove if only_passes {
    planned(now.beats_left(), ended.moves[next].trick) == ended.moves[done..]
  }
}
