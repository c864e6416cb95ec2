// Looks ahead to the pour. Nobody can follow six cups through a whole song, so the screen shows a
// forecast, and the game only deals rounds that can be won by reading it.
import random { Rng }
import ./circle { Circle, Trick, player, seats }
import ./rounds { Beat, Round }
import ./songs { Song }

// Returns how the cups end if the next choice is `trick`, and all later ones are plain passes.
pub fn ending(now: Circle, beats_left: [Beat], trick: Trick) -> Circle {
  var later = now, next_trick = trick
  for beat in beats_left {
    later = later.after(beat.move(next_trick))
    if beat is :choice { next_trick = :plain }
  }

  later
}

// Returns the cups as they'll be when the next choice comes, or none if there are no more.
pub fn at_next_choice(now: Circle, beats_left: [Beat]) -> Circle? {
  var later = now
  for beat in beats_left {
    :fixed(move) = beat else return later
    later = later.after(move)
  }

  none
}

// The rule of thumb that the game teaches for the next choice: swap if that sends a cup to its
// owner, or else flip if your cup would end upside down, or else pass.
pub fn advice(now: Circle, beats_left: [Beat]) -> Trick? {
  held = (try at_next_choice(now, beats_left)).cups[player]
  passed = ending(now, beats_left, :plain).cups
  swapped = ending(now, beats_left, :swap).cups
  if seats.any(seat => swapped[seat].owner == seat and passed[seat].owner != seat) { return :swap }
  if passed.any(cup => cup.owner == held.owner and not cup.is_upright) { return :flip }
  :plain
}

// Deals until the rule of thumb leads to the winning choices.
pub fn readable_deal(song: Song, edit rng: Rng) -> Round {
  loop {
    round = rounds.deal(song, edit rng)
    if is_readable(round) { return round }
  }
}

fn is_readable(round: Round) -> Bool {
  var now = round.start
  for at, move in round.winning_moves {
    if round.beats[at] is :choice and advice(now, round.beats[at..]) != move.trick { return false }
    now = now.after(move)
  }

  true
}
