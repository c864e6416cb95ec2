// The proofs that a round is called lost just when it can't be won. The program never calls these.
part of losses

import ./circle { played_in_two_parts }

// No try that has been called lost goes on to win.
pub proof fn loss_is_final(now: Performance, loss: Loss, ended: Performance) {
  require describes(loss, now) and ended.began_as(now) and ended.is_over()

  claim not ended.circle.is_home()

  only_choices_lose(ended, now.moves.size, ended.moves.size)
}

// Any other try has moves left that win.
pub proof fn no_loss_is_overlooked(now: Performance) {
  require describes(none, now)

  spec rest = way_home(now.circle, now.beats_left())
  claim rest.size == now.beats_left().size
  claim every at in 0..rest.size { now.beats_left()[at].allows(rest[at]) }
  claim played(now.circle, rest).is_home()

  way_home_wins(now.circle, now.beats_left())
}

// What was found stays true as more beats are played, unless it was a way home and one is a choice.
pub proof fn stays_true(found: Loss?, earlier: Performance, later: Performance) {
  require describes(found, earlier) and later.began_as(earlier)

  spec count = earlier.moves.size
  claim if found is not none or not later.round.beats[count..later.moves.size].has(:choice) {
    describes(found, later)
  }

  only_choices_lose(later, count, later.moves.size)
}

// A round that still had a way home can only be lost by a later beat.
pub proof fn comes_after(loss: Loss, earlier: Performance, later: Performance) {
  require describes(none, earlier) and describes(loss, later) and later.began_as(earlier)

  claim loss.beat >= earlier.moves.size

  if loss.beat < earlier.moves.size { only_choices_lose(later, loss.beat + 1, earlier.moves.size) }
}

// There's a way home up to the beat that lost the round.
pub proof fn is_open_before(loss: Loss, play: Performance, count: Size) {
  require describes(loss, play) and count <= loss.beat

  claim is_open(play.round, play.moves[..count])

  only_choices_lose(play, count, loss.beat)
}

// Between two points of a try, a way home never opens, and only a choice closes one.
pub proof fn only_choices_lose(play: Performance, from: Size, to: Size) {
  require from <= to <= play.moves.size

  spec was_open = is_open(play.round, play.moves[..from])
  spec is_still_open = is_open(play.round, play.moves[..to])
  claim if is_still_open { was_open }
  claim if was_open and not play.round.beats[from..to].has(:choice) { is_still_open }

  decreases to - from

  if from < to { only_choices_lose(play, from + 1, to) }
}

pub spec fn way_home(now: Circle, beats: [Beat]) -> [Move] {
  claim result.size == beats.size

  beat = beats.first() else return []
  move = if has_way_home(now.after(beat.move(:plain)), beats[1..]) {
    beat.move(:plain)
  } else if has_way_home(now.after(beat.move(:flip)), beats[1..]) {
    beat.move(:flip)
  } else {
    beat.move(:swap)
  }

  [move] + way_home(now.after(move), beats[1..])
}

proof fn way_home_wins(now: Circle, beats: [Beat]) {
  require has_way_home(now, beats)

  spec moves = way_home(now, beats)
  claim every at in 0..beats.size { beats[at].allows(moves[at]) }
  claim played(now, moves).is_home()

  if not beats.is_empty() {
    way_home_wins(now.after(moves[0]), beats[1..])
    played_in_two_parts(now, moves, 1)
  }
}

// A round can be won from its start.
pub proof fn starts_open(round: Round) {
  claim is_open(round, [])

  winning_moves_are_a_way(round.start, round.beats, round.winning_moves)
}

proof fn winning_moves_are_a_way(now: Circle, beats: [Beat], moves: [Move]) {
  require moves.size == beats.size and played(now, moves).is_home()
  require every at in 0..beats.size { beats[at].allows(moves[at]) }

  claim has_way_home(now, beats)

  if not beats.is_empty() {
    played_in_two_parts(now, moves, 1)
    winning_moves_are_a_way(now.after(moves[0]), beats[1..], moves[1..])
  }
}
