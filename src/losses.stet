// Finds where a round was lost, by trying every way to make the choices that were left.
part ways_home

import ./circle { Circle, Move, Trick, played }
import ./performance { Performance }
import ./rounds { Beat, Round }

// The first choice after which no choices at all could bring every cup home upright.
pub data Loss {
  beat: Size,
  chosen: Trick?,             // none if the choice was missed
  alternatives: List<Trick>,  // the choices that would have kept a way home
}

// Whether some choices for these beats bring every cup home upright.
pub spec fn has_way_home(now: Circle, beats: [Beat]) -> Bool {
  beat = beats.first() else return now.is_home()
  has_way_home(now.after(beat.move(:plain)), beats[1..])
    or has_way_home(now.after(beat.move(:flip)), beats[1..])
    or has_way_home(now.after(beat.move(:swap)), beats[1..])
}

// Whether a round that starts with these moves can still be won.
pub spec fn is_open(round: Round, moves: [Move]) -> Bool {
  moves.size <= round.beats.size
    and has_way_home(played(round.start, moves), round.beats[moves.size..])
}

// Whether `found` is the truth about where this try was lost, or that it hasn't been.
pub spec fn describes(found: Loss?, play: Performance) -> Bool {
  (round, moves) = (play.round, play.moves)
  loss = found else return is_open(round, moves)
  at = loss.beat
  at < moves.size
    and round.beats[at] is :choice
    and is_open(round, moves[..at])
    and not is_open(round, moves[..at + 1])
    and not is_open(round, moves)
    and (loss.chosen is none) == (play.tally.grades[at] is :missed)
    and (loss.chosen is none or loss.chosen == moves[at].trick)
    and every trick: Trick {
      loss.alternatives.has(trick) == is_open(round, moves[..at] + [Beat.choice.move(trick)])
    }
}

// Returns none while the round can still be won.
pub fn find(play: Performance) -> Loss? {
  claim describes(result, play)

  if can_get_home(play.circle, play.beats_left()) { return none }

  // Going backward keeps the searches small, since each bar that's left triples one.
  var circle = play.circle
  for at, move in reverse play.moves {
    invariant circle == played(play.round.start, play.moves[..at])
    invariant not is_open(play.round, play.moves[..at])

    circle = circle.before(move)
    if play.round.beats[at] is :choice {
      alternatives = Trick.all.filter(trick => {
        can_get_home(circle.after(Beat.choice.move(trick)), play.round.beats[at + 1..])
      })

      if not alternatives.is_empty() {
        chosen = if play.tally.grades[at] is :missed { none } else { some(move.trick) }
        return Loss { beat: at, chosen, alternatives }
      }
    }
  }

  panic("every round can be won from its start")
}

fn can_get_home(now: Circle, beats: [Beat]) -> Bool {
  claim result == has_way_home(now, beats)

  beat = beats.first() else return now.is_home()
  match beat {
    :fixed(move) => can_get_home(now.after(move), beats[1..])
    :choice => Trick.all.any(trick => can_get_home(now.after(beat.move(trick)), beats[1..]))
  }
}
