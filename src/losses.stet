// Finds where a round was lost, by trying every way to make the choices that were left.
import ./circle { Circle, Trick }
import ./performance { Performance }
import ./rounds { Beat }

// The first choice after which no choices at all could bring every cup home upright.
pub data Loss {
  beat: Size,
  chosen: Trick?,             // none if the choice was missed
  alternatives: List<Trick>,  // the choices that would have kept a way home
}

// Returns none while the round can still be won.
pub fn find(play: Performance) -> Loss? {
  if can_get_home(play.circle, play.beats_left()) { return none }

  // Going backward keeps the searches small, since each bar that's left triples one.
  var circle = play.circle
  for at, move in reverse play.moves {
    circle = circle.before(move)
    if play.round.beats[at] is :choice {
      alternatives = Trick.all.filter(trick => {
        can_get_home(circle.after(Beat.choice.move(trick)), play.round.beats[at + 1..])
      })

      if not alternatives.is_empty() {
        chosen = if play.tally.grades[at] is :missed { none } else { some(move.trick) }
        return Loss { beat: at, chosen, alternatives }
      }
    }
  }

  panic("every round can be won from its start")
}

fn can_get_home(now: Circle, beats: [Beat]) -> Bool {
  beat = beats.first() else return now.is_home()
  match beat {
    :fixed(move) => can_get_home(now.after(move), beats[1..])
    :choice => Trick.all.any(trick => can_get_home(now.after(beat.move(trick)), beats[1..]))
  }
}
