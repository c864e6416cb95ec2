// A plain model of the table, which shares none of the game's code for moving or looking ahead.
// A cup is its owner's initial, which is a capital if the cup is upright.
import ./circle { Step, Trick }
import ./rounds { Round }

pub const initials = "YABCDE"

pub fn is_upright(cup: u8) -> Bool { cup is 'A'..='Z' }

pub fn initial(cup: u8) -> Char {
  Char(if is_upright(cup) { cup } else { turned(cup) })
}

fn turned(cup: u8) -> u8 { cup ^ 0x20 }

// Returns the cup at each seat after a round's first beats, given a choice for each bar. Bars with
// no choice given end in a plain pass.
pub fn cups_after(round: Round, beats: Size, choices: [Trick]) -> List<u8> {
  var cups = round.start.cups.map(cup => {
    if cup.is_upright { initials[cup.owner] } else { turned(initials[cup.owner]) }
  })

  for at, beat in round.beats[..beats] {
    (seat, trick, step) = match beat {
      :fixed(move) => (Int(move.seat), move.trick, move.step)
      :choice => (0, choices.get(at / 8) else :plain, Step.pass)
    }

    if trick is :flip { cups[seat] = turned(cups[seat]) }
    if trick is :swap { cups.swap(seat, (seat + 5) % 6) }
    if step is :flip { cups = cups.map(turned) }
    if step is :pass { cups = cups[5..] + cups[..5] }
  }

  cups
}

pub fn cups_at_pour(round: Round, choices: [Trick]) -> List<u8> {
  cups_after(round, round.beats.size, choices)
}

// Returns what the rule of thumb says to choose in the bar after these choices.
pub fn rule_of_thumb(round: Round, choices: [Trick]) -> Trick {
  held = initial(cups_after(round, 8 * choices.size + 7, choices)[0])
  passed = cups_at_pour(round, choices)
  swapped = cups_at_pour(round, choices + [Trick.swap])
  for seat, cup in swapped {
    if cup != passed[seat] and initial(cup) == Char(initials[seat]) { return :swap }
  }

  if passed.any(cup => initial(cup) == held and not is_upright(cup)) { :flip } else { :plain }
}

// Returns every sequence of choices that wins this round.
pub fn ways_home(round: Round) -> List<List<Trick>> {
  bars = round.beats.size / 8
  List
    .filled_by(3.pow(bars), number => {
      List.filled_by(bars, bar => Trick.all[number / 3.pow(bar) % 3])
    })
    .filter(choices => cups_at_pour(round, choices) == initials.bytes)
}

// Returns the first bar, counting from 0, where these choices have left every one of `ways`, and
// the choices that wouldn't have.
pub fn loss(ways: [List<Trick>], choices: [Trick]) -> (Int, List<Trick>)? {
  for bar, choice in choices {
    open = Trick.all.filter(trick => ways.any(way => way[..bar + 1] == choices[..bar] + [trick]))
    if not open.has(choice) { return (bar, open) }
  }

  none
}
