// Deals a round, by working backward from a winning sequence of choices.
import random { Rng }
import ./circle { Circle, Move, Trick, played, player, seats }
import ./songs { Song }

// A choice is a handoff into which the player may slip a trick.
pub type Beat = fixed(Move) | choice

// Returns what happens on this beat if the player wants `trick`.
pub fn Beat.move(self, trick: Trick) -> Move {
  claim @allows(result)

  match self {
    :fixed(move) => move
    :choice => Move { step: :pass, seat: player, trick }
  }
}

pub spec fn Beat.allows(self, move: Move) -> Bool {
  match self {
    :fixed(only) => move == only
    :choice => move.step is :pass and move.seat == player
  }
}

pub type Round {
  pub readonly start: Circle,
  pub readonly beats: List<Beat>,
  pub readonly winning_moves: List<Move>,
}
  // The player can make the winning moves, and they bring every cup home.
  claim @winning_moves.size == @beats.size
  claim every at in 0..@beats.size { @beats[at].allows(@winning_moves[at]) }
  claim played(@start, @winning_moves).is_home()

// Returns the round that's won by `tricks`, which has an entry for every beat.
pub fn Round.built_backward(take beats: List<Beat>, tricks: [Trick]) -> Round {
  require tricks.size == beats.size

  winning_moves = List.filled_by(beats.size, at => beats[at].move(tricks[at]))
  Round { start: Circle.home().rewound(winning_moves), beats, winning_moves }
}

// Picks out the player's choices from the moves of this round's first beats.
pub fn Round.choices_in(self, moves: [Move]) -> List<Trick> {
  var choices = List<Trick>()
  for at, move in moves {
    if @beats[at] is :choice { choices.push(move.trick) }
  }

  choices
}

pub fn deal(song: Song, edit rng: Rng) -> Round {
  bar = random_bar(song, edit rng)
  var beats = List<Beat>(), tricks = List<Trick>()
  for choice in random_tricks(song.winning_tricks, song.bars, edit rng) {
    beats.extend(bar)
    tricks.append(bar.map(beat => if beat is :choice { choice } else { :plain }))
  }

  Round.built_backward(beats, tricks)
}

// Gives each trickster a beat of their own, so that the eye can follow them. None gets a beat on
// which everyone flips, where a second flip would look like no move at all.
fn random_bar(song: Song, edit rng: Rng) -> List<Beat> {
  var free_beats =
    List.filled_by(song.pattern.size, at => at).filter(at => song.pattern[at] is not :flip)
  rng.shuffle(edit free_beats)

  friends = seats.filter(seat => seat != player)
  var moves = song.pattern.map(step => Move { step })
  for index, trick in random_tricks(song.tricksters, friends.size, edit rng) {
    edit move = moves[free_beats[index]]
    (move.seat, move.trick) = (friends[index], trick)
  }

  moves.map(move => Beat.fixed(move)) + [Beat.choice]
}

// Returns a mix of `count` flips and swaps, hidden among enough plain moves to make `total`.
fn random_tricks(count: Size, total: Size, edit rng: Rng) -> List<Trick> {
  flips = (count + rng.below(2)) / 2
  var tricks = List.filled(flips, Trick.flip)
  tricks.grow_to(count, :swap)
  tricks.grow_to(total, :plain)
  rng.shuffle(edit tricks)
  tricks
}
