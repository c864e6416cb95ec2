// The six cups on the table, and what one beat does to them.

pub const seat_count = 6

// Seats are numbered in the direction of passing, which is to each person's right.
pub type Seat = Int where 0 <= it < seat_count

pub const player: Seat = 0
pub const seats: [Seat; 6] = [0, 1, 2, 3, 4, 5]

pub fn right_of(seat: Seat) -> Seat {
  if seat == seat_count - 1 { 0 } else { seat + 1 }
}

pub fn left_of(seat: Seat) -> Seat {
  if seat == 0 { seat_count - 1 } else { seat - 1 }
}

pub data Cup { owner: Seat, is_upright: Bool }

// What everyone does together on a beat.
pub type Step = clap | flip | pass

// What one person slips in just before the step. A swap trades their cup for the one on their left.
pub type Trick = plain | flip | swap

// All that happens on one beat: the person at `seat` does `trick`, and then everyone does `step`.
pub data Move { step: Step, seat: Seat = player, trick: Trick = :plain }

// Returns the trick that one person does on this move.
pub fn Move.trick_by(self, seat: Seat) -> Trick {
  if seat == @seat { @trick } else { :plain }
}

// Returns where this move takes the cup that was at `from`.
pub fn Move.destination(self, from: Seat) -> Seat {
  traded = @after_trick(from)
  if @step is :pass { right_of(traded) } else { traded }
}

// Returns where the cup that this move takes to `to` came from.
pub fn Move.origin(self, to: Seat) -> Seat {
  claim @destination(result) == to

  @after_trick(if @step is :pass { left_of(to) } else { to })
}

fn Move.after_trick(self, from: Seat) -> Seat {
  if @trick is not :swap { return from }
  if from == @seat { left_of(@seat) } else if from == left_of(@seat) { @seat } else { from }
}

// Returns how many times this move flips the cup that was at `from`.
pub fn Move.flips(self, from: Seat) -> Int {
  by_trick = if @trick is :flip and from == @seat { 1 } else { 0 }
  by_step = if @step is :flip { 1 } else { 0 }
  by_trick + by_step
}

fn Cup.flipped(self, times: Int) -> Cup {
  Cup { ..self, is_upright: @is_upright == (times % 2 == 0) }
}

fn cups_by_seat(cup_at: fn(Seat) -> Cup) -> [Cup; 6] {
  [cup_at(0), cup_at(1), cup_at(2), cup_at(3), cup_at(4), cup_at(5)]
}

// The cup that sits before each seat.
pub type Circle { pub readonly cups: [Cup; 6] }
  // No cup is lost or duplicated.
  claim every owner in 0..seat_count { @cups.count(cup => cup.owner == owner) == 1 }

pub fn Circle.home() -> Circle {
  claim result.is_home()

  Circle { cups: cups_by_seat(owner => Cup { owner, is_upright: true }) }
}

pub fn Circle.is_home(self) -> Bool {
  claim result
    == every seat in 0..seat_count { @cups[seat].owner == seat and @cups[seat].is_upright }

  seats.all(seat => @cups[seat] == Cup { owner: seat, is_upright: true })
}

pub fn Circle.after(self, move: Move) -> Circle {
  claim every from: Seat {
    result.cups[move.destination(from)] == @cups[from].flipped(move.flips(from))
  }

  Circle {
    cups: cups_by_seat(to => {
      from = move.origin(to)
      @cups[from].flipped(move.flips(from))
    }),
  }
}

// Returns the circle that `move` turns into this one.
pub fn Circle.before(self, move: Move) -> Circle {
  claim result.after(move) == self
  claim every earlier: Circle {
    if earlier.after(move) == self { result == earlier }
  }

  Circle { cups: cups_by_seat(from => @cups[move.destination(from)].flipped(move.flips(from))) }
}

// Returns the circle that `moves` turn into this one, by undoing them from the last to the first.
pub fn Circle.rewound(self, moves: [Move]) -> Circle {
  claim played(result, moves) == self
  claim every earlier: Circle {
    if played(earlier, moves) == self { result == earlier }
  }

  last = moves.last() else return self
  @before(last).rewound(moves[..moves.size - 1])
}

pub spec fn played(start: Circle, moves: [Move]) -> Circle {
  last = moves.last() else return start
  played(start, moves[..moves.size - 1]).after(last)
}

pub proof fn played_in_two_parts(start: Circle, moves: [Move], split: Size) {
  require split <= moves.size

  claim played(start, moves) == played(played(start, moves[..split]), moves[split..])

  if split < moves.size { played_in_two_parts(start, moves[..moves.size - 1], split) }
}

// Where one cup is, and how often it has been flipped on its way there.
pub spec data Journey { seat: Int, flips: Int }

// Follows one cup, as an onlooker would. It shares no code with the moves that it checks.
pub spec fn journey(from: Seat, moves: [Move]) -> Journey {
  claim 0 <= result.seat < 6 and result.flips >= 0

  move = moves.last() else return Journey { seat: from, flips: 0 }
  so_far = journey(from, moves[..moves.size - 1])
  is_held = so_far.seat == move.seat
  is_incoming = (so_far.seat + 1) % 6 == move.seat
  by_swap = if move.trick is not :swap {
    0
  } else if is_held {
    5
  } else if is_incoming {
    1
  } else {
    0
  }

  by_pass = if move.step is :pass { 1 } else { 0 }
  own_flip = if move.trick is :flip and is_held { 1 } else { 0 }
  shared_flip = if move.step is :flip { 1 } else { 0 }
  Journey {
    seat: (so_far.seat + by_swap + by_pass) % 6,
    flips: so_far.flips + own_flip + shared_flip,
  }
}

// After any moves, a cup faces the way that it started just if it has had an even number of flips.
pub proof fn direction_follows_flips(start: Circle, moves: [Move], from: Seat) {
  spec trip = journey(from, moves)
  spec cup = played(start, moves).cups[trip.seat]
  claim cup.owner == start.cups[from].owner
  claim (cup.is_upright == start.cups[from].is_upright) == (trip.flips % 2 == 0)

  if not moves.is_empty() {
    direction_follows_flips(start, moves[..moves.size - 1], from)
  }
}
