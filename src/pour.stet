// The pour at the end of a song, and the score.
import ./circle { Circle, Cup, Seat, played, seat_count, seats }
import ./performance { Performance }

// What comes of pouring lemonade at one seat.
pub table Serving | points: Size {
  own_cup         | 150
  borrowed_cup    | 75
  wet_lap         | 0
}

pub fn serving(circle: Circle, seat: Seat) -> Serving {
  claim (result is :wet_lap) == not circle.cups[seat].is_upright
  claim (result is :own_cup) == (circle.cups[seat] == Cup { owner: seat, is_upright: true })

  cup = circle.cups[seat]
  if not cup.is_upright { :wet_lap } else if cup.owner == seat { :own_cup } else { :borrowed_cup }
}

pub data Score {
  is_win: Bool,
  dry_laps: Int,
  cups_home: Int,
  pour_points: Int,
  timing_percent: Int,
}

pub fn score(play: Performance) -> Score {
  require play.is_over()

  // Only where the cups end decides a win, and not which choices or timing got them there.
  spec ending = played(play.round.start, play.moves)
  claim result.is_win == ending.is_home()
  claim result.dry_laps == ending.cups.count(cup => cup.is_upright)
  claim result.cups_home
    == seats.count(seat => ending.cups[seat] == Cup { owner: seat, is_upright: true })
  claim result.pour_points == 150 * result.cups_home + 75 * (result.dry_laps - result.cups_home)
  claim result.timing_percent == play.tally.percent()

  // The choices that a round was built from never lose, and nobody wins with a wet lap.
  claim if play.moves == play.round.winning_moves { result.is_win }
  claim if result.is_win { result.dry_laps == seat_count }

  servings = seats.map(seat => serving(play.circle, seat))
  Score {
    is_win: play.circle.is_home(),
    dry_laps: servings.count(served => served is not :wet_lap),
    cups_home: servings.count(served => served is :own_cup),
    pour_points: servings.sum(served => served.points),
    timing_percent: play.tally.percent(),
  }
}

pub fn Score.timing_points(self) -> Int { @timing_percent * 10 }

pub fn Score.total(self) -> Int {
  claim result == 10 * @timing_percent + @pour_points

  @timing_points() + @pour_points
}

pub fn Score.stars(self) -> Int {
  claim 0 <= result <= 3
  claim (result >= 1) == @is_win
  claim (result >= 2) == (@is_win and @timing_percent >= 70)
  claim (result == 3) == (@is_win and @timing_percent >= 90)

  if not @is_win { return 0 }
  if @timing_percent >= 90 { 3 } else if @timing_percent >= 70 { 2 } else { 1 }
}
