// Judges how well each beat was hit.

// How far from a beat a key still counts. Even at the top tempo, two beats' windows don't meet.
pub const window = 180ms

// How long after a hit the same key is taken for a double tap.
pub const double_tap_time = 250ms

pub table Grade | points: Size {
  perfect       | 100
  good          | 75
  early         | 40
  late          | 40
  wrong_key     | 0
  missed        | 0
}

// `offset` is negative before the beat. Returns none if the key is too far off to belong to it.
pub fn grade(offset: Duration) -> Grade? {
  claim (result == :perfect) == (-60ms <= offset <= 60ms)
  claim (result == :good) == (-120ms <= offset < -60ms or 60ms < offset <= 120ms)
  claim (result == :early) == (-180ms <= offset < -120ms)
  claim (result == :late) == (120ms < offset <= 180ms)
  claim (result is none) == (offset < -180ms or offset > 180ms)

  distance = offset.abs()
  if distance <= 60ms { return :perfect }
  if distance <= 120ms { return :good }
  if distance > window { return none }
  if offset < 0s { :early } else { :late }
}

pub type Tally {
  pub readonly grades: List<Grade> = [],  // one for each beat so far
  pub readonly strays: Size = 0,          // keys pressed between beats
  pub readonly streak: Size = 0,
  pub readonly best_streak: Size = 0,
}

pub fn Tally.new() -> Tally { Tally {} }

pub fn Tally.add(edit self, judged: Grade) {
  @grades.push(judged)
  @streak = if judged.points > 0 { @streak + 1 } else { 0 }
  @best_streak = max(@best_streak, @streak)
}

pub fn Tally.add_stray(edit self) {
  claim @percent() <= (old self).percent()

  @strays += 1
  @streak = 0
}

// A stray key counts like one more missed beat, so hammering the keys doesn't pay.
pub fn Tally.percent(self) -> Int {
  claim 0 <= result <= 100

  tries = @grades.size + @strays
  if tries == 0 { 100 } else { @grades.sum(judged => judged.points) / tries }
}

// Returns whether the player has slipped, and hasn't hit a beat since.
pub fn Tally.is_off_beat(self) -> Bool { @streak == 0 and @grades.size + @strays > 0 }
