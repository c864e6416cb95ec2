// One try at a round: the song's clock, the player's keys, and the cups as they move.
import ./circle { Circle, Move, Trick, played, played_in_two_parts }
import ./rounds { Beat, Round }
import ./timing { Grade, Tally }

// What the player's hands can do.
pub type Action = clap | flip | pass | swap

// Returns the trick that an action slips into a beat, or none if it doesn't fit that beat.
table trick_for(beat: Beat, action: Action) -> Trick? {
  :fixed(Move { step: :clap, .. }) | :clap => :plain
  :fixed(Move { step: :flip, .. }) | :flip => :plain
  :fixed(Move { step: :pass, .. }) | :pass => :plain
  :choice                          | :pass => :plain
  :choice                          | :flip => :flip
  :choice                          | :swap => :swap
  _                                | _     => none
}

// The action that hit a beat, and when it came.
pub data Hit { action: Action, time: Duration }

pub type Performance {
  pub readonly round: Round,
  pub readonly beat_times: List<Duration>,
  pub readonly time: Duration = 0s,
  pub readonly moves: List<Move> = [],
  pub readonly circle: Circle,
  pub readonly tally: Tally = Tally.new(),
  pub readonly history: List<Tally> = [Tally.new()],  // at the start, and just after each beat
  pub readonly is_leading_in: Bool = true,
  pub readonly last_hit: Hit? = none,  // of the last beat played, unless a lead-in has begun since
}
  claim @moves.size <= @round.beats.size and @beat_times.size == @round.beats.size
  // Each beat that has been played was judged once.
  claim @tally.grades.size == @moves.size
  // However the keys were timed, every beat made its own move, and nothing else moved a cup.
  claim every at in 0..@moves.size { @round.beats[at].allows(@moves[at]) }
  claim @circle == played(@round.start, @moves)
  claim @history.size == @moves.size + 1 and @history[0] == Tally.new()
  claim every count, tally in @history { tally.grades == @tally.grades[..count] }
  // Only a key that hit the last beat played can have its repeats forgiven.
  claim if @last_hit is some(hit) {
    @moves.size > 0
      and @tally.grades[@moves.size - 1].points > 0
      and fits(hit.action, @round.beats[@moves.size - 1])
  }
  // Nothing else changes the round, takes back a move or judges a beat again.
  claim every method except [retime, go_back_to] { @continues(old self) }

pub spec fn Performance.continues(self, earlier: Performance) -> Bool {
  @beat_times == earlier.beat_times and @began_as(earlier)
}

// Whether this try's first beats were played just as `earlier`'s were, at any speed.
pub spec fn Performance.began_as(self, earlier: Performance) -> Bool {
  count = earlier.moves.size
  @round == earlier.round
    and count <= @moves.size
    and @moves[..count] == earlier.moves
    and @tally.grades[..count] == earlier.tally.grades
    and @history[..count + 1] == earlier.history
}

// Whether the cups, the moves, the grades, the strays and the streaks are as they were.
pub spec fn Performance.stands_as(self, earlier: Performance) -> Bool {
  @continues(earlier)
    and @moves == earlier.moves
    and @circle == earlier.circle
    and @tally == earlier.tally
}

// Whether no stray key has counted since the last beat, so that the history ends with the tally.
pub spec fn Performance.is_just_after_beat(self) -> Bool { @history[@moves.size] == @tally }

// Whether the cups, the grades, the strays and the streaks are as they were just after the first
// `count` beats of `later`.
pub spec fn Performance.is_back_at(self, later: Performance, count: Int) -> Bool {
  later.began_as(self) and @moves.size == count and @is_just_after_beat()
}

// Whether nothing has changed but the clock and when the beats fall.
pub spec fn Performance.is_retimed_from(self, earlier: Performance) -> Bool {
  self == Performance { ..earlier, beat_times: @beat_times, time: @time }
}

// Whether the next beat is near enough for a key to play it, once `elapsed` has passed.
pub spec fn Performance.is_on_beat_after(self, elapsed: Duration) -> Bool {
  @moves.size < @beat_times.size and -180ms <= @time + elapsed - @beat_times[@moves.size] <= 180ms
}

// Whether the very moment of the next beat comes in the next `elapsed`.
pub spec fn Performance.is_due_in(self, elapsed: Duration) -> Bool {
  @next_beat_time() is some(due) and @time <= due <= @time + elapsed
}

// Whether this much time can pass before the next beat's window closes.
pub spec fn Performance.can_wait(self, elapsed: Duration) -> Bool {
  @moves.size < @beat_times.size and @time + elapsed - @beat_times[@moves.size] <= 180ms
}

// Whether all that's happened is that `action` has played one more beat, and scored.
pub spec fn Performance.has_hit(self, earlier: Performance, action: Action) -> Bool {
  at = earlier.moves.size
  trick = match action {
    :flip => Trick.flip
    :swap => :swap
    :clap | :pass => :plain
  }

  @continues(earlier)
    and @moves.size == at + 1
    and @moves[at] == @round.beats[at].move(trick)
    and @tally.grades[at].points > 0
    and @tally.strays == earlier.tally.strays
}

// Whether `action` would now be an extra tap on the last hit, and not a hit on the next beat.
pub spec fn Performance.forgives(self, action: Action) -> Bool {
  hit = @last_hit else return false
  hit.action == action
    and @time - hit.time <= 250ms
    and not (@is_on_beat_after(0s) and @asks_for(action))
}

// Whether this is a right action for the next beat.
pub spec fn Performance.asks_for(self, action: Action) -> Bool {
  @moves.size < @round.beats.size and fits(action, @round.beats[@moves.size])
}

// Whether this is one of the actions that a beat asks for.
spec fn fits(action: Action, beat: Beat) -> Bool {
  :fixed(move) = beat else return action is not :clap
  (action, move.step) is (:clap, :clap) | (:flip, :flip) | (:pass, :pass)
}

pub fn Performance.new(take round: Round, take beat_times: List<Duration>) -> Performance {
  require beat_times.size == round.beats.size

  Performance { circle: round.start, round, beat_times }
}

pub fn Performance.beats_left(self) -> [Beat] { @round.beats[@moves.size..] }
pub fn Performance.next_beat_time(self) -> Duration? { @beat_times.get(@moves.size) }
pub fn Performance.is_over(self) -> Bool { @moves.size == @round.beats.size }

// Returns whether the next beat's window closes before this much time has passed.
pub fn Performance.misses_beat_in(self, elapsed: Duration) -> Bool {
  @next_beat_time() is some(due) and @time + elapsed - due > timing.window
}

// Moves the song along. The friends cover for a missed beat, and a missed choice is a plain pass.
pub fn Performance.advance(edit self, elapsed: Duration) {
  claim @moves.size >= old @moves.size and @moves[..old @moves.size] == old @moves
  claim every at in old @moves.size..@moves.size {
    if @round.beats[at] is :choice { @moves[at].trick is :plain }
  }

  // A beat is missed when its window has closed, and no sooner.
  claim @time == old @time + elapsed
  claim every at in old @moves.size..@moves.size {
    @time - @beat_times[at] > 180ms and @tally.grades[at] is :missed
  }

  claim @is_over() or @time - @beat_times[@moves.size] <= 180ms
  claim @tally.strays == old @tally.strays
  claim if @moves.size > old @moves.size { @is_just_after_beat() }
  claim @last_hit == if @moves.size > old @moves.size { none } else { old @last_hit }

  @time += elapsed
  while @next_beat_time() is some(due) and @time - due > timing.window {
    @play_beat(:plain, :missed)
  }
}

// Winds the clock back if need be, so that the next beat is at least `lead` away.
pub fn Performance.lead_in(edit self, lead: Duration) {
  claim self == Performance { ..old self, time: @time, is_leading_in: true, last_hit: none }
  claim @time <= old @time
  claim if @next_beat_time() is some(due) { @time <= due - lead }

  if @next_beat_time() is some(due) { @time = min(@time, due - lead) }
  @is_leading_in = true
  @last_hit = none  // The clock may pass that hit's time again.
}

// Moves to the same point of the song, played at another speed.
pub fn Performance.retime(edit self, take beat_times: List<Duration>, time: Duration) {
  require beat_times.size == @round.beats.size

  claim @is_retimed_from(old self)

  (@beat_times, @time) = (beat_times, time)
}

// Undoes all but the first `count` beats, and any stray keys since the last of those.
pub fn Performance.go_back_to(edit self, count: Size) {
  require count <= @moves.size

  claim @is_back_at(old self, count)
  claim @beat_times == old @beat_times
    and @time == old @time
    and @is_leading_in == old @is_leading_in

  proof played_in_two_parts(@round.start, @moves, count)
  if count < @moves.size { @last_hit = none }
  @circle = @circle.rewound(@moves[count..])
  @moves.truncate(count)
  @history.truncate(count + 1)
  @tally = @history[count]
}

pub fn Performance.press(edit self, action: Action) {
  spec was = old self
  spec at = was.moves.size

  // A key plays one beat at most, and takes no time.
  claim at <= @moves.size <= at + 1 and @moves[..at] == was.moves and @time == was.time

  // It plays a beat just if it's on time, and is neither a double tap nor a clap on a choice.
  claim (@moves.size > at)
    == (was.is_on_beat_after(0s)
      and not was.forgives(action)
      and not (action is :clap and @round.beats[at] is :choice))

  // A key that plays a beat isn't a stray. The right one is graded by its time.
  claim if @moves.size > at { @tally.strays == was.tally.strays and @is_just_after_beat() }
  claim if @moves.size > at {
    if was.asks_for(action) {
      timing.grade(@time - @beat_times[at]) == @tally.grades[at]
    } else {
      @tally.grades[at] is :wrong_key
    }
  }

  // It makes a choice a flip or a swap just if that was the key.
  claim if @moves.size > at and @round.beats[at] is :choice {
    (@moves[at].trick is :flip) == (action is :flip)
      and (@moves[at].trick is :swap) == (action is :swap)
  }

  // If it hits, it starts the 250 ms of a double tap.
  claim if @moves.size > at and @tally.grades[at].points > 0 {
    @last_hit == Hit { action, time: @time }
  }

  // A key that plays no beat moves no cup, judges no beat and never improves the timing or a
  // streak.
  claim if @moves.size == at {
    self == Performance { ..was, tally: @tally }
      and @tally.grades == was.tally.grades
      and @tally.percent() <= was.tally.percent()
      and @tally.best_streak == was.tally.best_streak
  }

  // It counts as a stray, unless it's forgiven, or comes in a lead-in or after the last beat.
  claim if @moves.size == at {
    if was.forgives(action) or was.is_leading_in or was.is_over() {
      @tally == was.tally
    } else {
      @tally.strays == was.tally.strays + 1 and @tally.streak == 0
    }
  }

  // A double tap changes nothing at all, so it can't lengthen its own 250 ms.
  claim if was.forgives(action) { self == was }

  due = @next_beat_time() else return
  beat = @round.beats[@moves.size]
  match (timing.grade(@time - due), trick_for(beat, action)) {
    // At a fast tempo this can look like a double tap, but the right key always hits its beat.
    (some(grade), some(trick)) => {
      @play_beat(trick, grade)
      @last_hit = Hit { action, time: @time }
    }
    _ if @repeats_last_hit(action) => {}
    (none, _) => @count_stray()
    // This may be a late clap for an earlier beat, and bad timing alone mustn't lose the round.
    (some(_), none) if beat is :choice => @count_stray()
    (some(_), none) => @play_beat(:plain, :wrong_key)
  }
}

fn Performance.repeats_last_hit(self, action: Action) -> Bool {
  @last_hit is some(hit) and hit.action == action and @time - hit.time <= timing.double_tap_time
}

// Tapping along with the count-in, or after a pause, is free.
fn Performance.count_stray(edit self) {
  if not @is_leading_in { @tally.add_stray() }
}

fn Performance.play_beat(edit self, trick: Trick, grade: Grade) {
  move = @round.beats[@moves.size].move(trick)
  @circle = @circle.after(move)
  @moves.push(move)
  @tally.add(grade)
  @history.push(@tally)
  @is_leading_in = false
  @last_hit = none
}

// Two tries at a round that make the same choices end with the same cups, whatever else was
// missed, fumbled or paused.
pub proof fn only_choices_matter(first: Performance, second: Performance) {
  require first.round == second.round and first.is_over() and second.is_over()
  require every at in 0..first.moves.size {
    if first.round.beats[at] is :choice { first.moves[at].trick == second.moves[at].trick }
  }

  claim first.circle == second.circle

  prove first.moves == second.moves
}

// Take a try just after any beat, and let it go on in any way. Going back restores all of it but
// the clock, so the rest of the song is played as if those beats never had been.
pub proof fn going_back_leaves_no_trace(then: Performance, later: Performance, back: Performance) {
  require then.is_just_after_beat() and later.began_as(then)
  require back.is_back_at(later, then.moves.size)

  claim back.round == then.round and back.moves == then.moves and back.circle == then.circle
  claim back.tally == then.tally and back.history == then.history
}
