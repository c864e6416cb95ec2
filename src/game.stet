// A real round or practice, from the count-in to the results: its pauses, practice's warning and
// going back, and the clock that the animations and the pour follow.
part game_terms

import ./circle { seat_count }
import ./losses { Loss }
import ./performance { Action, Performance }
import ./pour { Score }
import ./rounds { Round }
import ./songs { Help, Song, Speed, bar_size, full_speed }
import ./waits { Wait }

// The quiet between the last beat and the first pour.
const suspense = 900ms
const time_per_pour = 650ms
const time_to_get_ready = 2s

pub type Phase =
  | song
  | paused
  | pouring(Int)  // at this seat
  | results(Score)

pub data Practice {
  speed: Speed,
  loss: Loss? = none,  // what the player is warned of, until that choice is undone
}

// What moves a song on.
type Event = time(Duration) | key(Action)

pub type Game {
  pub readonly song: Song,
  pub readonly play: Performance,
  pub readonly practice: Practice? = none,  // none in a real round
  pub readonly since_move: Duration = 0s,
  pub readonly is_paused: Bool = false,
  pub readonly wait: Wait? = none,  // while some keys are being ignored
  pub shows_answer: Bool = false,
}
  // While the game is paused, nothing moves a cup or changes the timing.
  claim every pub method except [set_speed, go_back] {
    if old @is_paused { @play.stands_as(old @play) }
  }
  // Practice always knows whether, and where, the round has been lost.
  claim if @practice is some(practice) { losses.describes(practice.loss, @play) }
  // No key is ignored while there's a beat to hit, and the song waits for a warning to be read.
  claim if @wait is not none { @is_paused or @play.is_over() }
  claim if @wait?.cause == :warning { @is_paused and not @play.is_over() }
  // Practice never turns into a real round.
  claim every method { (@practice is none) == (old @practice is none) }

pub fn Game.new(take song: Song, take round: Round) -> Game {
  claim not result.is_practice() and result.play.moves.is_empty()

  Game { play: Performance.new(round, song.beat_times()), song }
}

pub fn Game.new_practice(take song: Song, take round: Round, speed: Speed) -> Game {
  proof losses.starts_open(round)
  Game { play: Performance.new(round, song.beat_times(speed)), song, practice: Practice { speed } }
}

// Returns practice of this round, from the bar that lost it or else from the beginning.
pub fn Game.practiced(self, speed: Speed) -> Game {
  claim result.is_practice() and result.speed() == speed and not result.is_paused
  claim result.warning() is none
  claim result.play.is_back_at(@play, start_of_bar(losses.find(@play)?.beat else 0))

  loss = losses.find(@play) else return Game.new_practice(@song, @play.round, speed)
  var again = Game { song: @song, play: @play, practice: Practice { speed: @speed(), loss } }
  again.set_speed(speed)
  again.replay_bar_of(loss.beat)
  proof losses.is_open_before(loss, @play, again.play.moves.size)
  again
}

pub fn Game.is_practice(self) -> Bool { @practice is not none }
pub fn Game.speed(self) -> Speed { @practice?.speed else full_speed }

// Returns the loss that the player has been warned of. A real round gives no warning.
pub fn Game.warning(self) -> Loss? { (try @practice).loss }

pub fn Game.has_unread_warning(self) -> Bool { @wait?.cause == :warning }

// Practice shows where each choice leads, in every song.
pub fn Game.help(self) -> Help {
  if @is_practice() and @song.help is :forecast { :previews } else { @song.help }
}

pub fn Game.advance(edit self, elapsed: Duration) {
  claim @warns_in_time(old self)
  claim if old @is_paused { @has_read_for(elapsed, old self) }
  claim if (old @play).is_over() { @play.stands_as(old @play) }
  claim if not old @is_paused and (old @play).can_wait(elapsed) {
    @play.stands_as(old @play) and @play.time == old @play.time + elapsed
  }

  if @wait is some(wait) { @wait = wait.after(elapsed) }
  if @is_paused { return }
  @since_move += elapsed
  @play_on(:time(elapsed))
}

pub fn Game.press(edit self, action: Action) {
  claim @warns_in_time(old self)

  spec was = old @play
  claim if was.forgives(action) { self == old self }
  claim if not old @is_paused and was.is_on_beat_after(0s) and was.asks_for(action) {
    @play.has_hit(was, action) and @play.time == was.time
  }

  if not @is_paused { @play_on(:key(action)) }
}

// Moves the song on, and stops it if that has lost a round of practice.
fn Game.play_on(edit self, event: Event) {
  require not @is_paused

  claim @warns_in_time(old self)
  claim if event is :time(elapsed) and ((old @play).is_over() or (old @play).can_wait(elapsed)) {
    @play.stands_as(old @play) and @play.time == old @play.time + elapsed
  }

  played = @play.moves.size
  spec earlier = @play
  match event {
    :time(elapsed) => @play.advance(elapsed)
    :key(action) => @play.press(action)
  }

  if @play.moves.size > played { @since_move = 0s }
  edit practice = @practice else return
  proof losses.stays_true(practice.loss, earlier, @play)
  if practice.loss is not none or not @play.round.beats[played..@play.moves.size].has(:choice) {
    return
  }

  practice.loss = losses.find(@play)
  loss = practice.loss else return
  proof losses.comes_after(loss, earlier, @play)
  @stop_at(loss)
}

// Gives back any beats that were missed after the losing choice. App never takes a step that long,
// but `advance` accepts one, so that `warns_in_time` holds whatever the limits of a hold-up are.
fn Game.stop_at(edit self, loss: Loss) {
  require @warning() == loss

  spec was = old @play
  claim @play.is_back_at(was, loss.beat + 1) and @play.beat_times == was.beat_times
  claim if was.moves.size == loss.beat + 1 and was.is_just_after_beat() { @play == was }
  claim @practice == old @practice and @is_paused == not @play.is_over()
  claim if @is_paused { @has_new_warning() }

  @play.go_back_to(loss.beat + 1)
  @is_paused = not @play.is_over()
  @wait = if @is_paused { Wait.for_warning() } else { none }
}

pub fn Game.pause(edit self) {
  claim @play == old @play
  claim @is_paused or @play.is_over()

  @is_paused = not @play.is_over()
}

// Takes the place of `advance` for a hold-up that the song can't play through. The pour goes on.
pub fn Game.interrupt(edit self, elapsed: Duration) {
  claim @play.stands_as(old @play) and @is_waking()

  @pause()
  @advance(elapsed)
  @wait = Wait.for_waking(:hold_up)
}

// Nobody can play a song, or read a warning, that isn't on the screen.
pub fn Game.leave_screen(edit self) {
  claim @unread_for() == (old self).unread_for() and not @is_warning_drawn()

  @pause()
  if edit @wait is some(wait) { wait.leave_screen() }
}

pub fn Game.resume(edit self) {
  claim @play.stands_as(old @play) and not @is_paused
  claim if @play.next_beat_time() is some(due) { @play.time <= due - 2s }

  (@is_paused, @wait) = (false, none)
  @play.lead_in(time_to_get_ready)
}

pub fn Game.set_speed(edit self, speed: Speed) {
  require @practice is not none

  claim @play.is_retimed_from(old @play)

  @play.retime(@song.beat_times(speed), @play.time * @speed() / speed)
  @practice = Practice { speed, loss: @warning() }
}

// In practice, replays the bar that holds the last beat played.
pub fn Game.go_back(edit self) {
  spec count = old @play.moves.size
  claim if old @practice is none or count == 0 {
    self == old self
  } else {
    @play.is_back_at(old @play, start_of_bar(count - 1)) and @is_getting_ready()
  }

  if @is_practice() and not @play.moves.is_empty() { @replay_bar_of(@play.moves.size - 1) }
}

fn Game.replay_bar_of(edit self, beat: Size) {
  require beat < @play.moves.size

  claim @play.is_back_at(old @play, start_of_bar(beat)) and @speed() == (old self).speed()
  claim @is_getting_ready()

  @play.go_back_to(beat - beat % bar_size)
  if edit @practice is some(practice) { practice.loss = losses.find(@play) }
  @since_move = time_to_get_ready  // The move before this bar isn't acted out again.
  (@shows_answer, @wait) = (false, none)
  @resume()
}

// Returns the beat that's coming, or the last one when the song is over.
pub fn Game.current_beat(self) -> Size { min(@play.moves.size, @song.beat_count() - 1) }

// Returns whether the song or the pour is running, so that the screen needs frames.
pub fn Game.is_moving(self) -> Bool { @phase() is :song | :pouring(_) }

pub fn Game.phase(self) -> Phase {
  if @is_paused { return :paused }
  if not @play.is_over() or @since_move < suspense { return :song }
  seat = (@since_move - suspense) / time_per_pour
  if seat < seat_count { :pouring(seat) } else { :results(pour.score(@play)) }
}
