// The whole program's state: the chosen song, the best scores, and the game if one is under way.
import random { Rng }
import ./forecast
import ./game { Game }
import ./hold_ups { is_interruption }
import ./pour { Score }
import ./songs { Speed }

pub type App {
  rng: Rng,
  pub readonly clock: Duration = 0s,
  pub readonly selected: Size = 0,
  pub readonly best_by_song: Map<Size, Score> = Map(),
  practice_speed: Speed = 70,
  pub game: Game? = none,
}
  claim every pub method except [advance_to] { identical(@best_by_song, old @best_by_song) }

pub fn App.new(seed: u64) -> App { App { rng: random.new(seed) } }

// Moves through the list of songs, which wraps around.
pub fn App.select(edit self, step: Int) { @selected = (@selected + step).floor_mod(songs.all.size) }

pub fn App.deal(edit self) {
  song = songs.all[@selected]
  @game = Game.new(song, forecast.readable_deal(song, edit @rng))
}

// Plays the same round again from the beginning, as practice if the last try was.
pub fn App.retry(edit self) {
  last = @game else return
  if not last.is_practice() { return @play_for_real() }
  @game = Game.new_practice(last.song, last.play.round, @practice_speed)
}

pub fn App.play_for_real(edit self) {
  claim if @game is some(current) { current.play.moves.is_empty() }

  if @game is some(last) { @game = Game.new(last.song, last.play.round) }
}

pub fn App.practice(edit self) {
  if @game is some(last) { @game = last.practiced(@practice_speed) }
}

// Changes the speed by `step` points, if practice is paused.
pub fn App.change_speed(edit self, step: Int) {
  edit current = @game else return
  if not current.is_practice() or not current.is_paused { return }
  @practice_speed = (@practice_speed + step).clamp(songs.slowest_speed, songs.full_speed)
  current.set_speed(@practice_speed)
}

pub fn App.earns_next_song(self, score: Score) -> Bool {
  score.is_win and @selected + 1 < songs.all.size
}

pub fn App.is_paused(self) -> Bool { @game is some(current) and current.is_paused }

pub fn App.leave_screen(edit self) {
  if edit @game is some(current) { current.leave_screen() }
}

// Catches up with `now`, which is the time on the keyboard's clock.
pub fn App.advance_to(edit self, now: Duration) {
  spec elapsed = now - old @clock
  claim @clock == now

  // Neither a pause nor being held up for over 150 ms costs a beat.
  claim if old @game is some(was) and (was.is_paused or elapsed > 150ms) {
    @game is some(current) and current.play.stands_as(was.play)
  }

  // Otherwise the song keeps up with the clock, and a beat stays open for all of its window.
  claim if old @game is some(was)
      and not was.is_paused
      and elapsed <= 1s
      and was.play.can_wait(elapsed) {
    @game is some(current)
      and not current.is_paused
      and current.practice == was.practice
      and current.play.stands_as(was.play)
      and current.play.time == was.play.time + elapsed
  }

  // A hold-up pauses the song if it's long, or if a window closes in it.
  claim if old @game is some(was) and was.must_pause_for(elapsed) {
    @game is some(current) and current.is_paused and current.is_waking()
  }

  // A shorter gap never pauses a real round, and nor does any gap after its last beat.
  claim if old @game is some(was)
      and not was.is_practice()
      and (elapsed <= 150ms or was.play.is_over()) {
    @is_paused() == was.is_paused
  }

  // Time never turns practice into a real round, or the other way around.
  claim if old @game is some(was) {
    @game is some(current) and current.is_practice() == was.is_practice()
  }

  // A warning's second takes at least that long.
  claim if old @game is some(was) and was.is_paused {
    @game is some(current) and current.is_paused and current.has_read_for(elapsed, was)
  }

  // Only a real round sets or changes a best score.
  claim (old @game is some(was) and not was.is_practice())
    or identical(@best_by_song, old @best_by_song)

  gap = now - @clock
  if edit @game is some(current) {
    if current.is_moving() and is_interruption(gap, current.play) {
      current.interrupt(gap)
    } else {
      current.advance(gap)
    }
  }

  @clock = now
  if @game is some(current) and not current.is_practice() and current.phase() is :results(score) {
    @record(score)
  }
}

// Stars come first, so that a well-timed loss never replaces a win.
fn App.record(edit self, score: Score) {
  edit best = @best_by_song.get_or_insert(@selected, score)
  if (score.stars(), score.total()) > (best.stars(), best.total()) { best = score }
}
