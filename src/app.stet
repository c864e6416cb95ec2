// The whole program's state: the chosen song, and the game if one is under way.
import random { Rng }
import ./forecast
import ./game { Game }
import ./songs

pub type App {
  rng: Rng,
  clock: Duration = 0s,
  pub readonly selected: Size = 0,
  pub game: Game? = none,
}

pub fn App.new(seed: u64) -> App { App { rng: random.new(seed) } }

// Moves through the list of songs, which wraps around.
pub fn App.select(edit self, step: Int) { @selected = (@selected + step).floor_mod(songs.all.size) }

pub fn App.deal(edit self) {
  song = songs.all[@selected]
  @game = Game.new(song, forecast.readable_deal(song, edit @rng))
}

// Catches up with `now`, which is how long the program has been running.
pub fn App.advance_to(edit self, now: Duration) {
  if edit @game is some(current) { current.advance(now - @clock) }
  @clock = now
}
