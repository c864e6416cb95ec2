import random
import ./helpers { new_performance, perform }
import ./model
import ./songs

// Strays from a way home at one bar in four, so that a loss can come at any bar.
fn wandering_choices(ways: [List<Trick>], edit rng: random.Rng) -> List<Trick> {
  ways[rng.below(ways.size)].map(trick => {
    if rng.below(4) == 0 { Trick.all[rng.below(3)] } else { trick }
  })
}

// Plays the round in many ways, and compares what's found after each beat with the model.
fn expect_losses(song: Size, seed: Int) {
  start = new_performance(song, seed)
  ways = model.ways_home(start.round)
  var rng = random.new(seed)
  for _ in 0..10 {
    choices = wandering_choices(ways, edit rng)
    misses_passes = rng.below(2) == 0
    var play = copy start
    for at, beat in start.round.beats {
      trick = choices[at / 8]
      if misses_passes and trick is :plain {
        play.advance(play.beat_times[at] + 181ms - play.time)
      } else {
        perform(edit play, [beat.move(trick)])
      }

      expect find(play) == model.loss(ways, choices[..(at + 1) / 8]).map(((bar, open)) => Loss {
        beat: 8 * bar + 7,
        chosen: if misses_passes and choices[bar] is :plain { none } else { some(choices[bar]) },
        alternatives: open,
      })
    }
  }
}

test "a round is lost at the first choice that leaves every way home" (seed: Int) {
  set_time_limit(120s)
  expect_losses(each(0..3), seed)
}

// The model tries every sequence of choices, so these take too long to try on many deals.
test "losses are found in the longest songs too" {
  set_time_limit(120s)
  expect_losses(each(3..songs.all.size), 3)
}
