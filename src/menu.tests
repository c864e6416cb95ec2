import ./circle { Trick }
import ./helpers
import ./model
import ./sessions { Player }

test "the menu teaches the rule of thumb with the right keys" {
  player = Player.new()
  expect player.sees("S  swap hands  if that sends a cup to its owner, even upside down")
  expect player.sees("F  flip        if not, and your cup would end upside down")
  expect player.sees("P  just pass   otherwise")
  expect player.sees("A swap takes the cup on your left. A forecast shows how the cups will end.")
}

test "the song that's highlighted is the one that's played, and its score is shown beside it" {
  chosen = each(0..songs.all.size)
  var player = Player.new()
  player.press("\x1b[B".repeat(chosen))
  for index, song in songs.all {
    expect player.reads(20, 17 + index, 17).trim() == song.title
    expect player.style_at(20, 17 + index).reverse == (index == chosen)
  }

  player.press(" ")
  expect player.reads(3, 0, 17).trim() == songs.all[chosen].title
  player.wait(1m)
  player.press("\x1b")
  for index in 0..songs.all.size {
    expect (player.reads(51, 17 + index, 5) == "☆ ☆ ☆") == (index == chosen)
  }
}

test "the menu says that an upside-down cup counts, and when its rule is sure, and hides nothing" {
  var player = Player.in_song(0)
  player.perform(32)
  player.wait_out_pour()
  player.press("m")
  expect player.sees("sends a cup to its owner, even upside down")
  expect player.sees("This rule is only sure when followed from the first bar.")
  expect player.sees("First Sip          66-84 bpm   ★ ★ ★  1900")
  expect songs.all.all(song => player.sees(song.title))
  expect player.sees("↑↓ choose a song   Enter play   T practice   Q quit")
}

test "a swap that brings a cup to its owner upside down is the way home" {
  (trick, is_warned) = each((Trick.swap, false), (Trick.flip, true))
  var player = Player.in_practice(1, seed: 30)
  player.choose([trick])
  expect player.sees("Lost in bar 1") == is_warned
}

test "a player who takes the menu at its word from the first bar wins any deal" (seed: Int) {
  set_time_limit(120s)

  // The menu has to say this, since on every other screen a cup that's upside down is in the wrong.
  expect Player.new().reads(0, 11, 80).contains("even upside down")
  for song in 0..songs.all.size {
    round = helpers.new_performance(song, seed).round
    var choices = List<Trick>()
    for _ in 0..songs.all[song].bars { choices.push(model.rule_of_thumb(round, choices)) }
    expect model.cups_at_pour(round, choices) == model.initials.bytes
  }
}

test "the menu lists the songs, and wraps around" {
  var player = Player.new()
  expect songs.all.all(song => player.sees(song.title))
  player.press("\x1b[A\r")
  expect player.sees("The Big Squeeze") and player.sees("bar 1/10") and player.sees("106 bpm")
}
