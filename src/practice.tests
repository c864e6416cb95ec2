// Practice, as the player sees it. Its warnings are in warnings.tests.
import ./circle { Trick }
import ./helpers
import ./sessions { Player }
import ./songs

// Returns the milliseconds from this beat to the next, to the nearest one.
fn beat_ms(player: Player, beat: Size = 0) -> Int {
  times = player.game().play.beat_times
  (times[beat + 1] - times[beat] + 500us).ms()
}

test "T practices the round that Enter would have dealt, and leaves the later deals alone" {
  (song, key) = (each(0..songs.all.size), each("t", "T"))
  var player = Player.new(3), real = Player.in_song(song, seed: 3)
  player.press("\x1b[B".repeat(song) + key)
  expect player.game().play.round == real.game().play.round
  expect player.sees("PRACTICE at 70% speed") and not real.sees("PRACTICE")
  player.press("\rm\r")
  real.press("\rm\r")
  expect player.screen == real.screen and player.game().play == real.game().play
}

test "practice runs at 70% of a tempo that still rises, and counts in at that speed" {
  var player = Player.in_first_sip(:practice)
  expect [0, 8, 16, 24].map(beat => beat_ms(player, beat)) == [1299, 1190, 1099, 1020]
  expect player.sees("46 bpm")
  for count in ["3", "2", "1"] {
    player.wait(1298ms)  // A count leaves the lane as soon as it is due.
    expect player.reads(16, 20, 1) == count
  }
}

test "a win in practice sets no best score, but Enter then plays the round for real" {
  var player = Player.in_first_sip(:practice)
  round = player.game().play.round
  player.choose([:flip, :plain, :swap, :plain])
  player.wait(2s)
  expect player.sees("Here comes the lemonade") and player.sees("PRACTICE at 70% speed")
  player.wait(4s)
  expect player.sees("★ ★ ★") and player.sees("1900") and player.sees("PRACTICE at 70% speed")
  if each(false, true) {
    player.press("m")
    expect player.sees("choose a song") and not player.sees("★") and not player.sees("1900")
    return
  }

  player.press("\r")
  expect player.game().play.round == round and beat_ms(player) == 909
  expect player.sees("bar 1/4") and not player.sees("PRACTICE")
  player.choose([:flip, :plain, :swap, :plain])
  player.wait_out_pour()
  player.press("m")
  expect player.reads(51, 17, 11) == "★ ★ ★  1900"
}

test "a better score in practice doesn't replace a real one" {
  var player = Player.in_first_sip(:real, hits: 1)
  player.press("s")
  player.perform(31)
  player.wait_out_pour()
  player.press("t")
  player.perform(32)
  player.wait_out_pour()
  expect player.sees("1900")
  player.press("m")
  expect player.reads(51, 17, 11) == "★ ★ ★  1860"
}

test "T or R in a pause or at the results starts a round that isn't lost from the beginning" {
  (is_practice, key) = each((false, "t"), (true, "t"), (true, "r"))
  var player = if is_practice { Player.in_practice(0) } else { Player.in_song(0) }
  player.perform(9)
  if each(false, true) {
    player.press("\r")
  } else {
    player.perform(23)
    player.wait_out_pour()
  }

  player.press(key)
  fresh = Player.in_practice(0)
  expect player.screen == fresh.screen and player.game().play == fresh.game().play
}

test "the speed moves by ten points in a pause, from 50% to 100%, and is remembered" {
  var player = Player.in_first_sip(:practice)
  player.press("\r")
  for speed in [60, 50, 50] {
    player.press("-")
    expect player.sees("PRACTICE at {speed}% speed") and player.sees("P A U S E D")
  }

  player.press("\r")
  expect beat_ms(player) == 1818 and player.sees("33 bpm")
  player.wait_for_beat(150ms)
  player.press(" ")
  player.miss()
  expect player.game().play.tally.grades == [:late, :missed]

  player.press("\r")
  faster = each("+", "=")
  for speed in [60, 70, 80, 90, 100, 100] {
    player.press(faster)
    expect player.sees("PRACTICE at {speed}% speed")
  }

  player.press(each("mt", "r", "t", "m\r\rt"))
  expect player.sees("PRACTICE at 100% speed") and beat_ms(player) == 909
}

test "a change of speed keeps the cups, the grades and the place in the song" {
  (keys, wait_ms) = each(("--", 7273), ("+++", 3636), ("-+", 5195))
  var player = Player.in_first_sip(:practice)
  player.press("\r{keys}\r")
  expect (player.game().play.beat_times[0] - player.game().play.time + 500us).ms() == wait_ms

  player.press("\r+++++---\r")
  player.perform(10)
  player.press("s")
  player.wait_for_beat(170ms)
  before = player.game().play
  player.press("\r{keys}\r")
  after = player.game().play
  expect (after.circle, after.moves, after.tally) == (before.circle, before.moves, before.tally)
  expect after.next_beat_time() == after.time + 2s
  player.perform(22)
  expect player.game().play.circle.is_home() and player.sees("streak 22")
}

test "the speed keys do nothing in a real round, or outside a pause" {
  key = each("-", "+", "=")
  var player = Player.new()
  player.press("{key}\r{key}\r{key}\r")
  expect player.game().play == Player.in_song(0).game().play
  player.wait(1m)
  player.press("{key}m{key}t")
  player.perform(1)
  player.press(key)
  player.perform(31)
  player.wait_out_pour()
  player.press("{key}r")
  expect player.sees("PRACTICE at 70% speed")
}

test "at any speed, a key is judged by the same windows, and is never within reach of two beats" {
  (song, presses) = (each(0..songs.all.size), each(0..=5))
  var player = Player.in_practice(song)
  player.press("\r--{"+".repeat(presses)}\r")
  for offset in [60ms, -61ms, 120ms, -121ms, 180ms, 181ms] {
    player.wait_for_beat(offset)
    beat = player.game().play.beats_left()[0]
    player.press(helpers.keystroke(helpers.action_to_make(beat, beat.move(:plain))))
  }

  expect player.game().play.tally.grades == [:perfect, :good, :good, :early, :late, :missed]
  expect beat_ms(player, songs.all[song].beat_count() - 2) > 360
}

// Returns the part of the screen that has the table on it.
fn table_shown(player: Player) -> List<Text> {
  List.filled_by(16, row => player.reads(0, 2 + row, 48))
}

test "B goes back a bar at a time, and undoes its misses and stray keys" {
  var player = Player.in_first_sip(:practice)
  at_start = table_shown(player)
  player.choose([:flip])
  player.wait(400ms)
  after_flip = table_shown(player)
  player.miss()
  player.miss()
  player.press(" ")
  for _ in 0..6 { player.hit(:plain) }
  expect player.sees("bar 3/4") and player.sees("timing 82%")
  if each(false, true) { player.press("\r") }

  player.press(each("b", "B"))
  expect player.sees("bar 2/4") and player.sees("timing 100%") and player.sees("streak 8")
  expect table_shown(player) == after_flip and player.sees("get ready")
  player.press("b")
  expect player.sees("bar 1/4") and player.sees("streak 0") and table_shown(player) == at_start

  player.wait(500ms)
  before = player.game()
  player.press("b")
  expect player.game() == before
  player.press("\rb")
  expect player.sees("P A U S E D")
}

test "after B the next beat is two seconds away, and stray keys are free until then" {
  var player = Player.in_first_sip(:practice, hits: 8)
  player.press(" ")  // This comes after the choice, so it belongs to the bar that's undone.
  player.perform(each(1, 8))
  player.press("b")
  play = player.game().play
  expect play.moves.size == 8 and play.next_beat_time() == play.time + 2s
  player.press(" f")
  player.perform(1)
  expect player.sees("timing 100%") and player.sees("streak 9")
}

test "B replays the last bar from before the pour or from the results, but not from the pour" {
  var player = Player.in_practice(0, seed: 5)
  player.choose([:flip, :plain, :plain, :plain])
  expect player.sees("no way home") and not player.sees("P A U S E D")
  if each(false, true) {
    player.wait(1s)
    player.press("b")
    expect player.sees("Here comes the lemonade")
    player.wait(5s)
    expect player.sees("Lost in bar 4: you chose Pass, and only Swap kept a way home.")
    player.press("a")
  }

  player.press("b")
  expect player.sees("bar 4/4") and player.sees("streak 24")
  player.choose([:swap])
  player.wait_out_pour()
  expect player.sees("Every cup came home!") and player.sees("1900")
  expect not player.sees("way home")
}

test "B does nothing in a real round" {
  var player = Player.in_song(1, seed: 5), other = Player.in_song(1, seed: 5)
  for (wait, keys) in [(12s, ""), (0s, "\r"), (0s, "\r"), (1m, "")] {
    player.wait(wait)
    other.wait(wait)
    player.press("{keys}b")
    other.press("{keys}x")  // Any key brings the clock up to date.
    expect player.game() == other.game()
  }
}

test "T starts a lost round at the bar that lost it, and its win leaves the real score" {
  var player = Player.in_song(4, seed: 3)
  player.choose(List.filled(10, Trick.plain))
  player.wait_out_pour()
  real_score = player.reads(71, 14, 4)
  player.press("t")
  expect player.sees("bar 4/10") and player.sees("streak 24") and player.sees("87 bpm")
  expect [13, 14, 15].map(row => player.reads(49, row, 4)) == ["Pass", "Flip", "Swap"]
  player.choose([:swap, :swap, :swap, :plain, :swap, :flip, :plain])
  player.wait_out_pour()
  expect player.sees("Every cup came home!") and player.sees("1900")
  player.press("m")
  expect player.reads(51, 21, 11) == "☆ ☆ ☆  {real_score}"
}

test "T in a pause of a lost round is like going back to its bar, and R starts from the beginning" {
  var player = Player.in_song(1, seed: 1), practiced = Player.in_practice(1, seed: 1)
  player.choose([:plain, :plain, :plain, :plain])
  player.press("\rt")
  practiced.choose([:plain, :plain, :plain])
  practiced.press("b")
  expect player.sees("bar 3/5") and player.game() == practiced.game()

  player.choose([:plain])
  player.press("t")
  expect player.game() == practiced.game()
  player.press("\rr")
  expect player.game() == Player.in_practice(1, seed: 1).game()
}
