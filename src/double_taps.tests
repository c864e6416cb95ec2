// Double taps, as the player sees them.
import ./helpers { Mode, first_sip_keys }
import ./sessions { Player }

fn tap(edit player: Player, delay: Duration, key: Str) {
  player.wait(delay)
  player.press(key)
}

fn figures(player: Player) -> Text { player.reads(50, 0, 30).words().list().join(" ") }

test "a song in which every key comes twice is still perfect" {
  var player = Player.in_first_sip(:real)
  for key in first_sip_keys.chars {
    player.wait_for_beat()
    player.press("{key}")
    tap(edit player, 80ms, "{key}")
  }

  player.wait_out_pour()
  expect player.sees("★ ★ ★") and player.sees("1900") and player.sees("32 of 32")
}

test "a triple tap just before a choice leaves the forecast up" {
  var player = Player.in_first_sip(:real, hits: 7)
  for _ in 0..2 {
    tap(edit player, 100ms, "f")
    expect figures(player) == "timing 100% streak 7" and player.sees("Flip »")
    expect player.sees("PERFECT!") and not player.sees("off the beat")
  }
}

test "a forgiven tap doesn't lengthen the 250 ms, at any speed" {
  var player = Player.in_first_sip(each(Mode.real, :slow_practice), hits: 1)
  tap(edit player, 200ms, " ")
  expect figures(player) == "timing 100% streak 1"
  tap(edit player, 200ms, " ")
  expect figures(player) == "timing 50% streak 0"
}

test "exactly 250 ms after the hit is forgiven, and no later, at any speed" {
  (delay, shown) = each((250ms, "timing 100% streak 1"), (251ms, "timing 50% streak 0"))
  var player = Player.in_first_sip(each(Mode.real, :slow_practice), hits: 1)
  tap(edit player, delay, " ")
  expect figures(player) == shown
}

test "a second tap that's right on the beat doesn't mend an early hit" {
  var player = Player.in_first_sip(:real)
  player.wait_for_beat(-150ms)
  player.press(" ")
  tap(edit player, 150ms, "\x1b[B")
  expect figures(player) == "timing 40% streak 1" and player.sees("early")
}

test "a capital or an arrow is the same key, and a choice stays as it was first made" {
  keys = each(["p", "P", "\x1b[C"], ["f", "F", "\x1b[A"], ["s", "S", "\x1b[D"])
  var player = Player.in_first_sip(:real, hits: 7)
  player.wait_for_beat()
  player.press(keys[each(0..3)])
  before = player.game()
  player.press(keys.join(""))
  expect player.game() == before and figures(player) == "timing 100% streak 8"
}

test "another key after a hit is a stray, and doesn't cut the 250 ms short" {
  var player = Player.in_first_sip(:real, hits: 1)
  tap(edit player, 80ms, "p")
  tap(edit player, 80ms, " ")
  expect figures(player) == "timing 50% streak 0"
}

test "repeating a wrong key or a stray one isn't forgiven" {
  (delay, key) = each((1m / 66, "f"), (400ms, " "))
  var player = Player.in_first_sip(:real, hits: 1)
  tap(edit player, delay, key)
  tap(edit player, 100ms, key)
  expect figures(player) == "timing 33% streak 0"
}

test "two quick presses of B go back two bars" {
  var player = Player.in_first_sip(:practice)
  player.choose([:flip])
  player.perform(1)
  player.press("b")
  tap(edit player, 100ms, "b")
  play = player.game().play
  expect player.sees("bar 1/4") and player.sees("streak 0") and play.circle == play.round.start
}

// Returns the last bar of The Big Squeeze, where beats are 375 ms apart, just as the flip that
// starts it is hit on time. A pass is next.
fn at_top_tempo() -> Player {
  var player = Player.in_song(4, seed: 3)
  player.perform(73)
  player
}

test "a double tap in the next beat's window isn't a wrong key, and leaves that beat open" {
  var player = at_top_tempo()
  tap(edit player, 250ms, "f")
  expect figures(player) == "timing 100% streak 73"
  player.perform(1)
  expect figures(player) == "timing 100% streak 74"
}

test "once a wrong key has settled the next beat, the hit before it forgives nothing" {
  var player = at_top_tempo()
  tap(edit player, 200ms, "s")
  tap(edit player, 20ms, "f")
  tally = player.game().play.tally
  expect tally.grades[73] is :wrong_key and tally.strays == 1
}

test "the right key hits its beat, even within 250 ms of the same key's last hit" {
  var player = Player.in_song(3, seed: 3)
  player.perform(56)  // The last bar starts with two passes, 448 ms apart.
  player.wait_for_beat(100ms)
  player.press("p")
  tap(edit player, 200ms, "p")
  tap(edit player, 200ms, "p")  // This repeats the second hit.
  tally = player.game().play.tally
  expect tally.grades[56..] == [:good, :early] and tally.strays == 0 and tally.streak == 58
}

test "a clock that's wound back by a pause or by B doesn't bring back a hit's 250 ms" {
  (beats, last_key, keys) = each((73, "f", "\r\r"), (74, "p", "b"))
  var player = Player.in_practice(4, seed: 3)
  player.press("\r+++\r")
  player.perform(beats)
  player.press(keys)
  player.wait_for_beat(-170ms)
  player.press(last_key)
  expect player.game().play.tally.grades.last() == :wrong_key
}
