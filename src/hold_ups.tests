// Hold-ups of up to a second, as the player sees them. main.tests has the stuck terminals.
import ./helpers { Mode }
import ./sessions { Player }

test "a hold-up over a choice pauses the song with that choice still to play" {
  var player = Player.in_first_sip(:real, hits: 7)
  player.wait_for_beat(-50ms)
  player.hold_up(300ms, typed: "f")
  expect player.sees("P A U S E D") and player.sees("bar 1/4")
  expect player.sees("timing 100%") and player.sees("streak 7")
  player.wait(500ms)
  player.press("\r")
  player.perform(25)
  player.wait_out_pour()
  expect player.sees("★ ★ ★") and player.sees("1900")
}

test "a hold-up over a choice brings no warning in practice" {
  var player = Player.in_first_sip(:practice, hits: 7)
  player.wait_for_beat(-100ms)
  player.hold_up(600ms, typed: "\r")
  expect player.sees("P A U S E D") and player.sees("bar 1/4")
  expect player.sees("timing 100%") and player.sees("streak 7") and not player.sees("way home")
}

test "a brief hold-up doesn't pause the song, and its key hits" {
  var player = Player.in_first_sip(:real, hits: 7)
  player.wait_for_beat(-50ms)
  player.hold_up(100ms, typed: "f")
  expect not player.sees("P A U S E D") and player.sees("streak 8")
}

test "a hold-up between beats doesn't pause the song" {
  var player = Player.in_first_sip(:real, hits: 1)
  player.wait(250ms)
  player.hold_up(300ms)
  expect not player.sees("P A U S E D")
  player.perform(31)
  player.wait_out_pour()
  expect player.sees("1900")
}

test "with no hold-up, a choice that's let go is missed, and the song plays on" {
  var player = Player.in_first_sip(:real, hits: 7)
  player.miss()
  expect player.sees("missed") and player.sees("bar 2/4") and not player.sees("P A U S E D")
}

test "a hold-up pauses the song just if it's over 150 ms, and a window closes in it" {
  (length, end) = (each(150ms, 151ms, 1s), each(180ms, 181ms))
  var player = Player.in_first_sip(:real, hits: 7)
  player.wait_for_beat(end - length)
  player.hold_up(length)
  expect player.sees("P A U S E D") == (length > 150ms and end > 180ms)
  expect player.sees("missed") == (length == 150ms and end > 180ms)
}

test "keys are dropped for 250 ms after a short hold-up that pauses the song" {
  var player = Player.in_first_sip(each(Mode.real, :practice), hits: 7)
  player.wait_for_beat(-50ms)
  before = player.game().play
  player.hold_up(300ms)
  player.wait(249ms)
  player.press(each("\r", "\x1b", "r", "m", "t", "b", "-", "f"))
  expect player.sees("P A U S E D") and player.game().play == before
  player.wait(1ms)
  player.press("\r")
  expect player.sees("get ready")
}
