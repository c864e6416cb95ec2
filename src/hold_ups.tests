// Hold-ups and stuck terminals, as the player sees them.
import sim
import ./helpers { Mode, Tens, first_sip_keys }
import ./main { after_stall }
import ./sessions { Player }
import ./songs

with main

test "a hold-up over a choice pauses the song with that choice still to play" {
  var player = Player.in_first_sip(:real, hits: 7)
  player.wait_for_beat(-50ms)
  player.hold_up(300ms, typed: "f")
  expect player.sees("P A U S E D") and player.sees("bar 1/4")
  expect player.sees("timing 100%") and player.sees("streak 7")
  player.wait(500ms)
  player.press("\r")
  player.perform(25)
  player.wait_out_pour()
  expect player.sees("★ ★ ★") and player.sees("1900")
}

test "a hold-up over a choice brings no warning in practice" {
  var player = Player.in_first_sip(:practice, hits: 7)
  player.wait_for_beat(-100ms)
  player.hold_up(600ms, typed: "\r")
  expect player.sees("P A U S E D") and player.sees("bar 1/4")
  expect player.sees("timing 100%") and player.sees("streak 7") and not player.sees("way home")
}

test "a brief hold-up doesn't pause the song, and its key hits" {
  var player = Player.in_first_sip(:real, hits: 7)
  player.wait_for_beat(-50ms)
  player.hold_up(100ms, typed: "f")
  expect not player.sees("P A U S E D") and player.sees("streak 8")
}

test "a hold-up between beats doesn't pause the song" {
  var player = Player.in_first_sip(:real, hits: 1)
  player.wait(250ms)
  player.hold_up(300ms)
  expect not player.sees("P A U S E D")
  player.perform(31)
  player.wait_out_pour()
  expect player.sees("1900")
}

test "an extra key in a hold-up that plays on is judged at its end, and can settle a choice" {
  extra = each("p", "")
  var player = Player.in_first_sip(:real, hits: 7)
  player.wait_for_beat(-400ms)
  player.hold_up(300ms, typed: extra)
  player.wait(100ms)
  player.press("f")
  for _ in 0..24 {
    expect not player.sees("P A U S E D")
    player.perform(1)
  }

  player.wait_out_pour()
  if extra.is_empty() {
    expect player.sees("★ ★ ★") and player.sees("1900")
  } else {
    expect player.sees("☆ ☆ ☆") and player.sees("1710")
    expect player.sees("Lost in bar 1: you chose Pass, and only Flip kept a way home.")
  }
}

test "with no hold-up, a choice that's let go is missed, and the song plays on" {
  var player = Player.in_first_sip(:real, hits: 7)
  player.miss()
  expect player.sees("missed") and player.sees("bar 2/4") and not player.sees("P A U S E D")
}

test "a hold-up pauses the song just if it's over 150 ms, and a window closes in it" {
  (length, end) = (each(150ms, 151ms, 1s), each(180ms, 181ms))
  var player = Player.in_first_sip(:real, hits: 7)
  player.wait_for_beat(end - length)
  player.hold_up(length)
  expect player.sees("P A U S E D") == (length > 150ms and end > 180ms)
  expect player.sees("missed") == (length == 150ms and end > 180ms)
}

test "keys are dropped for 250 ms after a short hold-up that pauses the song" {
  var player = Player.in_first_sip(each(Mode.real, :practice), hits: 7)
  player.wait_for_beat(-50ms)
  before = player.game().play
  player.hold_up(300ms)
  player.wait(249ms)
  player.press(each("\r", "\x1b", "r", "m", "t", "b", "-", "f"))
  expect player.sees("P A U S E D") and player.game().play == before
  player.wait(1ms)
  player.press("\r")
  expect player.sees("get ready")
}

test "with no beat due, the game pauses by itself only if it's held up for over a second" {
  (delay, pauses) = each((1s, false), (1001ms, true))
  var player = Player.in_song(0)
  player.hold_up(delay)
  expect player.sees("P A U S E D") == pauses
}

test "asking for a pause while the program is held up doesn't resume the song" {
  var player = Player.in_song(0)
  player.hold_up(2s, typed: each("\r", "\x1b"))
  expect player.sees("P A U S E D")
}

type ImpatientKeys = List<u8> where it.size <= 8

test "keys typed while the program is held up leave the song paused, until the player resumes it" (
  typed: ImpatientKeys,
) {
  keys = ["\r", "\x1b", "r", "m", " ", "f", "s", "t", "b", "-"]
  var player = if each(false, true) { Player.in_practice(0) } else { Player.in_song(0) }
  player.perform(1)
  before = player.game().play

  // On waking, a frame may come before the keys, and it takes a little while to read them.
  starts_with_frame = each(false, true) or typed.is_empty()
  if starts_with_frame { player.hold_up(2s) }
  for at, key in typed {
    player.hold_up(if at == 0 and not starts_with_frame { 2s } else { 0s }, keys[key % keys.size])
    player.wait(10ms)
  }

  player.wait(500ms)
  expect player.sees("P A U S E D") and player.game().play == before
  player.press("\r")
  expect player.sees("get ready")
}

test "a key typed while the pour is held up doesn't skip the results" {
  var player = Player.in_song(0)
  player.perform(32)
  player.wait(1s)
  player.hold_up(10s, typed: each("\r", "\x1b", "r", "m"))
  expect player.sees("Every cup came home!")
}

test "a terminal that stops taking output costs no beat, and makes no key a stray" {
  run_as_written()  // If a key were lost, the round would rightly be lost too.
  set_time_limit(120s)
  (beat, length) = each((4, 3s), (6, 1200ms))
  times = songs.all[0].beat_times()
  from = times[beat] + 20ms
  Stdin.after(0s, "\r")
  for at, time in times {
    if time < from + length { Stdin.after(time, first_sip_keys[at..at + 1]) }
  }

  Stdin.after(from + length + 10ms, "q")
  var player = after_stall(from, length)
  tally = player.game().play.tally
  expect not tally.grades.has(:missed) and tally.strays == 0
  player.wait(500ms)
  if player.sees("P A U S E D") { player.press("\r") }
  player.perform(32 - tally.grades.size)
  player.wait_out_pour()
  expect player.sees("★ ★ ★") and player.sees("32 of 32")
}

test "no key that comes on its beat misses, whenever and however the terminal is stuck" (
  start: Tens,
  stall: Tens,
  slowness: Tens,
) {
  run_as_written()  // If a key were lost, its beat would rightly be missed.
  set_time_limit(120s)

  // When a frame is overdue, term_ui gives a read 1 ms. That's enough for a real terminal to hand
  // over a waiting key, but the fake would take 2 ms.
  sim.set_max_delay(0ms)
  times = songs.all[4].beat_times()
  (from, length, delay) = (times[0] - 200ms + 10ms * start, 10ms * stall, 2ms * slowness)
  end = from + length + 600ms
  keys = "fp pfp"[..times.count(time => time < end)]
  Stdin.after(0s, "\x1b[A\r")
  for at in 0..keys.size { Stdin.after(times[at], keys[at..at + 1]) }
  Stdin.after(end, "q")
  ended = after_stall(from, length, delay).game()
  expect ended.play.tally.streak == ended.play.moves.size and ended.play.tally.strays == 0

  // The song needn't stop for a terminal that nearly keeps up, and mustn't unless it pauses.
  expect ended.is_paused or ended.play.moves.size == keys.size
  if max(length, delay) < 130ms { expect not ended.is_paused }
  if length > 1020ms { expect ended.is_paused }
}
