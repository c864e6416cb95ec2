import ./helpers { Mode }
import ./sessions { Player }
import ./songs

test "a key is judged by its own time, even between frames" {
  var player = Player.in_song(0)
  player.wait_for_beat()
  player.wait(60ms)
  player.hold_up(1ms, typed: " ")
  expect player.game().play.tally.grades == [:good]
}

test "arrows and capitals make choices too" {
  (key, trick) = each(("\x1b[A", "flip"), ("\x1b[D", "swap"), ("\x1b[C", "plain"), ("S", "swap"))
  var player = Player.in_song(0)
  player.perform(7)
  player.wait_for_beat()
  player.press(key)
  expect player.sees("streak 8") and player.game().play.moves[7].trick.name == trick
}

test "the down arrow claps too" {
  var player = Player.in_song(0)
  player.wait_for_beat()
  player.press("\x1b[B")
  expect player.sees("PERFECT!")
}

test "the keys of other screens do nothing while a song plays" {
  var player = Player.in_first_sip(:real, hits: 1)
  player.wait(400ms)
  player.press(each("rtmax", "RTMAX"))
  expect not player.sees("P A U S E D") and player.sees("timing 100%") and player.sees("streak 1")
  player.perform(31)
  player.wait_out_pour()
  expect player.sees("★ ★ ★") and player.sees("1900")
}

test "a capital Q quits at a new warning, in the pour and on too small a terminal" {
  (mode, hits) = each((Mode.practice, 7), (:real, 32), (:real, 1))
  var player = Player.in_first_sip(mode, hits)
  match hits {
    7 => {
      player.hit(:plain)
      player.wait(100ms)
      expect player.sees("Lost in bar 1")
    }
    32 => {
      player.wait(2s)
      expect player.sees("Here comes the lemonade")
    }
    else => player.resize(60, 20)
  }

  player.press("Q")
  expect player.has_quit()
}

test "no keys at any times get the game stuck" (steps: List<(u8, u8)>) {
  set_time_limit(120s)
  keys = [" ", "f", "p", "s", "\r", "\x1b", "r", "m", "a", "t", "b", "-", "+", "\x1b[A", "é"]
  var player = Player.in_song(0)
  for (key, delay) in steps {
    player.wait(10ms * delay)
    player.press(keys[key % keys.size])
  }

  player.press("q")
  expect player.has_quit()
}

// The proof covers the calls that return, and this shows that they do.
test "the winning keys win each song from the very edges of their windows" {
  (song, gap) = (each(0..songs.all.size), each(18ms, 1s))
  round = helpers.new_performance(song, 1).round
  expect wins_with_keys(
    App.new(1),
    songs.all[song],
    round,
    at => if at % 2 == 0 { 180ms } else { -180ms },
    _ => gap,
  )
}
