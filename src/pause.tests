import ./sessions { Player }

test "a pause hides the table, and leaves the cups and the grades alone" {
  var player = Player.in_song(0)
  player.perform(6)
  player.press("s")
  player.hit(:plain)
  player.wait_for_beat()
  before = player.game().play
  player.press("\r fps")
  player.wait(3s)
  expect player.screen.lines()[1..23].join("").trim() == "P A U S E D"
  player.press("\r fps")
  after = player.game().play
  expect after.circle == before.circle
    and after.moves == before.moves
    and after.tally == before.tally
}

test "a pause offers a fresh try at the same round, or the menu" {
  var player = Player.in_song(0)
  fresh = player.game().play
  player.perform(9)
  player.press("\r")
  expect player.sees("Enter resume   R retry   T practice   M menu   Q quit")
  player.press("r")
  expect player.sees("get ready") and player.game().play == fresh
  player.press("\rm")
  expect player.sees("choose a song")
}

test "no kind of pause costs a beat or the round" {
  var player = Player.in_song(0)
  player.perform(7)
  player.wait_for_beat()
  match each(0..4) {
    0 => player.press("\r")
    1 => player.press("\x1b")
    2 => player.hold_up(1m)  // as after SIGSTOP
    else => player.resize(60, 20)
  }

  player.wait(5s)
  player.resize(80, 24)
  player.press("s")
  expect player.sees("P A U S E D")
  player.press("\r ")
  play = player.game().play
  expect player.sees("get ready") and play.next_beat_time() == play.time + 2s
  player.perform(25)
  player.wait_out_pour()
  expect player.sees("Every cup came home!") and player.sees("timing 100%")
}
