import ./sessions { Player }

test "a small terminal gets a message in place of half a game" {
  (columns, rows) = (each(30, 79, 80, 201), each(2, 23, 24, 61))
  var player = Player.in_song(0)
  player.resize(columns, rows)
  expect player.sees("enlarge") == (columns < 80 or rows < 24)
}

test "no kind of pause costs a beat or the round" {
  var player = Player.in_song(0)
  player.perform(7)
  player.wait_for_beat()
  match each(0..4) {
    0 => player.press("\r")
    1 => player.press("\x1b")
    2 => player.hold_up(1m)  // as after SIGSTOP
    else => player.resize(60, 20)
  }

  player.wait(5s)
  player.resize(80, 24)
  player.press("s")
  expect player.sees("P A U S E D")
  player.press("\r ")
  play = player.game().play
  expect player.sees("get ready") and play.next_beat_time() == play.time + 2s
  player.perform(25)
  player.wait_out_pour()
  expect player.sees("Every cup came home!") and player.sees("timing 100%")
}

test "a pause hides the table, and leaves the cups and the grades alone" {
  var player = Player.in_song(0)
  player.perform(6)
  player.press("s")
  player.hit(:plain)
  player.wait_for_beat()
  before = player.game().play
  player.press("\r fps")
  player.wait(3s)
  expect player.screen.lines()[1..23].join("").trim() == "P A U S E D"
  player.press("\r fps")
  after = player.game().play
  expect after.circle == before.circle
    and after.moves == before.moves
    and after.tally == before.tally
}

test "a pause offers a fresh try at the same round, or the menu" {
  var player = Player.in_song(0)
  fresh = player.game().play
  player.perform(9)
  player.press("\r")
  expect player.sees("Enter resume   R retry   T practice   M menu   Q quit")
  player.press("r")
  expect player.sees("get ready") and player.game().play == fresh
  player.press("\rm")
  expect player.sees("choose a song")
}

test "a song that's started on too small a terminal waits, paused, until there's room" {
  var player = Player.new(3)
  player.resize(60, 20)
  expect player.sees("Please enlarge the terminal")
  player.press("\r")
  player.wait(6s)
  player.resize(80, 24)
  expect player.sees("First Sip") and player.sees("P A U S E D") and player.sees("bar 1/4")
  expect player.sees("timing 100%") and player.sees("streak 0")
  player.press("\r")
  expect player.sees("get ready")
}

test "the stage is in the middle of a larger terminal, with blanks around it" {
  var player = Player.new(3)
  stage = List.filled_by(24, row => " ".repeat(10) + player.reads(0, row, 80))
  player.resize(100, 30)
  rows = player.screen.split('\n').list()
  for row in 0..30 {
    expect rows[row].trim_end() == (stage.get(row - 3) else "").trim_end()
  }
}
