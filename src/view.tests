import ./sessions { Player }

test "a small terminal gets a message in place of half a game" {
  (columns, rows) = (each(30, 79, 80, 201), each(2, 23, 24, 61))
  var player = Player.in_song(0)
  player.resize(columns, rows)
  expect player.sees("enlarge") == (columns < 80 or rows < 24)
}

test "a song that's started on too small a terminal waits, paused, until there's room" {
  var player = Player.new(3)
  player.resize(60, 20)
  expect player.sees("Please enlarge the terminal")
  player.press("\r")
  player.wait(6s)
  player.resize(80, 24)
  expect player.sees("First Sip") and player.sees("P A U S E D") and player.sees("bar 1/4")
  expect player.sees("timing 100%") and player.sees("streak 0")
  player.press("\r")
  expect player.sees("get ready")
}

test "the stage is in the middle of a larger terminal, with blanks around it" {
  var player = Player.new(3)
  stage = List.filled_by(24, row => " ".repeat(10) + player.reads(0, row, 80))
  player.resize(100, 30)
  rows = player.screen.split('\n').list()
  for row in 0..30 {
    expect rows[row].trim_end() == (stage.get(row - 3) else "").trim_end()
  }
}
