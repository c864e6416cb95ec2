import ./sessions { Player }

test "the menu teaches the rule of thumb with the right keys" {
  player = Player.new()
  expect player.sees("S  swap hands  if trading your cup for the one on your left sends one home")
  expect player.sees("F  flip        if not, and your cup would end upside down")
  expect player.sees("P  just pass   otherwise")
}

test "the song that's highlighted is the one that's played, and its score is shown beside it" {
  chosen = each(0..songs.all.size)
  var player = Player.new()
  player.press("\x1b[B".repeat(chosen))
  for index, song in songs.all {
    expect player.reads(20, 17 + index, 17).trim() == song.title
    expect player.style_at(20, 17 + index).reverse == (index == chosen)
  }

  player.press(" ")
  expect player.reads(3, 0, 17).trim() == songs.all[chosen].title
  player.wait(1m)
  player.press("\x1b")
  for index in 0..songs.all.size {
    expect (player.reads(51, 17 + index, 5) == "☆ ☆ ☆") == (index == chosen)
  }
}
