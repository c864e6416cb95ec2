import ./sessions { Player }

fn bottom_row(player: Player) -> Text { player.reads(1, 23, 79).trim() }

test "the menu lists its keys" {
  expect bottom_row(Player.new()) == "↑↓ choose a song   Enter play   T practice   Q quit"
}

test "each screen of a game lists its keys" {
  var real = Player.in_song(0), player = Player.in_practice(0)
  expect bottom_row(real) == "Space clap   F flip   P pass   S swap hands   Enter pause   Q quit"
  expect bottom_row(player)
    == "Space clap   F flip   P pass   S swap hands   B back   Enter pause   Q quit"
  player.press("\r")
  expect bottom_row(player)
    == "Enter resume   B back   -/+ speed   R restart   T practice   M menu   Q quit"
  player.press("\r")
  player.perform(32)
  player.wait(1s)
  expect bottom_row(player) == "Q quit"
  player.wait(5s)
  expect bottom_row(player)
    == "Enter for real   B back   R restart   T practice   A answer   M menu   Q quit"
  real.wait(1m)
  expect bottom_row(real)
    == "Enter new round   R retry   T practice   A show an answer   M menu   Q quit"
}
