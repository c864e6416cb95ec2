import ./circle { Trick }
import ./model
import ./sessions { Player }
import ./songs

// Returns a row of the panel, with one space between its words.
fn panel_row(player: Player, row: Size) -> Text {
  player.reads(49, row, 31).words().list().join(" ")
}

fn spelled(tricks: [Trick]) -> Text {
  tricks.map(trick => "{["Pass", "Flip", "Swap"][Int(trick)]}").join("  ")
}

fn where_lost(ways: [List<Trick>], chosen: [Trick]) -> Text {
  (bar, open) = model.loss(ways, chosen) else return ""
  better = if open.size == 1 { "only {spelled(open)}" } else { spelled(open).replace("  ", " or ") }
  "Lost in bar {bar + 1}: you chose {spelled([chosen[bar]])}, and {better} kept a way home."
}

test "the results are right for every way to choose in a round of the first song" {
  chosen = [each(Trick.all), each(Trick.all), each(Trick.all), each(Trick.all)]
  var player = Player.in_song(0)
  cups = model.cups_at_pour(player.game().play.round, chosen)
  ways = model.ways_home(player.game().play.round)
  dry = cups.count(model.is_upright)
  home = circle.seats.count(seat => cups[seat] == model.initials[seat])
  pour_points = 150 * home + 75 * (dry - home)
  player.choose(chosen)
  player.wait_out_pour()

  expect panel_row(player, 4) == match (home, dry) {
    (6, _) => "Every cup came home!"
    (_, 6) => "Dry, but whose cup is this?"
    (_, 5) => "Oh no! 1 wet lap."
    else => "Oh no! {6 - dry} wet laps."
  }

  expect panel_row(player, 6) == if home == 6 { "★ ★ ★" } else { "☆ ☆ ☆" }
  expect panel_row(player, 8) == "Dry laps {dry} of 6"
  expect panel_row(player, 9) == "Cups home {home} of 6"
  expect panel_row(player, 12) == "Pour points {pour_points}"
  expect panel_row(player, 14) == "Score {pour_points + 1000}"
  expect player.sees("You chose     {spelled(chosen)}")
  expect player.reads(1, 21, 79).trim() == where_lost(ways, chosen)

  // Only a win moves on, as the help for Enter says.
  expect player.sees(if home == 6 { "Enter next song" } else { "Enter new round" })
  player.press("\r")
  expect player.sees(if home == 6 { "Porch Swing" } else { "First Sip" })
}

test "the results of a win show what its slips cost" {
  (strays, stars, points) =
    each((3, "★ ★ ★", 910), (4, "★ ★ ☆", 880), (13, "★ ★ ☆", 710), (14, "★ ☆ ☆", 690))
  var player = Player.in_song(0)
  player.perform(20)
  player.press(" ".repeat(strays))
  player.perform(12)
  player.wait_out_pour()
  expect panel_row(player, 6) == stars
  expect panel_row(player, 10) == "Best streak 20 of 32"
  expect panel_row(player, 13) == "Timing points {points}"
  expect panel_row(player, 14) == "Score {points + 900}"
}

test "the answer that a lost round shows wins the next try" {
  var player = Player.in_song(each(0..songs.all.size))
  player.wait(1m)
  player.press("a")
  expect player.reads(1, 20, 12) == "One way home"
  answer = player.reads(15, 20, 65).replace("Pass", "plain").lower_ascii()
  player.press("r")
  player.choose(answer.words().filter_map(word => Trick.from_name(word)))
  player.wait_out_pour()
  expect player.sees("Every cup came home!")
}

test "a real round says nothing of a loss until its results, which name a missed choice" {
  var player = Player.in_song(1, seed: 5)
  player.perform(7)
  player.miss()
  for _ in 0..32 {
    expect player.game().phase() is :song
    expect not player.sees("Lost") and not player.sees("way home")
    player.hit(:plain)
  }

  player.wait_out_pour()
  expect player.sees("Lost in bar 1: you missed the choice, and Flip or Swap kept a way home.")
}

test "the results of the longest song name the bar that lost it" {
  var player = Player.in_song(4, seed: 3)
  player.choose(List.filled(10, Trick.plain))
  player.wait_out_pour()
  expect player.sees("Lost in bar 4: you chose Pass, and only Swap kept a way home.")
}

test "each win leads to the next song, and the menu keeps the scores" {
  set_time_limit(120s)
  var player = Player.in_song(0)
  for song in songs.all {
    expect player.sees(song.title)
    player.perform(song.beat_count())
    player.wait_out_pour()
    expect player.sees("Every cup came home!") and player.screen.count("yum!") == 6
    player.press("\r")
  }

  expect player.sees("The Big Squeeze")
  player.wait(1m)
  player.press("m")
  expect player.screen.count("★ ★ ★  1900") == 5
}

test "a lost round shows who got wet, offers an answer, and can be tried again" {
  var player = Player.in_song(0)
  round = player.game().play.round
  player.wait(40s)
  wet_laps = player.game().play.circle.cups.count(cup => not cup.is_upright)
  expect wet_laps > 0 and player.screen.count("eek!") == wet_laps
  expect player.sees("Oh no! {wet_laps} wet lap") and player.sees("☆ ☆ ☆")
  expect player.sees("You chose     Pass  Pass  Pass  Pass") and not player.sees("One way home")
  player.press("a")
  expect player.sees("One way home") and player.sees("Flip") and player.sees("new round")
  player.press("r")
  expect player.sees("get ready") and player.game().play.round == round
}
