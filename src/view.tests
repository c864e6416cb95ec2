import ./helpers
import ./sessions { Player }
import ./songs

test "the menu lists the songs, and wraps around" {
  var player = Player.new()
  expect songs.all.all(song => player.sees(song.title))
  player.press("\x1b[A\r")
  expect player.sees("The Big Squeeze") and player.sees("bar 1/10") and player.sees("106 bpm")
}

test "a beat is due when it sits under the mark" {
  var player = Player.in_song(0)
  player.wait_for_beat()
  expect player.reads(16, 19, 1) == "▼" and player.reads(14, 20, 5) == "[SPC]"
}

test "the player is told how each key landed" {
  var player = Player.in_song(0)
  player.perform(1)
  expect player.sees("PERFECT!") and player.sees("streak 1")
  player.wait(251ms)
  player.press(" ")
  expect player.sees("off the beat") and player.sees("timing 50%")
  player.wait_for_beat()
  player.press("f")
  expect player.sees("wrong key")
  player.wait_for_beat()
  player.wait(200ms)
  expect player.sees("missed")
}

test "a key is judged by its own time, even between frames" {
  var player = Player.in_song(0)
  player.wait_for_beat()
  player.wait(60ms)
  player.hold_up(1ms, typed: " ")
  expect player.game().play.tally.grades == [:good]
}

test "arrows and capitals make choices too" {
  (key, trick) = each(("\x1b[A", "flip"), ("\x1b[D", "swap"), ("\x1b[C", "plain"), ("S", "swap"))
  var player = Player.in_song(0)
  player.perform(7)
  player.wait_for_beat()
  player.press(key)
  expect player.sees("streak 8") and player.game().play.moves[7].trick.name == trick
}

test "a small terminal gets a message in place of half a game" {
  (columns, rows) = (each(30, 79, 80, 201), each(2, 23, 24, 61))
  var player = Player.in_song(0)
  player.resize(columns, rows)
  expect player.sees("enlarge") == (columns < 80 or rows < 24)
}

test "the table shows each cup at its seat and the right way up, all through a song" {
  var player = Player.in_song(0)
  for _ in 0..31 {
    player.perform(1)
    player.wait(200ms)
    for seat, (column, row) in [(24, 13), (33, 11), (33, 7), (24, 5), (15, 7), (15, 11)] {
      cup = player.game().play.circle.cups[seat]
      letter = Char("YABCDE"[cup.owner])
      if cup.is_upright {
        expect player.reads(column - 2, row, 5) == "\\ {letter} /"
      } else {
        expect player.reads(column - 2, row + 1, 5) == "/ {letter} \\"
      }
    }
  }
}

test "each friend does the trick that their routine shows, on the marked beat" {
  var player = Player.in_song(4), tricks_seen = 0
  for at in 0..16 {
    column = 56 + 3 * (at % 8)
    expect player.reads(column, 3, 1) == "▼"
    player.perform(1)
    move = player.game().play.moves[at]
    if move.seat == 0 { continue }
    expect player.reads(column, 4 + move.seat, 1) == if move.trick is :flip { "↕" } else { "×" }
    expect player.sees("{player.reads(49, 4 + move.seat, 3).trim()} {move.trick.name}!")
    tricks_seen += 1
  }

  expect tricks_seen == 10
}

test "the first song points to each winning choice, and the last of them shows every cup home" {
  var player = Player.in_song(0)
  round = player.game().play.round
  for bar, trick in round.choices_in(round.winning_moves) {
    expect player.reads(54, 13 + Int(trick), 1) == "»" and player.screen.count("»") == 1
    if bar == 3 { expect player.sees(`» \Y/ \A/ \B/ \C/ \D/ \E/`) }
    player.perform(8)
  }
}

test "later songs give less away" {
  expect Player.in_song(1).sees("Swap ") and not Player.in_song(1).sees("»")
  expect Player.in_song(3).sees("Pass ") and not Player.in_song(3).sees("Swap ")
}

test "a slip hides the forecast until the next hit" {
  var player = Player.in_song(0)
  player.wait_for_beat()
  player.wait(200ms)
  expect player.sees("lost track") and not player.sees("Pass ")
  player.perform(1)
  expect player.sees("Pass ")
}

test "the hardest song can be won from what's on the screen" {
  var player = Player.in_song(4)
  for _ in 0..10 {
    player.perform(7)
    keys = List.filled_by(6, seat => player.reads(56 + 4 * seat, 15, 3))
    cups = List.filled_by(6, seat => player.reads(56 + 4 * seat, 13, 3))
    held = keys.find("F,S") else panic("the held cup isn't marked")
    incoming = keys.find(" S ") else panic("the incoming cup isn't marked")
    sends_one_home = cups[held][1] == "YABCDE"[incoming] or cups[incoming][1] == "YABCDE"[held]
    player.wait_for_beat()
    player.press(if sends_one_home { "s" } else if cups[held].starts_with("/") { "f" } else { "p" })
  }

  expect player.game().play.circle.is_home()
}

test "each win leads to the next song, and the menu keeps the scores" {
  set_time_limit(120s)
  var player = Player.in_song(0)
  for song in songs.all {
    expect player.sees(song.title)
    player.perform(song.beat_count())
    player.wait_out_pour()
    expect player.sees("Every cup came home!") and player.screen.count("yum!") == 6
    player.press("\r")
  }

  expect player.sees("The Big Squeeze")
  player.wait(1m)
  player.press("m")
  expect player.screen.count("★ ★ ★  1900") == 5
}

test "the jug goes round a seat at a time, and late keys don't skip it" {
  var player = Player.in_song(0)
  player.perform(32)
  player.wait(1s)
  for served in 1..=6 {
    player.press(" p\r")
    expect player.screen.count("yum!") == served and not player.sees("Score")
    player.wait(650ms)
  }

  expect player.sees("Score")
}

test "a lost round shows who got wet, offers an answer, and can be tried again" {
  var player = Player.in_song(0)
  round = player.game().play.round
  player.wait(40s)
  wet_laps = player.game().play.circle.cups.count(cup => not cup.is_upright)
  expect wet_laps > 0 and player.screen.count("eek!") == wet_laps
  expect player.sees("Oh no! {wet_laps} wet lap") and player.sees("☆ ☆ ☆")
  expect player.sees("You chose     Pass  Pass  Pass  Pass") and not player.sees("One way home")
  player.press("a")
  expect player.sees("One way home") and player.sees("Flip") and player.sees("new round")
  player.press("r")
  expect player.sees("get ready") and player.game().play.round == round
}

test "no kind of pause costs a beat or the round" {
  var player = Player.in_song(0)
  player.perform(7)
  player.wait_for_beat()
  match each(0..4) {
    0 => player.press("\r")
    1 => player.press("\x1b")
    2 => player.hold_up(1m)  // as after SIGSTOP
    else => player.resize(60, 20)
  }

  player.wait(5s)
  player.resize(80, 24)
  player.press("s")
  expect player.sees("P A U S E D")
  player.press("\r ")
  play = player.game().play
  expect player.sees("get ready") and play.next_beat_time() == play.time + 2s
  player.perform(25)
  player.wait_out_pour()
  expect player.sees("Every cup came home!") and player.sees("timing 100%")
}

test "no keys at any times get the game stuck" (steps: List<(u8, u8)>) {
  set_time_limit(120s)
  keys = [" ", "f", "p", "s", "\r", "\x1b", "r", "m", "a", "t", "b", "-", "+", "\x1b[A", "é"]
  var player = Player.in_song(0)
  for (key, delay) in steps {
    player.wait(10ms * delay)
    player.press(keys[key % keys.size])
  }

  player.press("q")
  expect player.has_quit()
}

test "a pause hides the table, and leaves the cups and the grades alone" {
  var player = Player.in_song(0)
  player.perform(6)
  player.press("s")
  player.hit(:plain)
  player.wait_for_beat()
  before = player.game().play
  player.press("\r fps")
  player.wait(3s)
  expect player.screen.lines()[1..23].join("").trim() == "P A U S E D"
  player.press("\r fps")
  after = player.game().play
  expect after.circle == before.circle
    and after.moves == before.moves
    and after.tally == before.tally
}

// The proof covers the calls that return, and this shows that they do.
test "the winning keys win each song from the very edges of their windows" {
  (song, gap) = (each(0..songs.all.size), each(18ms, 1s))
  round = helpers.new_performance(song, 1).round
  expect wins_with_keys(
    App.new(1),
    songs.all[song],
    round,
    at => if at % 2 == 0 { 180ms } else { -180ms },
    _ => gap,
  )
}

test "the help names the keys, and the down arrow claps too" {
  var player = Player.in_song(0)
  expect player.sees("Space clap   F flip   P pass   S swap hands   Enter pause   Q quit")
  player.wait_for_beat()
  player.press("\x1b[B")
  expect player.sees("PERFECT!")
}

test "a pause offers a fresh try at the same round, or the menu" {
  var player = Player.in_song(0)
  fresh = player.game().play
  player.perform(9)
  player.press("\r")
  expect player.sees("Enter resume   R retry   T practice   M menu   Q quit")
  player.press("r")
  expect player.sees("get ready") and player.game().play == fresh
  player.press("\rm")
  expect player.sees("choose a song")
}

test "a wrong key or a stray one scores nothing, ends the streak and hides the forecast" {
  is_on_beat = each(true, false)
  var player = Player.in_song(0)
  player.perform(1)
  if is_on_beat { player.wait_for_beat() }
  player.press("s")
  expect player.sees("timing 50%") and player.sees("streak 0")
  expect player.sees("lost track") and not player.sees("Pass ")
  player.perform(1)
  expect player.sees("Pass ") and not player.sees("lost track")
}
