import ./model
import ./sessions { Player }

// Each person's name, and the columns and rows of their face and of the top of their cup.
const places = [
  ("You", (24, 16), (24, 13)),
  ("Ada", (43, 13), (33, 11)),
  ("Bo", (43, 5), (33, 7)),
  ("Cy", (24, 2), (24, 5)),
  ("Di", (5, 5), (15, 7)),
  ("Ed", (5, 13), (15, 11)),
]

// Checks every seat, when the jug has been to the first `served` of them.
fn expect_pour(player: Player, cups: [u8], served: Size) {
  for seat, (name, face, (column, row)) in places {
    (cup, letter) = (cups[seat], model.initial(cups[seat]))
    if model.is_upright(cup) {
      expect player.reads(column - 2, row, 5) == "\\ {letter} /"
    } else {
      expect player.reads(column - 2, row + 1, 5) == "/ {letter} \\"
    }

    is_wet = seat < served and not model.is_upright(cup)
    call = if is_wet { "eek!" } else if cup == model.initials[seat] { "yum!" } else { "huh?" }
    expect player.reads(face.0 - 4, face.1 + 1, 9).trim()
      == if seat < served { "{name} {call}" } else { name }
    expect (player.reads(face.0 - 2, face.1, 5) == "(>_<)") == is_wet

    // The splash is read beside the cup, since the jug at the next seat can hide its far end.
    expect (player.reads(column - 3, row + 1, 7) == "~/ {letter} \\~") == is_wet

    // While Cy is being served, the jug is in front of half of that lap.
    drips = if name == "Cy" and served == seat + 1 { "':'╭─▀█" } else { "':'.':'" }
    expect (player.reads(face.0 - 3, face.1 + 2, 7) == drips) == is_wet
  }
}

test "each person is served in turn, and gets wet just if their own seat's cup is upside down" {
  choices = [each(Trick.all), each(Trick.all), each(Trick.all), each(Trick.all)]
  var player = Player.in_song(0)
  cups = model.cups_at_pour(player.game().play.round, choices)
  player.choose(choices)
  player.wait(1s)
  for seat, (_, _, (column, row)) in places {
    expect player.reads(column, row - 1, 1) is "╭" | "╮"  // the end of the jug's stream
    expect_pour(player, cups, seat + 1)
    player.wait(650ms)
  }

  expect player.sees("Score")
  expect_pour(player, cups, 6)
}

test "a passed cup slides from its holder to the person on their right" {
  var player = Player.in_song(0)
  player.perform(4)
  expect player.sees("╭─←─╮") and player.sees("╰─→─╯")
  cup = model.cups_after(player.game().play.round, 3, [])[0]
  letter_row = if model.is_upright(cup) { 0 } else { 1 }
  for (column, row) in [(24, 13), (27, 12), (30, 12), (33, 11)] {
    expect player.reads(column, row + letter_row, 1) == "{model.initial(cup)}"
    player.wait(60ms)
  }
}

test "a flip tips over the player's own cup, and no other" {
  var player = Player.in_song(0)
  held = model.cups_after(player.game().play.round, 7, [])[0]
  player.choose([:flip])
  expect player.reads(22, 14, 5) == "|{model.initial(held)}_-'" and player.screen.count("_-'") == 1
}

test "each cup has its owner's color" {
  player = Player.in_song(0)
  cups = player.game().play.circle.cups
  for seat, (_, _, (column, row)) in places {
    (_, face, _) = places[cups[seat].owner]
    expect player.style_at(column, row).color == player.style_at(face.0, face.1).color
  }
}

test "the table shows each cup at its seat and the right way up, all through a song" {
  var player = Player.in_song(0)
  for _ in 0..31 {
    player.perform(1)
    player.wait(200ms)
    for seat, (column, row) in [(24, 13), (33, 11), (33, 7), (24, 5), (15, 7), (15, 11)] {
      cup = player.game().play.circle.cups[seat]
      letter = Char("YABCDE"[cup.owner])
      if cup.is_upright {
        expect player.reads(column - 2, row, 5) == "\\ {letter} /"
      } else {
        expect player.reads(column - 2, row + 1, 5) == "/ {letter} \\"
      }
    }
  }
}

test "each friend does the trick that their routine shows, on the marked beat" {
  var player = Player.in_song(4), tricks_seen = 0
  for at in 0..16 {
    column = 56 + 3 * (at % 8)
    expect player.reads(column, 3, 1) == "▼"
    player.perform(1)
    move = player.game().play.moves[at]
    if move.seat == 0 { continue }
    expect player.reads(column, 4 + move.seat, 1) == if move.trick is :flip { "↕" } else { "×" }
    expect player.sees("{player.reads(49, 4 + move.seat, 3).trim()} {move.trick.name}!")
    tricks_seen += 1
  }

  expect tricks_seen == 10
}

test "the jug goes round a seat at a time, and late keys don't skip it" {
  var player = Player.in_song(0)
  player.perform(32)
  player.wait(1s)
  for served in 1..=6 {
    player.press(" p\r")
    expect player.screen.count("yum!") == served and not player.sees("Score")
    player.wait(650ms)
  }

  expect player.sees("Score")
}
