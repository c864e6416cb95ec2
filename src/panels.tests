import ./model
import ./sessions { Player }

const green: Color = :numbered(120)
const yellow: Color = :numbered(226)
const red: Color = :numbered(203)

fn expect_row(viewer: Player, row: Size, name: Str, cups: [u8]) {
  expect viewer.reads(49, row, 4) == name
  for seat, cup in cups {
    letter = model.initial(cup)
    expected = if not model.is_upright(cup) {
      ("/{letter}\\", red)
    } else {
      ("\\{letter}/", if cup == model.initials[seat] { green } else { yellow })
    }

    style = viewer.style_at(57 + 4 * seat, row)
    expect (viewer.reads(56 + 4 * seat, row, 3), style.color) == expected

    // Even with no colors, a cup that isn't home stands out.
    expect style.reverse == (cup != model.initials[seat])
  }
}

// Compares the whole forecast with the model, for a player who has made these choices so far.
fn expect_forecast(viewer: Player, song: Size, chosen: [Trick]) {
  round = viewer.game().play.round
  at_choice = model.cups_after(round, 8 * chosen.size + 7, chosen)
  (held, incoming) = (model.initial(at_choice[0]), model.initial(at_choice[5]))
  expect viewer.sees("F flips {held}.  S swaps {held} and {incoming}.")

  passed = model.cups_at_pour(round, chosen)
  expect viewer.reads(56, 12, 22) == "You Ada Bo  Cy  Di  Ed"
  expect_row(viewer, 13, "Pass", passed)
  expect viewer.sees("»") == (song == 0)
  if song < 3 or viewer.game().is_practice() {
    expect_row(viewer, 14, "Flip", model.cups_at_pour(round, chosen + [Trick.flip]))
    expect_row(viewer, 15, "Swap", model.cups_at_pour(round, chosen + [Trick.swap]))
    return
  }

  for seat, letter in passed.map(model.initial) {
    keys = if letter == held { "F,S" } else if letter == incoming { "S" } else { "" }
    expect viewer.reads(56 + 4 * seat, 14, 3).trim() == if keys.is_empty() { "" } else { "▲" }
    expect viewer.reads(56 + 4 * seat, 15, 3).trim() == keys
  }
}

test "the forecast is right before every beat, on the winning path or off it" {
  // Between them, these nine sequences have every pair of choices in every two bars in a row.
  (song, first, stride) = (each(0..songs.all.size), each(0..3), each(0..3))
  choices = List.filled_by(songs.all[song].bars, bar => Trick.all[(first + stride * bar) % 3])
  var viewer = Player.in_song(song, seed: u64(3 * first + stride))
  for at in 0..songs.all[song].beat_count() {
    expect_forecast(viewer, song, choices[..at / 8])
    viewer.hit(choices[at / 8])
  }
}

test "in practice, every song's forecast shows all three choices" {
  song = each(0..songs.all.size)
  var viewer = Player.in_practice(song)
  round = viewer.game().play.round
  choices = round.choices_in(round.winning_moves)
  for bar, choice in choices {
    expect_forecast(viewer, song, choices[..bar])
    viewer.choose([choice])
  }
}

test "the first song points to what the rule of thumb says, even after wrong choices" {
  choices = [each(Trick.all), each(Trick.all), each(Trick.all)]
  var viewer = Player.in_song(0)
  round = viewer.game().play.round
  for bar in 1..=3 {
    viewer.choose([choices[bar - 1]])
    advised = ["Pass", "Flip", "Swap"][Int(model.rule_of_thumb(round, choices[..bar]))]
    expect viewer.screen.count("»") == 1 and viewer.sees("{advised} »")
  }
}

test "the routines show everyone's part in every beat of the bar" {
  viewer = Player.in_song(each(0..songs.all.size))
  moves = viewer.game().play.round.winning_moves[..7]
  for seat, name in ["You", "Ada", "Bo", "Cy", "Di", "Ed"] {
    parts = moves.map(move => {
      is_trick = move.seat == seat and move.trick is not :plain
      "{if is_trick { move.trick.name } else { move.step.name }}"
    })

    shown = viewer.reads(49, 4 + seat, 31).words().list().join(" ")
    spelled =
      shown.replace("·", "clap").replace("→", "pass").replace("↕", "flip").replace("×", "swap")
    expect spelled == "{name} {parts.join(" ")} {if seat == 0 { "?" } else { "pass" }}"
  }

  expect viewer.sees("→ pass ↕ flip × swap")
}

test "the first song points to each winning choice, and the last of them shows every cup home" {
  var viewer = Player.in_song(0)
  round = viewer.game().play.round
  for bar, trick in round.choices_in(round.winning_moves) {
    expect viewer.reads(54, 13 + Int(trick), 1) == "»" and viewer.screen.count("»") == 1
    if bar == 3 { expect viewer.sees(`» \Y/ \A/ \B/ \C/ \D/ \E/`) }
    viewer.perform(8)
  }
}

test "later songs give less away" {
  expect Player.in_song(1).sees("Swap ") and not Player.in_song(1).sees("»")
  expect Player.in_song(3).sees("Pass ") and not Player.in_song(3).sees("Swap ")
}

test "a slip hides the forecast until the next hit" {
  var viewer = Player.in_song(0)
  viewer.wait_for_beat()
  viewer.wait(200ms)
  expect viewer.sees("lost track") and not viewer.sees("Pass ")
  viewer.perform(1)
  expect viewer.sees("Pass ")
}

test "a wrong key or a stray one scores nothing, ends the streak and hides the forecast" {
  is_on_beat = each(true, false)
  var viewer = Player.in_song(0)
  viewer.perform(1)
  if is_on_beat { viewer.wait_for_beat() }
  viewer.press("s")
  expect viewer.sees("timing 50%") and viewer.sees("streak 0")
  expect viewer.sees("lost track") and not viewer.sees("Pass ")
  viewer.perform(1)
  expect viewer.sees("Pass ") and not viewer.sees("lost track")
}

test "the hardest song can be won from what's on the screen" {
  var viewer = Player.in_song(4)
  for _ in 0..10 {
    viewer.perform(7)
    keys = List.filled_by(6, seat => viewer.reads(56 + 4 * seat, 15, 3))
    cups = List.filled_by(6, seat => viewer.reads(56 + 4 * seat, 13, 3))
    held = keys.find("F,S") else panic("the held cup isn't marked")
    incoming = keys.find(" S ") else panic("the incoming cup isn't marked")
    sends_one_home = cups[held][1] == "YABCDE"[incoming] or cups[incoming][1] == "YABCDE"[held]
    viewer.wait_for_beat()
    viewer.press(if sends_one_home { "s" } else if cups[held].starts_with("/") { "f" } else { "p" })
  }

  expect viewer.game().play.circle.is_home()
}
