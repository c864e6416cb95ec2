// Practice's warning that a round is lost, and the second that the player gets to read it.
import ./circle { Trick }
import ./helpers { Tens }
import ./main { after_stall }
import ./model
import ./sessions { Player }
import ./songs

with main

// Returns practice of First Sip just as a losing Pass pauses it.
fn at_warning() -> Player {
  var player = Player.in_first_sip(:practice, hits: 7)
  player.hit(:plain)
  player
}

test "leaving the dealt answer isn't a loss while another way remains" {
  var player = Player.in_practice(1, seed: 1)
  round = player.game().play.round
  expect round.choices_in(round.winning_moves) == [:flip, :flip, :swap, :plain, :plain]
  player.choose([:plain, :plain])
  expect not player.sees("P A U S E D") and not player.sees("way home")
  player.choose([:plain])
  expect player.sees("P A U S E D")
  expect player.sees("Lost in bar 3: you chose Pass, and only Swap kept a way home.")
  player.press("b")
  player.choose([:swap, :flip, :flip])
  player.wait_out_pour()
  expect player.sees("Every cup came home!") and player.sees("1900") and player.sees("40 of 40")
}

test "the warning pauses once, and the screen repeats it until that choice is undone" {
  var player = Player.in_first_sip(:practice)
  player.choose([:swap])
  expect player.sees("P A U S E D")
  expect player.sees("Lost in bar 1: you chose Swap, and only Flip kept a way home.")
  player.read_warning()
  player.press("-\r")
  player.choose([:plain])
  expect not player.sees("P A U S E D") and player.sees("There's no way home")
  player.press("b")
  expect player.sees("bar 2/4") and player.sees("There's no way home")
  player.press("b")
  expect player.sees("bar 1/4") and not player.sees("way home")

  // Losing it again is a new loss.
  player.perform(7)
  player.miss()
  expect player.sees("P A U S E D")
  expect player.sees("Lost in bar 1: you missed the choice, and only Flip kept a way home.")
}

test "practice warns just when the model says that the round is lost, for every way to choose" {
  chosen = [each(Trick.all), each(Trick.all), each(Trick.all), each(Trick.all)]
  var player = Player.in_practice(0, seed: 5)
  loss = model.loss(model.ways_home(player.game().play.round), chosen)
  for at in 0..32 {
    player.hit(chosen[at / 8])
    expect player.sees("no way home") == (loss is some((bar, _)) and at >= 8 * bar + 7)
    is_warned = loss is some((bar, _)) and at == 8 * bar + 7 and at < 31
    expect player.sees("P A U S E D") == is_warned and player.sees("Lost in bar") == is_warned
    if is_warned {
      player.read_warning()
      player.press("\r")
    }
  }
}

test "a key that's too late for a losing choice can't dismiss the warning unseen" {
  key = each("\r", "\x1b", "r", "t", "m", "-", "f", "b", "q")
  var player = Player.in_first_sip(:practice, hits: 7)
  player.wait_for_beat(175ms)
  player.hold_up(10ms, typed: key)
  match key {
    "b" => { expect player.sees("bar 1/4") and player.sees("get ready") }
    "q" => { expect player.has_quit() }
    else => {
      expect player.sees("Lost in bar 1: you missed the choice") and player.sees("70% speed")
    }
  }
}

test "reaching for pause as a choice slips by doesn't dismiss the warning" {
  var player = Player.in_first_sip(:practice, hits: 7)
  player.wait_for_beat(250ms)
  player.press("\r")
  expect player.sees("P A U S E D")
  player.wait(650ms)
  player.press("\x1b")
  expect player.sees("Lost in bar 1: you missed the choice, and only Flip kept a way home.")
  player.wait(500ms)
  player.press("\r")
  expect player.sees("get ready")

  // The next pause shows the warning too, but doesn't wait.
  player.press("\r")
  player.wait(100ms)
  expect player.sees("Lost in bar 1")
  player.press("\r")
  expect player.sees("get ready")
}

test "the other keys act on a warning at once" {
  (key, shown) = each(
    ("b", "get ready"),
    ("r", "get ready"),
    ("t", "get ready"),
    ("m", "choose a song"),
    ("-", "60% speed"),
    ("+", "80% speed"),
  )
  var player = at_warning()
  player.wait(500ms)
  player.press("\r")
  expect player.sees("Lost in bar 1: you chose Pass")
  player.wait(100ms)
  player.press(key)
  expect player.sees(shown)
  if shown == "get ready" {
    expect player.sees("bar 1/4") and not player.sees("way home")
    player.press("\r\r")
    expect player.sees("get ready")
  }
}

test "a warning can be read during a hold-up, but not from the shell" {
  is_suspended = each(false, true)
  var player = at_warning()
  player.wait(100ms)
  if is_suspended { player.press("\x1a") }
  player.hold_up(2s, typed: "\r")
  expect player.sees("Lost in bar 1")
  player.wait(250ms)
  player.press("\r")
  expect player.sees("Lost in bar 1") == is_suspended
}

test "a warning's second stops while the terminal is too small" {
  var player = at_warning()
  player.wait(100ms)
  player.resize(60, 20)
  player.wait(3s)
  player.resize(80, 24)
  player.wait(300ms)
  player.press("\r")
  expect player.sees("Lost in bar 1")
  player.wait(1s)
  player.press("\r")
  expect player.sees("get ready")
}

test "only Enter and Esc are dropped after a hold-up in which a warning's second ends" {
  var player = at_warning()
  player.wait(100ms)
  player.hold_up(2s, typed: "-")
  expect player.sees("60% speed")
  player.wait(249ms)
  player.press(each("\r", "\x1b"))
  expect player.sees("Lost in bar 1")
  player.press("b")
  expect player.sees("get ready")
}

type Way = wait | hold_up | shrink
data Step { way: Way, tens: Tens, is_escape: Bool }
type Steps = List<Step> where it.size <= 8

test "Enter and Esc dismiss a warning only once it has been on the screen for a second" (
  steps: Steps,
) {
  set_time_limit(120s)
  var player = at_warning(), seen = 0s, is_undisturbed = true
  for step in steps {
    (time, key) = (10ms * step.tens, if step.is_escape { "\x1b" } else { "\r" })
    match step.way {
      :wait => {
        player.wait(time)
        player.press(key)
        seen += time
      }
      :hold_up => {
        player.hold_up(150ms + 1ms + time, typed: key)
        if seen < 1s { expect player.sees("Lost in bar 1") }  // The key may have come at its start.
        seen += 150ms + 1ms + time
      }
      :shrink => {
        player.resize(60, 20)
        player.wait(time)
        player.press(key)
        player.resize(80, 24)
      }
    }

    is_undisturbed = is_undisturbed and step.way is :wait
    if not player.sees("Lost in bar 1") {
      expect seen >= 1s
      return
    }

    // It's seen from the first frame, and no key puts off the end of its second.
    if is_undisturbed { expect seen < 1s + 18ms }
  }

  player.read_warning()
  player.press("\r")
  expect player.sees("get ready")
}

test "a warning's second doesn't start until a stuck terminal has taken it" {
  run_as_written()  // If a key were lost, the song would rightly stay paused.
  set_time_limit(120s)
  (length, (delay, resumes)) =
    (each(400ms, 2s), each((-100ms, false), (950ms, false), (1050ms, true)))
  times = songs.all[0].beat_times(70)
  Stdin.after(0s, "t")
  Stdin.after(times[7], "p")

  // The stall starts between the last frame of the song and the warning.
  Stdin.after(times[7] + length + delay, "\r")
  Stdin.after(times[7] + length + 1100ms, "q")
  ended = after_stall(times[7], length).game()
  expect ended.warning() is some(loss) and loss.chosen == :plain
  expect ended.is_paused != resumes
}
