// The second that practice gives the player to read a warning.
import ./helpers { Tens }
import ./sessions { Player }

// Returns practice of First Sip just as a losing Pass pauses it.
fn at_warning() -> Player {
  var player = Player.in_first_sip(:practice, hits: 7)
  player.hit(:plain)
  player
}

test "reaching for pause as a choice slips by doesn't dismiss the warning" {
  var player = Player.in_first_sip(:practice, hits: 7)
  player.wait_for_beat(250ms)
  player.press("\r")
  expect player.sees("P A U S E D")
  player.wait(650ms)
  player.press("\x1b")
  expect player.sees("Lost in bar 1: you missed the choice, and only Flip kept a way home.")
  player.wait(500ms)
  player.press("\r")
  expect player.sees("get ready")

  // The next pause shows the warning too, but doesn't wait.
  player.press("\r")
  player.wait(100ms)
  expect player.sees("Lost in bar 1")
  player.press("\r")
  expect player.sees("get ready")
}

test "the other keys act on a warning at once" {
  (key, shown) = each(
    ("b", "get ready"),
    ("r", "get ready"),
    ("t", "get ready"),
    ("m", "choose a song"),
    ("-", "60% speed"),
    ("+", "80% speed"),
  )
  var player = at_warning()
  player.wait(500ms)
  player.press("\r")
  expect player.sees("Lost in bar 1: you chose Pass")
  player.wait(100ms)
  player.press(key)
  expect player.sees(shown)
  if shown == "get ready" {
    expect player.sees("bar 1/4") and not player.sees("way home")
    player.press("\r\r")
    expect player.sees("get ready")
  }
}

test "a warning can be read during a hold-up, but not from the shell" {
  is_suspended = each(false, true)
  var player = at_warning()
  player.wait(100ms)
  if is_suspended { player.press("\x1a") }
  player.hold_up(2s, typed: "\r")
  expect player.sees("Lost in bar 1")
  player.wait(250ms)
  player.press("\r")
  expect player.sees("Lost in bar 1") == is_suspended
}

type Way = wait | hold_up | shrink
data Step { way: Way, tens: Tens, is_escape: Bool }
type Steps = List<Step> where it.size <= 8

test "Enter and Esc dismiss a warning only once it has been on the screen for a second" (
  steps: Steps,
) {
  set_time_limit(120s)
  var player = at_warning(), seen = 0s, is_undisturbed = true
  for step in steps {
    (time, key) = (10ms * step.tens, if step.is_escape { "\x1b" } else { "\r" })
    match step.way {
      :wait => {
        player.wait(time)
        player.press(key)
        seen += time
      }
      :hold_up => {
        player.hold_up(150ms + 1ms + time, typed: key)
        if seen < 1s { expect player.sees("Lost in bar 1") }  // The key may have come at its start.
        seen += 150ms + 1ms + time
      }
      :shrink => {
        player.resize(60, 20)
        player.wait(time)
        player.press(key)
        player.resize(80, 24)
      }
    }

    is_undisturbed = is_undisturbed and step.way is :wait
    if not player.sees("Lost in bar 1") {
      expect seen >= 1s
      return
    }

    // It's seen from the first frame, and no key puts off the end of its second.
    if is_undisturbed { expect seen < 1s + 18ms }
  }

  player.read_warning()
  player.press("\r")
  expect player.sees("get ready")
}
