// The first screen: how to play, and the list of songs.
import extra/tui { Frame }
import ./app { App }
import ./circle { Circle }
import ./friends
import ./paint { badge, bold, centered, ink }
import ./results
import ./scene
import ./songs

const instructions = """
  Hit each beat as it reaches the mark: Space claps, F flips, P passes.
  Your friends keep scrambling the cups, but each bar ends in your choice:
  """

const choices = [
  (" S ", "swap hands", "if that sends a cup to its owner, even upside down"),
  (" F ", "flip", "if not, and your cup would end upside down"),
  (" P ", "just pass", "otherwise"),
]

const notes = """
  This rule is only sure when followed from the first bar.
  A swap takes the cup on your left. A forecast shows how the cups will end.
  """

pub fn draw(edit frame: Frame, state: App) {
  centered(edit frame, 40, 1, "T H E   C U P   C O M E S   A R O U N D", bold(paint.lemon))
  for seat, cup in Circle.home().cups {
    for down, line in scene.outline(cup) {
      centered(edit frame, 20 + 8 * seat, 3 + down, line, bold(friends.at_seat[seat].color))
    }
  }

  centered(
    edit frame,
    40,
    6,
    "Get every cup home, right side up, before the lemonade is poured.",
    bold(paint.white),
  )
  for row, line in instructions.lines() { frame.put(3, 8 + row, line, ink(paint.gray)) }
  for row, (key, name, reason) in choices {
    frame.put(3, 11 + row, key, badge(paint.lemon))
    frame.put(7, 11 + row, name, bold(paint.white))
    frame.put(19, 11 + row, reason, ink(paint.gray))
  }

  for row, line in notes.lines() { frame.put(3, 14 + row, line, ink(paint.gray)) }
  for index, song in songs.all {
    style = if index == state.selected { badge(paint.lemon) } else { ink(paint.white) }
    tempos = "{song.first_tempo}-{song.last_tempo} bpm"
    frame.put(17, 17 + index, " ♪ {song.title.pad_end(17)}{tempos.pad_start(11)} ", style)
    if state.best_by_song.get(index) is some(best) {
      frame.put(51, 17 + index, "{results.stars(best)} {best.total()}", bold(paint.lemon))
    }
  }
}
