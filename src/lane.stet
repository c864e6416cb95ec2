// The lane along which the beats slide toward the mark, and the figures at the top.
import extra/tui { Color, Frame }
import ./game { Game }
import ./paint { badge, bold, centered, ink }
import ./circle { Move }
import ./rounds { Beat }
import ./songs
import ./timing { Grade }

const mark = 16
const rail = 20
const time_per_column = 36ms
const flash_time = 300ms

data Cue { name: Str, key: Str, color: Color }

table cue(beat: Beat) -> Cue {
  :fixed(Move { step: :clap, .. }) => Cue { name: "clap", key: "SPC", color: paint.gray }
  :fixed(Move { step: :flip, .. }) => Cue { name: "flip", key: " F ", color: :numbered(213) }
  :fixed(Move { step: :pass, .. }) => Cue { name: "pass", key: " P ", color: :numbered(81) }
  :choice                          => Cue { name: "CHOOSE!", key: " P F S ", color: paint.lemon }
}

table verdict(grade: Grade) -> (Str, Color) {
  :perfect   => ("PERFECT!", paint.good)
  :good      => ("good", paint.white)
  :early     => ("early", paint.lemon)
  :late      => ("late", paint.lemon)
  :wrong_key => ("wrong key", paint.bad)
  :missed    => ("missed", paint.bad)
}

pub fn draw(edit frame: Frame, current: Game) {
  play = current.play
  frame.put(0, rail, "─".repeat(paint.columns), ink(paint.faint))
  draw_mark(edit frame, current)

  // The clock alone doesn't say, since a pause can wind it back to before the first beat.
  if play.moves.is_empty() { draw_count_in(edit frame, current) }

  for at in play.moves.size..play.round.beats.size {
    column = column_for(play.beat_times[at] - play.time)
    Cue { name, key, color } = cue(play.round.beats[at])
    centered(edit frame, column, rail, key, badge(color))
    centered(edit frame, column, rail + 1, name, ink(color))
  }
}

fn draw_count_in(edit frame: Frame, current: Game) {
  beat_length = current.song.beat_length(0, current.speed())
  for count in 1..songs.count_in {
    wait = current.play.beat_times[0] - beat_length * count - current.play.time
    if wait >= 0s {
      centered(edit frame, column_for(wait), rail, " {count} ", bold(paint.white))
    }
  }
}

// Rounds to the nearest column, so that a beat is due in the middle of its stay on the mark.
fn column_for(wait: Duration) -> Int {
  mark + (wait + time_per_column / 2).ms().floor_div(time_per_column.ms())
}

fn draw_mark(edit frame: Frame, current: Game) {
  (word, color) = feedback(current)
  frame.put(mark, rail - 1, "▼", bold(color))
  centered(edit frame, mark, rail, "[   ]", bold(color))
  frame.put(mark - 2 - word.size, rail - 1, word, bold(color))
}

fn feedback(current: Game) -> (Str, Color) {
  tally = current.play.tally
  if current.play.is_leading_in { return ("get ready", paint.white) }
  last = tally.grades.last() else panic("a lead-in ends only with a beat")
  if tally.is_off_beat() and last.points > 0 { return ("off the beat", paint.bad) }
  if current.since_move < flash_time { verdict(last) } else { ("", paint.white) }
}

pub fn draw_figures(edit frame: Frame, current: Game) {
  (song, tally, beat) = (current.song, current.play.tally, current.current_beat())
  frame.put(1, 0, "♪ {song.title}", bold(paint.lemon))
  frame.put(22, 0, "bar {beat / songs.bar_size + 1}/{song.bars}", ink(paint.gray))
  frame.put(34, 0, "{(song.tempo(beat) * current.speed() + 50) / 100} bpm", ink(paint.gray))
  frame.put(50, 0, "timing {tally.percent()}%", ink(paint.white))
  frame.put(68, 0, "streak {tally.streak}", ink(paint.white))
  if current.practice is some(practice) {
    frame.put(1, 1, " PRACTICE at {practice.speed}% speed ", badge(paint.good))
    if practice.loss is not none { frame.put(50, 1, " There's no way home ", badge(paint.bad)) }
  }
}
