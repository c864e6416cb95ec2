// A player for the tests of the screen. A Session runs the view with no terminal.
import extra/term_ui as ui
import extra/tui { Frame, Style }
import ./app { App }
import ./circle { Trick }
import ./game { Game }
import ./helpers { Mode }
import ./view

pub type Player {
  state: App,
  session: ui.Session,
  frame: Frame = Frame.new((0, 0)),
  pub readonly screen: Text = "",
}

pub fn Player.new(seed: u64 = 1) -> Player { Player.taking_over(App.new(seed)) }

pub fn Player.taking_over(take state: App) -> Player {
  var player = Player { state, session: ui.Session.new((80, 24)) }
  player.session.advance(player.state.clock)
  player.look()
  player
}

pub fn Player.in_song(index: Size, seed: u64 = 1) -> Player {
  var player = Player.new(seed)
  player.press("\x1b[B".repeat(index) + "\r")
  player
}

pub fn Player.in_practice(index: Size, seed: u64 = 1) -> Player {
  var player = Player.new(seed)
  player.press("\x1b[B".repeat(index) + "t")
  player
}

// Returns First Sip as seed 3 deals it, just as this many beats have been hit. After seven the
// first choice is next, and only Flip wins.
pub fn Player.in_first_sip(mode: Mode, hits: Size = 0) -> Player {
  var player = Player.new(3)
  player.press(mode.keys)
  expect player.sees("PRACTICE at {mode.speed}% speed") == (mode is not :real)
  player.perform(hits)
  player
}

fn Player.look(edit self) {
  @frame = @session.render((edit provider) => with ui.View = edit provider {
    view.show(edit @state, ui.elapsed())
  })

  @screen = @frame.text()
}

pub fn Player.press(edit self, keys: Str) {
  @session.send_keys(keys, uses_alt: false)
  @look()
}

pub fn Player.wait(edit self, time: Duration) {
  var left = time
  while left > 0s {
    step = min(left, @longest_step())
    @session.advance(step)
    @look()
    left -= step
  }
}

// Frames are few, to save time. But a long one would be taken for a hold-up as a window closes, or
// while a warning is being read.
fn Player.longest_step(self) -> Duration {
  current = @state.game else return 500ms
  if current.wait is some(wait) and wait.cause is :warning {
    return if wait.is_running { 150ms } else { 18ms }
  }

  due = current.play.next_beat_time() else return 500ms
  if current.is_paused { 500ms } else { min(max(due + 180ms - current.play.time, 150ms), 500ms) }
}

// Waits for the first frame with a new warning on it, and then for its second.
pub fn Player.read_warning(edit self) { @wait(18ms + 1s) }

// Waits from a song's last beat until its results are up.
pub fn Player.wait_out_pour(edit self) { @wait(6s) }

// Lets time pass with no frame, as if the program were stopped. It then reads what was typed.
pub fn Player.hold_up(edit self, time: Duration, typed: Str = "") {
  @session.advance(time)
  @press(typed)
}

pub fn Player.resize(edit self, columns: Size, rows: Size) {
  @session.resize((columns, rows))
  @look()
}

pub fn Player.has_quit(self) -> Bool { @session.has_quit() }
pub fn Player.game(self) -> Game { @state.game else panic("no game is under way") }

pub fn Player.wait_for_beat(edit self, offset: Duration = 0s) {
  play = @game().play
  @wait(play.beat_times[play.moves.size] + offset - play.time)
}

// Plays the next `count` beats with the winning keys.
pub fn Player.perform(edit self, count: Size) {
  round = @game().play.round
  first = @game().play.moves.size
  for at in first..first + count { @hit(round.winning_moves[at].trick) }
}

// Plays the next beat on time, and slips in `trick` if it's a choice.
pub fn Player.hit(edit self, trick: Trick) {
  beat = @game().play.beats_left()[0]
  @wait_for_beat()
  @press(helpers.keystroke(helpers.action_to_make(beat, beat.move(trick))))
}

// Plays the next bars on time, with these choices.
pub fn Player.choose(edit self, choices: [Trick]) {
  for trick in choices {
    for _ in 0..8 { @hit(trick) }
  }
}

// Lets the next beat go by, until just after its window has closed.
pub fn Player.miss(edit self) { @wait_for_beat(200ms) }

pub fn Player.sees(self, text: Str) -> Bool { @screen.contains(text) }

pub fn Player.reads(self, column: Size, row: Size, width: Size) -> Text {
  line = @screen.lines()[row].pad_end(80).char_list()
  line[column..column + width].map(char => "{char}").join("")
}

pub fn Player.style_at(self, column: Size, row: Size) -> Style {
  @frame.runs()[row].flat_map(run => List.filled(run.text.char_count(), run.style))[column]
}
