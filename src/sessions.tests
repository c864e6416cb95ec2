// A player for the tests of the screen. A Session runs the view with no terminal.
import extra/term_ui as ui
import ./app { App }
import ./game { Game }
import ./helpers
import ./view

pub data Player { state: App, session: ui.Session, screen: Text = "" }

pub fn Player.new() -> Player {
  var player = Player { state: App.new(1), session: ui.Session.new((80, 24)) }
  player.look()
  player
}

pub fn Player.in_song(index: Size) -> Player {
  var player = Player.new()
  player.press("\x1b[B".repeat(index) + "\r")
  player
}

pub fn Player.look(edit self) {
  @screen = @session
    .render((edit provider) => with ui.View = edit provider { view.show(edit @state) })
    .text()
}

pub fn Player.press(edit self, keys: Str) {
  @session.send_keys(keys, uses_alt: false)
  @look()
}

pub fn Player.wait(edit self, time: Duration) {
  var left = time
  while left > 0s {
    @session.advance(min(left, 500ms))
    @look()
    left -= 500ms
  }
}

pub fn Player.game(self) -> Game { @state.game else panic("no game is under way") }

pub fn Player.wait_for_beat(edit self, offset: Duration = 0s) {
  play = @game().play
  @wait(play.beat_times[play.moves.size] + offset - play.time)
}

// Plays the next `count` beats with the winning keys.
pub fn Player.perform(edit self, count: Size) {
  round = @game().play.round
  first = @game().play.moves.size
  for at in first..first + count {
    @wait_for_beat()
    @press(helpers.key_for(helpers.action_for(round.beats[at], round.winning_moves[at])))
  }
}

pub fn Player.sees(self, text: Str) -> Bool { @screen.contains(text) }

pub fn Player.reads(self, column: Size, row: Size, width: Size) -> Text {
  line = @screen.lines()[row].pad_end(80).char_list()
  line[column..column + width].map(char => "{char}").join("")
}
