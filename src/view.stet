// Which screen is shown, and what each key does there.
import extra/term_ui as ui
import extra/tui { Frame, Key }
import ./app { App }
import ./circle { seat_count }
import ./game { Game }
import ./lane
import ./menu
import ./paint
import ./panels
import ./performance { Action }
import ./pour { Score }
import ./results
import ./scene

const frame_time = 18ms

const song_keys = [
  ("Space", "clap"),
  ("F", "flip"),
  ("P", "pass"),
  ("S", "swap hands"),
  ("Q", "quit"),
]

table action_for(key: Key) -> Action? {
  :char(' ') or :down  => :clap
  :char('f') or :up    => :flip
  :char('p') or :right => :pass
  :char('s') or :left  => :swap
  else                 => none
}

pub fn show(edit state: App) {
  if state.game is not none and ui.every("frame", frame_time) { state.advance_to(ui.elapsed()) }

  ui.intercept_keys(event => {
    :key(key, :plain) = event else return false

    // A key is judged by when it came, and not by the last frame.
    state.advance_to(ui.elapsed())
    handle_key(edit state, if key is :char(letter) { :char(letter.lower_ascii()) } else { key })
    true
  })

  ui.canvas((edit frame) => draw(edit frame, state))
}

fn handle_key(edit state: App, key: Key) {
  if key is :char('q') { return ui.quit() }
  edit current = state.game else return handle_menu_key(edit state, key)
  match current.phase() {
    :song => if action_for(key) is some(action) { current.press(action) }
    :pouring(_) => {}
    :results(_) if key is :char('a') => current.shows_answer = true
    :results(score) => handle_results_key(edit state, key, score)
  }
}

fn handle_results_key(edit state: App, key: Key, score: Score) {
  match key {
    :enter => {
      if state.earns_next_song(score) { state.select(1) }
      state.deal()
    }
    :char('r') => state.retry()
    :char('m') | :escape => state.game = none
    else => {}
  }
}

fn handle_menu_key(edit state: App, key: Key) {
  match key {
    :up => state.select(-1)
    :down => state.select(1)
    :enter | :char(' ') => state.deal()
    else => {}
  }
}

// Draws on a stage of a fixed size, in the middle of the terminal.
fn draw(edit frame: Frame, state: App) {
  paint.clear(edit frame)
  if frame.columns < paint.columns or frame.rows < paint.rows {
    frame.put(0, 0, "Please enlarge the terminal", paint.bold(paint.white))
    frame.put(0, 1, "to {paint.columns} by {paint.rows}. Q quits.", paint.bold(paint.white))
    return
  }

  var stage = Frame.new((paint.columns, paint.rows))
  paint.clear(edit stage)
  if state.game is some(current) {
    draw_game(edit stage, state, current)
  } else {
    menu.draw(edit stage, state)
  }

  frame.put_frame((frame.columns - paint.columns) / 2, (frame.rows - paint.rows) / 2, stage)
}

fn draw_game(edit stage: Frame, state: App, current: Game) {
  lane.draw_figures(edit stage, current)
  match current.phase() {
    :song => {
      scene.draw_song(edit stage, current)
      panels.draw_routines(edit stage, current)
      panels.draw_forecast(edit stage, current)
      lane.draw(edit stage, current)
      paint.key_help(edit stage, song_keys)
    }
    :pouring(seat) => scene.draw_pour(edit stage, current.play.circle, seat)
    :results(score) => {
      scene.draw_pour(edit stage, current.play.circle, seat_count)
      results.draw(edit stage, current)
      onward = if state.earns_next_song(score) { "next song" } else { "new round" }
      paint.key_help(edit stage, [
        ("Enter", onward),
        ("R", "retry"),
        ("A", "show an answer"),
        ("M", "menu"),
        ("Q", "quit"),
      ])
    }
  }
}
