// Hands the keys and frames to the game, and puts the right screen on the stage.
import extra/term_ui as ui
import extra/tui { Frame }
import ./app { App }
import ./circle { seat_count }
import ./controls
import ./game { Game }
import ./key_help
import ./lane
import ./menu
import ./paint
import ./panels
import ./pause
import ./results
import ./scene

const frame_time = 18ms

// `now` is the time up to which the keys have been read.
pub fn show(edit state: App, now: Duration) {
  ui.intercept_keys(event => {
    // term_ui goes on to suspend the program, and the clock stops, so no gap between frames shows.
    if event is :key(:char('z'), :ctrl) { state.leave_screen() }

    :key(key, :plain) = event else return false
    controls.press_key(edit state, key, now)
    true
  })

  ui.with_size((columns, rows) => {
    // This doesn't wait for a frame, since a key moves the clock too.
    if not has_room(columns, rows) { state.leave_screen() }
    if state.game is some(current)
        and (current.is_moving() or current.has_unread_warning())
        and ui.every("frame", frame_time) {
      state.advance_to(now)
    }

    ui.canvas((edit frame) => draw(edit frame, state))
  })
}

fn has_room(columns: Size, rows: Size) -> Bool { columns >= paint.columns and rows >= paint.rows }

// Draws on a stage of a fixed size, in the middle of the terminal.
fn draw(edit frame: Frame, state: App) {
  paint.clear(edit frame)
  if not has_room(frame.columns, frame.rows) {
    frame.put(0, 0, "Please enlarge the terminal", paint.bold(paint.white))
    frame.put(0, 1, "to {paint.columns} by {paint.rows}. Q quits.", paint.bold(paint.white))
    return
  }

  var stage = Frame.new((paint.columns, paint.rows))
  paint.clear(edit stage)
  if state.game is some(current) {
    draw_game(edit stage, current)
  } else {
    menu.draw(edit stage, state)
  }

  key_help.draw(edit stage, state)
  frame.put_frame((frame.columns - paint.columns) / 2, (frame.rows - paint.rows) / 2, stage)
}

fn draw_game(edit stage: Frame, current: Game) {
  lane.draw_figures(edit stage, current)
  match current.phase() {
    :song => {
      scene.draw_song(edit stage, current)
      panels.draw_routines(edit stage, current)
      panels.draw_forecast(edit stage, current)
      lane.draw(edit stage, current)
    }
    :paused => pause.draw(edit stage, current)
    :pouring(seat) => {
      scene.draw_pour(edit stage, current.play.circle, seat)
      stage.put(panels.left, 9, "Here comes the lemonade…", paint.bold(paint.lemon))
    }
    :results(_) => {
      scene.draw_pour(edit stage, current.play.circle, seat_count)
      results.draw(edit stage, current)
    }
  }
}
