// Which screen is shown, and what each key does there.
part winning_keys

import extra/term_ui as ui
import extra/tui { Frame, Key }
import ./app { App }
import ./circle { seat_count }
import ./game { Game }
import ./lane
import ./menu
import ./paint
import ./panels
import ./performance { Action, fits }
import ./results
import ./scene

const frame_time = 18ms
const speed_step = 10

table action_for(key: Key) -> Action? {
  :char(' ') or :down  => :clap
  :char('f') or :up    => :flip
  :char('p') or :right => :pass
  :char('s') or :left  => :swap
  else                 => none
}

// `now` is the time up to which the keys have been read.
pub fn show(edit state: App, now: Duration) {
  ui.intercept_keys(event => {
    // term_ui goes on to suspend the program, and the clock stops, so no gap between frames shows.
    if event is :key(:char('z'), :ctrl) { state.leave_screen() }

    :key(key, :plain) = event else return false
    press_key(edit state, key, now)
    true
  })

  ui.with_size((columns, rows) => {
    // This doesn't wait for a frame, since a key moves the clock too.
    if not has_room(columns, rows) { state.leave_screen() }
    if state.game is some(current)
        and (current.is_moving() or current.has_unread_warning())
        and ui.every("frame", frame_time) {
      state.advance_to(now)
    }

    ui.canvas((edit frame) => draw(edit frame, state))
  })
}

fn has_room(columns: Size, rows: Size) -> Bool { columns >= paint.columns and rows >= paint.rows }

// A key is judged by when it came, and not by the last frame.
fn press_key(edit state: App, key: Key, now: Duration) {
  // While a song plays, a key that fits a beat and comes within its window always hits it.
  spec elapsed = now - old state.clock
  claim state.clock == now
  claim if old state.game is some(was)
      and not was.is_paused
      and elapsed <= 1s
      and was.play.is_on_beat_after(elapsed)
      and action_for(key) is some(action)
      and fits(action, was.play.round.beats[was.play.moves.size]) {
    state.game is some(current)
      and current.warns_in_time(was)
      and current.is_practice() == was.is_practice()
      and current.play.has_hit(was.play, action)
      and current.play.time == was.play.time + elapsed
  }

  // However long a key that came on its beat waits to be read, it hits, or the beat waits for it.
  claim if old state.game is some(was)
      and not was.is_paused
      and was.play.next_beat_time() is some(due)
      and was.play.time <= due <= was.play.time + elapsed
      and action_for(key) is some(action)
      and fits(action, was.play.round.beats[was.play.moves.size]) {
    state.game is some(current)
      and (current.play.has_hit(was.play, action)
        or (current.is_paused and current.play.stands_as(was.play)))
  }

  // If a hold-up pauses the song, the key that ends it can't resume, restart or leave the song.
  claim if old state.game is some(was)
      and not was.is_paused
      and not was.play.is_over()
      and (elapsed > 1s or (elapsed > 150ms and not was.play.can_wait(elapsed))) {
    state.game is some(current) and current.is_paused and current.play.stands_as(was.play)
  }

  // Enter and Esc leave a warning up until it has been drawn, and the rest of its second has
  // passed.
  claim if old state.game is some(was)
      and was.has_unread_warning()
      and (not was.is_warning_drawn or elapsed < was.unread_for)
      and key is :enter | :escape {
    state.game is some(current)
      and current.has_unread_warning()
      and current.has_read_for(elapsed, was)
  }

  // No key in practice sets or changes a best score, or carries a beat over into a real round.
  claim if old state.game is some(was) and was.is_practice() {
    identical(state.best_by_song, old state.best_by_song) and is_practice_or_unplayed(state.game)
  }

  was_paused = state.is_paused()
  state.advance_to(now)
  lowered: Key = if key is :char(letter) { :char(letter.lower_ascii()) } else { key }

  // If catching up has paused the song, the key was meant for the song, and can't end that pause.
  if state.is_paused() and not was_paused and lowered is not :char('b' | 'q') { return }
  handle_key(edit state, lowered)
}

spec fn is_practice_or_unplayed(game: Game?) -> Bool {
  current = game else return true
  current.is_practice() or current.play.moves.is_empty()
}

fn handle_key(edit state: App, key: Key) {
  // In a pause, only starting again, leaving or going back in practice can disturb the game.
  claim if old state.game is some(was)
      and was.is_paused
      and key is not :char('r' | 't' | 'm')
      and not (was.is_practice() and key is :char('b')) {
    state.game is some(now)
      and now.unread_for >= was.unread_for
      and if was.is_practice() and key is :char('-' | '+' | '=') {
        now.play.is_retimed_from(was.play)
      } else {
        now.play.stands_as(was.play)
      }
  }

  claim state.clock == old state.clock and identical(state.best_by_song, old state.best_by_song)
  claim if old state.game is some(was) and was.has_unread_warning() and key is :enter | :escape {
    state.game == old state.game
  }

  claim if (old state).is_paused() and (old state).is_waking() { state.game == old state.game }
  claim if old state.game is some(was) and was.is_practice() { is_practice_or_unplayed(state.game) }
  claim if old state.game is some(was)
      and not was.is_paused
      and was.play.is_on_beat_after(0s)
      and action_for(key) is some(action)
      and fits(action, was.play.round.beats[was.play.moves.size]) {
    state.game is some(now)
      and now.warns_in_time(was)
      and now.is_practice() == was.is_practice()
      and now.play.has_hit(was.play, action)
      and now.play.time == was.play.time
  }

  if key is :char('q') { return ui.quit() }
  is_waking = state.is_waking()
  edit current = state.game else return handle_menu_key(edit state, key)
  match current.phase() {
    :paused | :results(_) if is_waking => {}  // The player hasn't seen this screen yet.
    :song | :paused | :results(_) if key is :char('b') => current.go_back()
    :song if key is :escape | :enter => current.pause()
    :song => if action_for(key) is some(action) { current.press(action) }
    :paused if key is :escape | :enter => if not current.has_unread_warning() { current.resume() }
    :paused if key is :char('-') => state.change_speed(-speed_step)
    :paused if key is :char('+' | '=') => state.change_speed(speed_step)
    :paused => handle_leaving_key(edit state, key)
    :pouring(_) => {}
    :results(_) if key is :char('a') => current.shows_answer = true
    :results(_) if key is :enter and current.is_practice() => state.play_for_real()
    :results(score) if key is :enter => {
      if state.earns_next_song(score) { state.select(1) }
      state.deal()
    }
    :results(_) => handle_leaving_key(edit state, key)
  }
}

fn handle_leaving_key(edit state: App, key: Key) {
  match key {
    :char('r') => state.retry()
    :char('t') => state.practice()
    :char('m') | :escape => state.game = none
    else => {}
  }
}

fn handle_menu_key(edit state: App, key: Key) {
  match key {
    :up => state.select(-1)
    :down => state.select(1)
    :enter | :char(' ') => state.deal()
    :char('t') => {
      state.deal()
      state.practice()
    }
    else => {}
  }
}

// Draws on a stage of a fixed size, in the middle of the terminal.
fn draw(edit frame: Frame, state: App) {
  paint.clear(edit frame)
  if not has_room(frame.columns, frame.rows) {
    frame.put(0, 0, "Please enlarge the terminal", paint.bold(paint.white))
    frame.put(0, 1, "to {paint.columns} by {paint.rows}. Q quits.", paint.bold(paint.white))
    return
  }

  var stage = Frame.new((paint.columns, paint.rows))
  paint.clear(edit stage)
  if state.game is some(current) {
    draw_game(edit stage, state, current)
  } else {
    menu.draw(edit stage, state)
  }

  frame.put_frame((frame.columns - paint.columns) / 2, (frame.rows - paint.rows) / 2, stage)
}

fn draw_game(edit stage: Frame, state: App, current: Game) {
  lane.draw_figures(edit stage, current)
  match current.phase() {
    :song => {
      scene.draw_song(edit stage, current)
      panels.draw_routines(edit stage, current)
      panels.draw_forecast(edit stage, current)
      lane.draw(edit stage, current)
    }
    :paused => {
      paint.centered(edit stage, paint.columns / 2, 11, "  P A U S E D  ", paint.badge(paint.lemon))
      if current.warning() is some(loss) {
        paint.centered(
          edit stage,
          paint.columns / 2,
          13,
          results.explain(loss),
          paint.bold(paint.bad),
        )
      }
    }
    :pouring(seat) => {
      scene.draw_pour(edit stage, current.play.circle, seat)
      stage.put(panels.left, 9, "Here comes the lemonade…", paint.bold(paint.lemon))
    }
    :results(_) => {
      scene.draw_pour(edit stage, current.play.circle, seat_count)
      results.draw(edit stage, current)
    }
  }

  paint.key_help(edit stage, keys_for(state, current) + [("Q", "quit")])
}

// Returns the keys that work on the game's screen, besides Q, and what each does.
fn keys_for(state: App, current: Game) -> List<(Str, Str)> {
  hands = [("Space", "clap"), ("F", "flip"), ("P", "pass"), ("S", "swap hands")]
  back = ("B", "back")
  practice = ("T", "practice")
  menu_key = ("M", "menu")
  match (current.phase(), current.is_practice()) {
    (:song, false) => hands + [("Enter", "pause")]
    (:song, true) => hands + [back, ("Enter", "pause")]
    (:paused, false) => [("Enter", "resume"), ("R", "retry"), practice, menu_key]
    (:paused, true) => [
      ("Enter", "resume"),
      back,
      ("-/+", "speed"),
      ("R", "restart"),
      practice,
      menu_key,
    ]
    (:pouring(_), _) => []
    (:results(score), false) => {
      onward = if state.earns_next_song(score) { "next song" } else { "new round" }
      [("Enter", onward), ("R", "retry"), practice, ("A", "show an answer"), menu_key]
    }
    (:results(_), true) => [
      ("Enter", "for real"),
      back,
      ("R", "restart"),
      practice,
      ("A", "answer"),
      menu_key,
    ]
  }
}
