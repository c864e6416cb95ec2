// What each key does on each screen.
part control_terms, winning_keys

import extra/term_ui as ui
import extra/tui { Key }
import ./app { App }
import ./game { Game }
import ./performance { Action }
import ./waits { Cause }

const speed_step = 10

table action_for(key: Key) -> Action? {
  :char(' ') or :down  => :clap
  :char('f') or :up    => :flip
  :char('p') or :right => :pass
  :char('s') or :left  => :swap
  else                 => none
}

// Whether a key is dropped, though the screen has a use for it. `has_just_paused` says that the
// song paused while catching up to this very key.
table is_ignored(waiting_for: Cause?, has_just_paused: Bool, key: Key) -> Bool {
  _              | _    | :char('q')        => false
  // The key piled up in the hold-up, before the player had seen this screen.
  some(:hold_up) | _    | _                 => true
  // The key was meant for the song, where B would have gone back too.
  _              | true | :char('b')        => false
  _              | true | _                 => true
  // The player may be reaching for pause, and hasn't had time to read.
  some(:warning) | _    | :enter or :escape => true
  _              | _    | _                 => false
}

// A key is judged by when it came, and not by the last frame.
pub fn press_key(edit state: App, key: Key, now: Duration) {
  spec elapsed = now - old state.clock
  claim state.clock == now

  // The right key within a beat's window hits it.
  claim if old state.game is some(was) and is_right_key(key, was) and is_in_time(elapsed, was) {
    has_hit(state.game, was, key, elapsed)
  }

  // However long a key that came on its beat waits to be read, it hits, or the beat waits for it.
  claim if old state.game is some(was) and is_right_key(key, was) and was.play.is_due_in(elapsed) {
    has_hit(state.game, was, key, elapsed) or is_paused_at(state.game, was)
  }

  // If a hold-up pauses the song, the key that ends it can't resume, restart or leave the song.
  claim if old state.game is some(was) and was.must_pause_for(elapsed) {
    is_paused_at(state.game, was)
  }

  // Enter and Esc leave a warning up until it has been drawn, and its second has passed.
  claim if old state.game is some(was) and was.is_unread_after(elapsed) and is_resume_key(key) {
    state.game is some(after) and after.has_unread_warning() and after.has_read_for(elapsed, was)
  }

  // No key in practice sets or changes a best score, or carries a beat over into a real round.
  claim if old state.game is some(was) and was.is_practice() {
    identical(state.best_by_song, old state.best_by_song) and is_practice_or_unplayed(state.game)
  }

  was_paused = state.is_paused()
  state.advance_to(now)
  lowered: Key = if key is :char(letter) { :char(letter.lower_ascii()) } else { key }
  handle_key(edit state, lowered, has_just_paused: state.is_paused() and not was_paused)
}

fn handle_key(edit state: App, key: Key, has_just_paused: Bool) {
  claim state.clock == old state.clock and identical(state.best_by_song, old state.best_by_song)

  // The right key within a beat's window hits it.
  claim if old state.game is some(was) and is_right_key(key, was) and is_in_time(0s, was) {
    has_just_paused or has_hit(state.game, was, key, 0s)
  }

  // No key changes the game just after a hold-up, and nor do Enter and Esc at an unread warning.
  claim if old state.game is some(was) and was.is_waking() { state.game == was }
  claim if old state.game is some(was) and was.has_unread_warning() and is_resume_key(key) {
    state.game == was
  }

  // In a pause, only starting again, leaving or going back in practice can disturb the game.
  claim if old state.game is some(was) and was.is_paused and not gives_up_beats(key, was) {
    is_undisturbed(state.game, was, key)
  }

  // No key carries a beat over from practice into a real round.
  claim if old state.game is some(was) and was.is_practice() { is_practice_or_unplayed(state.game) }

  if is_ignored(state.game?.wait?.cause, has_just_paused, key) { return }
  if key is :char('q') { return ui.quit() }
  edit current = state.game else return handle_menu_key(edit state, key)
  match current.phase() {
    :song | :paused | :results(_) if key is :char('b') => current.go_back()
    :song if key is :escape | :enter => current.pause()
    :song => if action_for(key) is some(action) { current.press(action) }
    :paused if key is :escape | :enter => current.resume()
    :paused if key is :char('-') => state.change_speed(-speed_step)
    :paused if key is :char('+' | '=') => state.change_speed(speed_step)
    :paused => handle_leaving_key(edit state, key)
    :pouring(_) => {}
    :results(_) if key is :char('a') => current.shows_answer = true
    :results(_) if key is :enter and current.is_practice() => state.play_for_real()
    :results(score) if key is :enter => {
      if state.earns_next_song(score) { state.select(1) }
      state.deal()
    }
    :results(_) => handle_leaving_key(edit state, key)
  }
}

fn handle_leaving_key(edit state: App, key: Key) {
  match key {
    :char('r') => state.retry()
    :char('t') => state.practice()
    :char('m') | :escape => state.game = none
    else => {}
  }
}

fn handle_menu_key(edit state: App, key: Key) {
  match key {
    :up => state.select(-1)
    :down => state.select(1)
    :enter | :char(' ') => state.deal()
    :char('t') => {
      state.deal()
      state.practice()
    }
    else => {}
  }
}
