// What each key does on each screen.
part winning_keys

import extra/term_ui as ui
import extra/tui { Key }
import ./app { App }
import ./game { Game }
import ./performance { Action }
import ./waits { Cause }

const speed_step = 10

table action_for(key: Key) -> Action? {
  :char(' ') or :down  => :clap
  :char('f') or :up    => :flip
  :char('p') or :right => :pass
  :char('s') or :left  => :swap
  else                 => none
}

// Whether a key is dropped, though the screen has a use for it. `has_just_paused` says that the
// song paused while catching up to this very key.
table is_ignored(waiting_for: Cause?, has_just_paused: Bool, key: Key) -> Bool {
  _              | _    | :char('q')        => false
  // The key piled up in the hold-up, before the player had seen this screen.
  some(:hold_up) | _    | _                 => true
  // The key was meant for the song, where B would have gone back too.
  _              | true | :char('b')        => false
  _              | true | _                 => true
  // The player may be reaching for pause, and hasn't had time to read.
  some(:warning) | _    | :enter or :escape => true
  _              | _    | _                 => false
}

// A key is judged by when it came, and not by the last frame.
pub fn press_key(edit state: App, key: Key, now: Duration) {
  // While a song plays, a key that fits a beat and comes within its window always hits it.
  spec elapsed = now - old state.clock
  claim state.clock == now
  claim if old state.game is some(was)
      and not was.is_paused
      and elapsed <= 1s
      and was.play.is_on_beat_after(elapsed)
      and action_for(key) is some(action)
      and was.play.asks_for(action) {
    state.game is some(current)
      and current.warns_in_time(was)
      and current.is_practice() == was.is_practice()
      and current.play.has_hit(was.play, action)
      and current.play.time == was.play.time + elapsed
  }

  // However long a key that came on its beat waits to be read, it hits, or the beat waits for it.
  claim if old state.game is some(was)
      and not was.is_paused
      and was.play.next_beat_time() is some(due)
      and was.play.time <= due <= was.play.time + elapsed
      and action_for(key) is some(action)
      and was.play.asks_for(action) {
    state.game is some(current)
      and (current.play.has_hit(was.play, action)
        or (current.is_paused and current.play.stands_as(was.play)))
  }

  // If a hold-up pauses the song, the key that ends it can't resume, restart or leave the song.
  claim if old state.game is some(was)
      and not was.is_paused
      and not was.play.is_over()
      and (elapsed > 1s or (elapsed > 150ms and not was.play.can_wait(elapsed))) {
    state.game is some(current) and current.is_paused and current.play.stands_as(was.play)
  }

  // Enter and Esc leave a warning up until it has been drawn, and the rest of its second has
  // passed.
  claim if old state.game is some(was)
      and was.has_unread_warning()
      and (not was.is_warning_drawn() or elapsed < was.unread_for())
      and key is :enter | :escape {
    state.game is some(current)
      and current.has_unread_warning()
      and current.has_read_for(elapsed, was)
  }

  // No key in practice sets or changes a best score, or carries a beat over into a real round.
  claim if old state.game is some(was) and was.is_practice() {
    identical(state.best_by_song, old state.best_by_song) and is_practice_or_unplayed(state.game)
  }

  was_paused = state.is_paused()
  state.advance_to(now)
  lowered: Key = if key is :char(letter) { :char(letter.lower_ascii()) } else { key }
  handle_key(edit state, lowered, has_just_paused: state.is_paused() and not was_paused)
}

spec fn is_practice_or_unplayed(game: Game?) -> Bool {
  current = game else return true
  current.is_practice() or current.play.moves.is_empty()
}

fn handle_key(edit state: App, key: Key, has_just_paused: Bool) {
  // In a pause, only starting again, leaving or going back in practice can disturb the game.
  claim if old state.game is some(was)
      and was.is_paused
      and key is not :char('r' | 't' | 'm')
      and not (was.is_practice() and key is :char('b')) {
    state.game is some(now)
      and now.unread_for() >= was.unread_for()
      and if was.is_practice() and key is :char('-' | '+' | '=') {
        now.play.is_retimed_from(was.play)
      } else {
        now.play.stands_as(was.play)
      }
  }

  claim state.clock == old state.clock and identical(state.best_by_song, old state.best_by_song)
  claim if old state.game is some(was) and was.has_unread_warning() and key is :enter | :escape {
    state.game == old state.game
  }

  claim if old state.game is some(was) and was.is_waking() { state.game == old state.game }
  claim if old state.game is some(was) and was.is_practice() { is_practice_or_unplayed(state.game) }
  claim if old state.game is some(was)
      and not was.is_paused
      and not has_just_paused
      and was.play.is_on_beat_after(0s)
      and action_for(key) is some(action)
      and was.play.asks_for(action) {
    state.game is some(now)
      and now.warns_in_time(was)
      and now.is_practice() == was.is_practice()
      and now.play.has_hit(was.play, action)
      and now.play.time == was.play.time
  }

  if is_ignored(state.game?.wait?.cause, has_just_paused, key) { return }
  if key is :char('q') { return ui.quit() }
  edit current = state.game else return handle_menu_key(edit state, key)
  match current.phase() {
    :song | :paused | :results(_) if key is :char('b') => current.go_back()
    :song if key is :escape | :enter => current.pause()
    :song => if action_for(key) is some(action) { current.press(action) }
    :paused if key is :escape | :enter => current.resume()
    :paused if key is :char('-') => state.change_speed(-speed_step)
    :paused if key is :char('+' | '=') => state.change_speed(speed_step)
    :paused => handle_leaving_key(edit state, key)
    :pouring(_) => {}
    :results(_) if key is :char('a') => current.shows_answer = true
    :results(_) if key is :enter and current.is_practice() => state.play_for_real()
    :results(score) if key is :enter => {
      if state.earns_next_song(score) { state.select(1) }
      state.deal()
    }
    :results(_) => handle_leaving_key(edit state, key)
  }
}

fn handle_leaving_key(edit state: App, key: Key) {
  match key {
    :char('r') => state.retry()
    :char('t') => state.practice()
    :char('m') | :escape => state.game = none
    else => {}
  }
}

fn handle_menu_key(edit state: App, key: Key) {
  match key {
    :up => state.select(-1)
    :down => state.select(1)
    :enter | :char(' ') => state.deal()
    :char('t') => {
      state.deal()
      state.practice()
    }
    else => {}
  }
}
