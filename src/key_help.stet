// The bottom row of every screen, which lists its keys.
import extra/tui { Frame }
import ./app { App }
import ./paint { bold, ink }

pub fn draw(edit frame: Frame, state: App) {
  var column = 1
  for (key, meaning) in keys_for(state) + [("Q", "quit")] {
    frame.put(column, paint.rows - 1, key, bold(paint.white))
    frame.put(column + key.char_count() + 1, paint.rows - 1, meaning, ink(paint.gray))
    column += key.char_count() + meaning.char_count() + 4
  }
}

// Returns the keys that work on this screen, besides Q, and what each does.
fn keys_for(state: App) -> List<(Str, Str)> {
  practice = ("T", "practice")
  current = state.game else return [("↑↓", "choose a song"), ("Enter", "play"), practice]
  hands = [("Space", "clap"), ("F", "flip"), ("P", "pass"), ("S", "swap hands")]
  back = ("B", "back")
  menu_key = ("M", "menu")
  match (current.phase(), current.is_practice()) {
    (:song, false) => hands + [("Enter", "pause")]
    (:song, true) => hands + [back, ("Enter", "pause")]
    (:paused, false) => [("Enter", "resume"), ("R", "retry"), practice, menu_key]
    (:paused, true) => [
      ("Enter", "resume"),
      back,
      ("-/+", "speed"),
      ("R", "restart"),
      practice,
      menu_key,
    ]
    (:pouring(_), _) => []
    (:results(score), false) => {
      onward = if state.earns_next_song(score) { "next song" } else { "new round" }
      [("Enter", onward), ("R", "retry"), practice, ("A", "show an answer"), menu_key]
    }
    (:results(_), true) => [
      ("Enter", "for real"),
      back,
      ("R", "restart"),
      practice,
      ("A", "answer"),
      menu_key,
    ]
  }
}
