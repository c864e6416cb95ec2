// The terms in which the claims about keys are written. `was` is the game before the key, and
// `after` is the game after it, or none at the menu.
part of controls

// Whether the song is playing, and its next beat asks for this key.
spec fn is_right_key(key: Key, was: Game) -> Bool {
  not was.is_paused and action_for(key) is some(action) and was.play.asks_for(action)
}

// Whether a key that's read after `elapsed` is in the next beat's window, with no long hold-up.
spec fn is_in_time(elapsed: Duration, was: Game) -> Bool {
  elapsed <= 1s and was.play.is_on_beat_after(elapsed)
}

// Whether all that's happened is that `elapsed` has passed, the key has hit the next beat, and
// practice has warned if that lost the round.
spec fn has_hit(after: Game?, was: Game, key: Key, elapsed: Duration) -> Bool {
  after is some(current)
    and action_for(key) is some(action)
    and current.play.has_hit(was.play, action)
    and current.play.time == was.play.time + elapsed
    and current.is_practice() == was.is_practice()
    and current.warns_in_time(was)
}

// Whether the song is paused, with the cups and the grades as they were.
spec fn is_paused_at(after: Game?, was: Game) -> Bool {
  after is some(current) and current.is_paused and current.play.stands_as(was.play)
}

spec fn is_resume_key(key: Key) -> Bool { key is :enter | :escape }

// Whether this key, in a pause, is one that starts again, leaves or goes back.
spec fn gives_up_beats(key: Key, was: Game) -> Bool {
  key is :char('r' | 't' | 'm') or (was.is_practice() and key is :char('b'))
}

// Whether the cups and the grades are as they were, and a warning has no less of its second left.
// Only practice's speed keys may move the beats.
spec fn is_undisturbed(after: Game?, was: Game, key: Key) -> Bool {
  after is some(current)
    and current.unread_for() >= was.unread_for()
    and if was.is_practice() and key is :char('-' | '+' | '=') {
      current.play.is_retimed_from(was.play)
    } else {
      current.play.stands_as(was.play)
    }
}

spec fn is_practice_or_unplayed(after: Game?) -> Bool {
  current = after else return true
  current.is_practice() or current.play.moves.is_empty()
}
