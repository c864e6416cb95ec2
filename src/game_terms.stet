// The terms in which the claims about a Game are written. They keep their own numbers, so that a
// slip in one of the game's limits can't change them too.
part of game

spec fn start_of_bar(beat: Int) -> Int { beat / 8 * 8 }

// Whether the song is running, and leading in to a beat that's at least two seconds away.
spec fn Game.is_getting_ready(self) -> Bool {
  not @is_paused
    and @play.is_leading_in
    and @play.next_beat_time() is some(due)
    and @play.time <= due - 2s
}

// Whether a hold-up this long has to pause the song: it's over a second, or it's over 150 ms and a
// window closes in it.
pub spec fn Game.must_pause_for(self, elapsed: Duration) -> Bool {
  not @is_paused
    and not @play.is_over()
    and (elapsed > 1s or (elapsed > 150ms and not @play.can_wait(elapsed)))
}

// Whether the keys that piled up in a hold-up are still being dropped.
pub spec fn Game.is_waking(self) -> Bool { @wait?.cause == :hold_up }

// How much longer a new warning has to be on the screen.
pub spec fn Game.unread_for(self) -> Duration {
  if @wait is some(wait) and wait.cause is :warning { wait.left } else { 0s }
}

spec fn Game.is_warning_drawn(self) -> Bool {
  @wait is some(wait) and wait.cause is :warning and wait.is_running
}

// Whether a warning has all of its second still to come.
spec fn Game.has_new_warning(self) -> Bool { @unread_for() == 1s and not @is_warning_drawn() }

// Whether a warning has yet to be drawn, or has more than `elapsed` of its second left.
pub spec fn Game.is_unread_after(self, elapsed: Duration) -> Bool {
  @has_unread_warning() and (not @is_warning_drawn() or elapsed < @unread_for())
}

// Whether a warning's second has run down by `elapsed` at most, and only if it had been drawn.
pub spec fn Game.has_read_for(self, elapsed: Duration, earlier: Game) -> Bool {
  if earlier.is_warning_drawn() and elapsed > 0s {
    if earlier.unread_for() > elapsed { @unread_for() == earlier.unread_for() - elapsed }
  } else {
    @unread_for() == earlier.unread_for()
  }
}

// Whether the song has stopped just if practice has a new loss to tell of, and at that very choice.
pub spec fn Game.warns_in_time(self, earlier: Game) -> Bool {
  if earlier.warning() is none and @warning() is some(loss) {
    @play.moves.size == loss.beat + 1
      and @is_paused == not @play.is_over()
      and if @is_paused { @has_new_warning() }
  } else {
    @is_paused == earlier.is_paused
  }
}
