import ./helpers

// Plays the game that's under way to its results, `offset` late on each beat.
fn App.finish(edit self, wants_to_win: Bool, offset: Duration) {
  edit current = @game else panic("no game is under way")
  round = current.play.round
  for at, beat in round.beats {
    move = if wants_to_win { round.winning_moves[at] } else { beat.move(:plain) }
    current.advance(current.play.beat_times[at] + offset - current.play.time)
    current.press(helpers.action_to_make(beat, move))
  }

  @advance_to(@clock + 10s)
}

fn App.best(self) -> (Int, Int)? {
  @best_by_song.get(0).map(score => (score.stars(), score.timing_percent))
}

test "the best score is kept, and a sloppy win beats a well-timed loss" {
  var state = App.new(1)
  for (wants_to_win, offset, best) in [
    (false, 0s, (0, 100)),
    (true, 150ms, (1, 40)),
    (false, 0s, (1, 40)),
    (true, 0s, (3, 100)),
    (true, 100ms, (3, 100)),
  ] {
    state.deal()
    state.finish(wants_to_win, offset)
    expect state.best() == best
  }
}

test "a seed decides the deal" {
  rounds = [u64(7), 7, 8].map(seed => {
    var state = App.new(seed)
    state.deal()
    state.game.map(current => current.play.round)
  })

  expect rounds[0] == rounds[1] and rounds[0] != rounds[2]
}

test "points decide between scores with the same stars" {
  var state = App.new(1)
  state.deal()
  for (offset, best) in [(150ms, (0, 40)), (0s, (0, 100)), (100ms, (0, 100))] {
    state.retry()
    state.finish(false, offset)
    expect state.best() == best
  }
}
