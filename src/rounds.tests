import ./songs

fn dealt(song: Song, seed: Int) -> Round {
  var rng = random.new(seed)
  deal(song, edit rng)
}

test "every bar repeats the song's pattern and the routines, and ends in a choice" (seed: Int) {
  for song in songs.all {
    beats = dealt(song, seed).beats
    expect beats.size == song.beat_count()
    for at, beat in beats {
      expect beat == beats[at % 8] and (beat is :choice) == (at % 8 == 7)
    }

    moves = beats[..7].map(beat => beat.move(:plain))
    expect moves.map(move => move.step) == song.pattern
    tricksters = moves.filter(move => move.trick is not :plain).map(move => move.seat)
    expect tricksters.size == song.tricksters and Set.of(tricksters).size == song.tricksters
    expect not tricksters.has(player)
    expect not moves.any(move => move.step is :flip and move.trick is not :plain)
  }
}

test "the winning choices include both flips and swaps" (seed: Int) {
  for song in songs.all {
    round = dealt(song, seed)
    choices = round.choices_in(round.winning_moves)
    expect choices.size == song.bars and choices.has(:flip) and choices.has(:swap)
    expect choices.count(choice => choice is not :plain) == song.winning_tricks
  }
}
