test "a song speeds up with every bar, from its first tempo to its last" {
  song = all[each(0..all.size)]
  expect song.tempo(0) == song.first_tempo
  expect song.tempo(song.beat_count() - 1) == song.last_tempo
  for bar in 1..song.bars { expect song.tempo(bar * 8) > song.tempo(bar * 8 - 1) }
}

test "beats follow a count of four, at each bar's tempo" {
  times = Song { ..all[0], bars: 2, first_tempo: 60, last_tempo: 120 }.beat_times()
  expect times.size == 16
  expect [times[0], times[1], times[8], times[9], times[15]] == [4s, 5s, 12s, 12.5s, 15.5s]
}
