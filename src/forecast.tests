import ./circle { Move }
import ./songs

const two_choices: List<Beat> = [
  :fixed(Move { step: :pass }),
  :choice,
  :fixed(Move { step: :pass }),
  :choice,
]

test "the forecast tries a trick at the next choice alone, and the advice finds the right one" {
  winner = each(Trick.all)
  start = Round.built_backward(two_choices, [:plain, winner, :plain, :plain]).start
  for trick in Trick.all {
    expect ending(start, two_choices, trick).is_home() == (trick == winner)
  }

  expect advice(start, two_choices) == winner
}

test "the next choice is made with the cups that will have come round by then" {
  expect at_next_choice(Circle.home(), two_choices).map(later => later.cups[player].owner) == 5
  expect at_next_choice(Circle.home(), two_choices[..1]) is none
  expect advice(Circle.home(), []) is none
}

test "a deal is won by the rule of thumb, and never by just passing" (seed: Int) {
  set_time_limit(120s)
  var rng = random.new(seed)
  for song in songs.all {
    round = readable_deal(song, edit rng)
    expect not ending(round.start, round.beats, :plain).is_home()

    var now = round.start
    for at, beat in round.beats {
      now = now.after(beat.move(advice(now, round.beats[at..]) else :plain))
    }

    expect now.is_home()
  }
}

test "enough deals are readable for dealing to be instant" {
  song = songs.all[each(0..songs.all.size)]
  var rng = random.new(1), readable = 0
  for _ in 0..2000 {
    if is_readable(rounds.deal(song, edit rng)) { readable += 1 }
  }

  // A try takes some 20 microseconds, so one in 500 keeps a typical deal within a frame.
  expect readable >= 4
}
