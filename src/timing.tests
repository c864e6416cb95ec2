test "a key is graded by its distance from the beat" {
  expect [grade(-181ms), grade(-180ms), grade(-121ms)] == [none, :early, :early]
  expect [grade(-120ms), grade(-61ms), grade(-60ms)] == [:good, :good, :perfect]
  expect [grade(60ms), grade(61ms), grade(120ms)] == [:perfect, :good, :good]
  expect [grade(121ms), grade(180ms), grade(181ms)] == [:late, :late, none]
}

test "misses and strays lower the timing and end a streak" {
  var tally = Tally.new()
  expect not tally.is_off_beat()
  for judged in [Grade.perfect, :good, :late, :missed, :perfect] { tally.add(judged) }
  expect tally.percent() == 63 and tally.streak == 1 and not tally.is_off_beat()
  tally.add_stray()
  expect tally.percent() == 52 and tally.best_streak == 3 and tally.is_off_beat()
}
