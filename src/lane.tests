import ./sessions { Player }

// Returns the key that's under the mark, and the name below that.
fn cue_at_mark(player: Player) -> (Text, Text) {
  (
    player.reads(13, 20, 7).replace("─", "").trim_chars(ascii_set("[ ]")),
    player.reads(13, 21, 7).trim(),
  )
}

test "each beat is cued by its own name, and by a key that hits it" {
  index = each(0..songs.all.size)
  var player = Player.in_song(index)
  for at in 0..songs.all[index].beat_count() {
    player.wait_for_beat()
    (key, name) = cue_at_mark(player)
    expect "{key} {name}" == match songs.all[index].pattern.get(at % 8) {
      some(:clap) => "SPC clap"
      some(:flip) => "F flip"
      some(:pass) => "P pass"
      none => "P F S CHOOSE!"
    }

    offered = key.words().list()
    player.press(offered[at % offered.size].replace("SPC", " "))
    expect player.sees("PERFECT!") and player.sees("streak {at + 1}")
  }
}

test "a beat slides toward the mark from the right, and leaves the lane when it's hit" {
  var player = Player.in_song(0)
  for (offset, column) in [(-1800ms, 66), (-360ms, 26), (-17ms, 16), (17ms, 16), (144ms, 12)] {
    player.wait_for_beat(offset)
    expect player.reads(column - 1, 20, 3) == "SPC"
  }

  player.press(" ")
  expect not player.reads(0, 20, 30).contains("SPC")
}

test "the count-in reaches the mark as 3, 2, 1" {
  var player = Player.in_song(0)
  for count in ["3", "2", "1"] {
    player.wait(1m / 66)
    expect cue_at_mark(player) == (count, "")
  }
}

test "the verdict says which side of the beat a key was on" {
  (offset, word) = each((-150ms, "early"), (-100ms, "good"), (0s, "PERFECT!"), (150ms, "late"))
  var player = Player.in_song(0)
  player.wait_for_beat(offset)
  player.press(" ")
  expect player.reads(0, 19, 16).trim() == word
}

test "the figures follow the bar and its tempo" {
  var player = Player.in_song(0)
  for figures in [
    "bar 1/4     66 bpm", "bar 2/4     72 bpm", "bar 3/4     78 bpm", "bar 4/4     84 bpm",
  ] {
    expect player.sees(figures)
    player.perform(7)
    expect player.sees(figures)
    player.perform(1)
  }

  expect player.sees("bar 4/4     84 bpm")
}

test "a pause just after the first beat doesn't bring back a count to a beat that's gone" {
  var player = Player.in_song(each(0, 4))
  player.perform(1)
  player.press("\r\r")
  expect player.sees("get ready") and not player.reads(0, 20, 80).contains("1")
}

test "a beat is due when it sits under the mark" {
  var player = Player.in_song(0)
  player.wait_for_beat()
  expect player.reads(16, 19, 1) == "▼" and player.reads(14, 20, 5) == "[SPC]"
}

test "the player is told how each key landed" {
  var player = Player.in_song(0)
  player.perform(1)
  expect player.sees("PERFECT!") and player.sees("streak 1")
  player.wait(251ms)
  player.press(" ")
  expect player.sees("off the beat") and player.sees("timing 50%")
  player.wait_for_beat()
  player.press("f")
  expect player.sees("wrong key")
  player.wait_for_beat()
  player.wait(200ms)
  expect player.sees("missed")
}
