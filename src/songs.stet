// The songs, from the easiest to the hardest, and when their beats fall.
import ./circle { Step }

pub const bar_size = 8

// The beats that tick by before the first one that's played.
pub const count_in = 4

// Beats a minute.
pub type Tempo = Int where 60 <= it <= 160

// The percentage of a song's tempo at which it's played.
pub type Speed = Int where slowest_speed <= it <= full_speed

pub const slowest_speed = 50
pub const full_speed = 100

// It takes two bars for the tempo to rise, and the results have room to list eleven choices.
pub type Bars = Int where 2 <= it <= 11

// How much the screen gives away about the next choice.
pub type Help =
  | coach     // where each choice leads, and which one to make
  | previews  // where each choice leads
  | forecast  // only where a plain pass leads

pub data Song {
  title: Text,
  pattern: [Step; 7],  // The eighth beat of each bar is the player's choice.
  bars: Bars,
  first_tempo: Tempo,
  last_tempo: Tempo,
  tricksters: Size,      // how many friends have a trick in their routine
  winning_tricks: Size,  // how many of the winning choices aren't plain passes
  help: Help,
}

pub const all: List<Song> = [
  Song {
    title: "First Sip",
    pattern: [:clap, :clap, :clap, :pass, :clap, :clap, :flip],
    bars: 4,
    first_tempo: 66,
    last_tempo: 84,
    tricksters: 2,
    winning_tricks: 2,
    help: :coach,
  },
  Song {
    title: "Porch Swing",
    pattern: [:clap, :clap, :flip, :pass, :clap, :clap, :clap],
    bars: 5,
    first_tempo: 76,
    last_tempo: 100,
    tricksters: 3,
    winning_tricks: 3,
    help: :previews,
  },
  Song {
    title: "Lemon Twist",
    pattern: [:clap, :flip, :clap, :pass, :clap, :flip, :clap],
    bars: 7,
    first_tempo: 88,
    last_tempo: 124,
    tricksters: 4,
    winning_tricks: 4,
    help: :previews,
  },
  Song {
    title: "Sugar Rush",
    pattern: [:pass, :pass, :clap, :flip, :pass, :clap, :clap],
    bars: 8,
    first_tempo: 92,
    last_tempo: 134,
    tricksters: 5,
    winning_tricks: 5,
    help: :forecast,
  },
  Song {
    title: "The Big Squeeze",
    pattern: [:flip, :pass, :clap, :pass, :flip, :pass, :clap],
    bars: 10,
    first_tempo: 106,
    last_tempo: 160,
    tricksters: 5,
    winning_tricks: 7,
    help: :forecast,
  },
]

pub fn Song.beat_count(self) -> Int { @bars * bar_size }

// The tempo rises evenly from each bar to the next.
pub fn Song.tempo(self, beat: Size) -> Int {
  claim if beat < @beat_count() { 60 <= result <= 160 }

  @first_tempo + (@last_tempo - @first_tempo) * (beat / bar_size) / (@bars - 1)
}

// Returns the time from this beat to the next.
pub fn Song.beat_length(self, beat: Size, speed: Speed) -> Duration {
  1m * full_speed / (@tempo(beat) * speed)
}

// Returns when each beat falls, from the start of the count-in.
pub fn Song.beat_times(self, speed: Speed = full_speed) -> List<Duration> {
  spec longest_beat = if speed == full_speed { 1s } else { 2s }
  claim result.size == @beat_count() and is_playable(result)
  claim every time in result { time <= longest_beat * 120 }

  var times = List<Duration>(), time = @beat_length(0, speed) * count_in
  for beat in 0..@beat_count() {
    invariant times.size == beat and is_playable(times)
    invariant 180ms < time <= longest_beat * (count_in + beat)

    times.push(time)
    time += @beat_length(beat, speed)
  }

  times
}

// Each beat's window opens after the song has started, and after the one before it has closed.
pub spec fn is_playable(times: [Duration]) -> Bool {
  every at in 0..times.size { 180ms < times[at] }
    and every at in 1..times.size { times[at - 1] + 180ms < times[at] - 180ms }
}
