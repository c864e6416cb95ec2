// What's shown once the lemonade has been poured.
import extra/tui { Frame }
import ./circle { Move, seat_count }
import ./game { Game }
import ./losses { Loss }
import ./paint { bold, ink }
import ./panels { left }
import ./pour { Score }
import ./rounds { Round }
import ./songs

pub fn stars(score: Score) -> Text { "★ ".repeat(score.stars()) + "☆ ".repeat(3 - score.stars()) }

fn headline(score: Score) -> Text {
  if score.is_win { return "Every cup came home!" }
  wet_laps = seat_count - score.dry_laps
  if wet_laps == 0 {
    "Dry, but whose cup is this?"
  } else {
    "Oh no! {wet_laps.with_noun("wet lap", "wet laps")}."
  }
}

pub fn draw(edit frame: Frame, current: Game) {
  play = current.play
  score = pour.score(play)
  frame.put(left, 4, headline(score), bold(if score.is_win { paint.good } else { paint.bad }))
  frame.put(left, 6, stars(score), bold(paint.lemon))

  lines = [
    ("Dry laps", "{score.dry_laps} of {seat_count}"),
    ("Cups home", "{score.cups_home} of {seat_count}"),
    ("Best streak", "{play.tally.best_streak} of {play.moves.size}"),
    ("", ""),
    ("Pour points", "{score.pour_points}"),
    ("Timing points", "{score.timing_points()}"),
  ]
  for row, (name, value) in lines {
    frame.put(left, 8 + row, entry(name, value), ink(paint.white))
  }

  frame.put(left, 14, entry("Score", "{score.total()}"), bold(paint.lemon))

  frame.put(1, 19, "You chose     {choices(play.round, play.moves)}", ink(paint.gray))
  if current.shows_answer {
    answer = choices(play.round, play.round.winning_moves)
    frame.put(1, 20, "One way home  {answer}", ink(paint.good))
  }

  if losses.find(play) is some(loss) { frame.put(1, 21, explain(loss), bold(paint.bad)) }
}

pub fn explain(loss: Loss) -> Text {
  mistake = match loss.chosen {
    some(trick) => "chose {panels.choice_name(trick)}"
    none => "missed the choice"
  }

  names = loss.alternatives.map(trick => "{panels.choice_name(trick)}")
  better = if names is [only] { "only {only}" } else { names.join(" or ") }
  "Lost in bar {loss.beat / songs.bar_size + 1}: you {mistake}, and {better} kept a way home."
}

fn entry(name: Str, value: Str) -> Text { name.pad_end(16) + value.pad_start(10) }

fn choices(round: Round, moves: [Move]) -> Text {
  round.choices_in(moves).map(trick => "{panels.choice_name(trick)}").join("  ")
}
