// Beside the table: everyone's routine, and the forecast of the pour.
import extra/tui { Color, Frame }
import ./circle { Circle, Cup, Seat, Step, Trick, left_of, player, seats }
import ./forecast
import ./friends
import ./game { Game }
import ./paint { badge, bold, ink }
import ./pour { Serving }
import ./rounds { Beat }
import ./songs

pub const left = 49

table symbol(trick: Trick, step: Step) -> Str {
  :flip  | _     => "↕"
  :swap  | _     => "×"
  :plain | :clap => "·"
  :plain | :flip => "↕"
  :plain | :pass => "→"
}

pub table choice_name(trick: Trick) -> Str {
  :plain => "Pass"
  :flip  => "Flip"
  :swap  => "Swap"
}

table serving_color(served: Serving) -> Color {
  :own_cup      => paint.good
  :borrowed_cup => paint.lemon
  :wet_lap      => paint.bad
}

// Every bar is the same, so the first one shows the routines.
pub fn draw_routines(edit frame: Frame, current: Game) {
  frame.put(left, 2, "ROUTINES", bold(paint.white))
  frame.put(left + 10, 2, "→ pass ↕ flip × swap", ink(paint.gray))
  frame.put(left + 7 + 3 * (current.current_beat() % songs.bar_size), 3, "▼", bold(paint.lemon))
  for seat in seats {
    friend = friends.at_seat[seat]
    frame.put(left, 4 + seat, friend.name, ink(friend.color))
    for at, beat in current.play.round.beats[..songs.bar_size] {
      (mark, is_trick) = part_in(beat, seat)
      style = if is_trick { badge(friend.color) } else { ink(paint.gray) }
      frame.put(left + 6 + 3 * at, 4 + seat, " {mark} ", style)
    }
  }
}

// Returns the symbol for what one person does on a beat, and whether it's a trick of their own.
fn part_in(beat: Beat, seat: Seat) -> (Text, Bool) {
  :fixed(move) = beat else return if seat == player { ("?", true) } else { ("→", false) }
  trick = move.trick_by(seat)
  (symbol(trick, move.step), trick is not :plain)
}

pub fn draw_forecast(edit frame: Frame, current: Game) {
  (now, beats_left) = (current.play.circle, current.play.beats_left())
  at_choice = forecast.at_next_choice(now, beats_left) else return
  frame.put(left, 11, "AT THE POUR, if you next…", bold(paint.white))
  if current.play.tally.is_off_beat() {
    frame.put(left, 13, "You've lost track of the cups.", ink(paint.bad))
    frame.put(left, 14, "Hit a beat to find them!", ink(paint.bad))
    return
  }

  for seat, friend in friends.at_seat {
    frame.put(seat_column(seat), 12, friend.name, ink(friend.color))
  }

  for index, trick in Trick.all {
    if current.help() is :forecast and trick is not :plain { continue }
    is_advised = current.help() is :coach and forecast.advice(now, beats_left) == trick
    frame.put(left, 13 + index, choice_name(trick), ink(paint.white))
    if is_advised {
      frame.put(left, 13 + index, "{choice_name(trick)} »", badge(paint.lemon))
    }

    draw_ending(edit frame, 13 + index, forecast.ending(now, beats_left, trick))
  }

  if current.help() is :forecast {
    point_to_hands(edit frame, at_choice, forecast.ending(now, beats_left, :plain))
  }

  draw_hands(edit frame, at_choice)
}

fn seat_column(seat: Size) -> Int { left + 7 + 4 * seat }

// Cups that would spoil the pour stand out from those that are home.
fn draw_ending(edit frame: Frame, row: Int, ending: Circle) {
  for seat in seats {
    served = pour.serving(ending, seat)
    color = serving_color(served)
    style = if served is :own_cup { ink(color) } else { badge(color) }
    frame.put(seat_column(seat), row, small_cup(ending.cups[seat]), style)
  }
}

fn small_cup(cup: Cup) -> Text {
  letter = friends.initial(cup)
  if cup.is_upright { "\\{letter}/" } else { "/{letter}\\" }
}

// Marks the two cups in the forecast that the next choice can reach.
fn point_to_hands(edit frame: Frame, at_choice: Circle, ending: Circle) {
  for seat, cup in ending.cups {
    is_held = cup.owner == at_choice.cups[player].owner
    if is_held or cup.owner == at_choice.cups[left_of(player)].owner {
      frame.put(seat_column(seat), 14, " ▲ ", ink(paint.white))
      frame.put(seat_column(seat), 15, if is_held { "F,S" } else { " S " }, ink(paint.white))
    }
  }
}

fn draw_hands(edit frame: Frame, at_choice: Circle) {
  held = friends.initial(at_choice.cups[player])
  incoming = friends.initial(at_choice.cups[left_of(player)])
  frame.put(left, 17, "F flips {held}.  S swaps {held} and {incoming}.", ink(paint.white))
}
