// The table from above, with the friends around it and the cups sliding between them.
import extra/tui { Color, Frame, Style }
import ./circle { Circle, Cup, Move, Seat, Step, Trick, seats }
import ./friends
import ./game { Game }
import ./paint { bold, centered, ink }
import ./pour { Serving }

const cloth: Color = :numbered(237)
const slide_time = 180ms
const gesture_time = 300ms

const middle_column = 24
const middle_row = 10

// The middle of the top row of each seat's cup and face, as a column and a row.
const cup_spots = [(24, 13), (33, 11), (33, 7), (24, 5), (15, 7), (15, 11)]
const face_spots = [(24, 16), (43, 13), (43, 5), (24, 2), (5, 5), (5, 13)]

fn on_cloth(color: Color) -> Style { Style { color, background: cloth, bold: true } }

pub fn draw_song(edit frame: Frame, current: Game) {
  draw_table(edit frame)
  centered(edit frame, middle_column, middle_row - 1, "╭─←─╮", on_cloth(paint.gray))
  centered(edit frame, middle_column, middle_row, "╰─→─╯", on_cloth(paint.gray))

  last_move = current.play.moves.last()
  for seat in seats {
    if last_move is some(move) and current.since_move < gesture_time {
      (face, call) = gesture(move.trick_by(seat), move.step)
      draw_friend(edit frame, seat, face, call)
    } else {
      draw_friend(edit frame, seat, "(o_o)", "")
    }

    cup = current.play.circle.cups[seat]
    if last_move is some(move) and current.since_move < slide_time {
      draw_moving_cup(edit frame, cup, seat, move, current.since_move)
    } else {
      draw_cup(edit frame, cup_spots[seat], cup, outline(cup))
    }
  }
}

// A person's face and hands, and what they call out.
table gesture(trick: Trick, step: Step) -> (Str, Str) {
  :flip  | _     => (`\(^_~)/`, "flip!")
  :swap  | _     => ("×(^_~)×", "swap!")
  :plain | :clap => ("*(^o^)*", "")
  :plain | :flip => (`\(^o^)/`, "")
  :plain | :pass => ("~(^_^)~", "")
}

// The jug is at seat `jug_at`, and has been to those before it.
pub fn draw_pour(edit frame: Frame, circle: Circle, jug_at: Int) {
  draw_table(edit frame)
  for seat in seats {
    cup = circle.cups[seat]
    draw_cup(edit frame, cup_spots[seat], cup, outline(cup))
    if seat > jug_at {
      draw_friend(edit frame, seat, "(o_o)", "")
      continue
    }

    served = pour.serving(circle, seat)
    (face, call) = reaction(served)
    draw_friend(edit frame, seat, face, call)
    draw_lemonade(edit frame, seat, cup, served)
  }

  if cup_spots.get(jug_at) is some((column, row)) { draw_jug(edit frame, column, row) }
}

// The jug pours from whichever side keeps it over the table, and clear of anyone's face.
fn draw_jug(edit frame: Frame, cup_column: Int, cup_row: Int) {
  style = on_cloth(paint.lemon)
  if cup_column > middle_column {
    frame.put(cup_column - 5, cup_row - 1, "╭██▀─╮", style)
    frame.put(cup_column - 5, cup_row, "╰██", style)
  } else {
    frame.put(cup_column, cup_row - 1, "╭─▀██╮", style)
    frame.put(cup_column + 3, cup_row, "██╯", style)
  }
}

table reaction(served: Serving) -> (Str, Str) {
  :own_cup      => (`\(^o^)/`, "yum!")
  :borrowed_cup => ("(o_O)", "huh?")
  :wet_lap      => ("(>_<)", "eek!")
}

fn draw_lemonade(edit frame: Frame, seat: Seat, cup: Cup, served: Serving) {
  (column, row) = cup_spots[seat]
  if served is not :wet_lap {
    return centered(edit frame, column, row, " {friends.initial(cup)} ", paint.badge(paint.lemon))
  }

  for (across, down, splash) in [(-3, 0, ".'"), (2, 0, "'."), (-4, 1, "~~"), (3, 1, "~~")] {
    frame.put(column + across, row + down, splash, on_cloth(paint.lemon))
  }

  (lap_column, face_row) = face_spots[seat]
  lap_row = face_row + 2
  is_under_table = is_on_table(lap_column - middle_column, 2 * (lap_row - middle_row))
  style = if is_under_table { on_cloth(paint.lemon) } else { bold(paint.lemon) }
  centered(edit frame, lap_column, lap_row, "':'.':'", style)
}

// The table is an ellipse, drawn in half rows.
fn draw_table(edit frame: Frame) {
  for down in -6..6 {
    for across in -15..=15 {
      (column, row) = (middle_column + across, middle_row + down)
      match (is_on_table(across, 2 * down), is_on_table(across, 2 * down + 1)) {
        (true, true) => frame.put(column, row, " ", on_cloth(cloth))
        (true, false) => frame.put(column, row, "▀", ink(cloth))
        (false, true) => frame.put(column, row, "▄", ink(cloth))
        (false, false) => {}
      }
    }
  }
}

fn is_on_table(across: Int, half_rows_down: Int) -> Bool {
  (F64(across) / 15.6).powi(2) + ((F64(half_rows_down) + 0.5) / 12.2).powi(2) <= 1.0
}

fn draw_friend(edit frame: Frame, seat: Seat, face: Str, call: Str) {
  (column, row) = face_spots[seat]
  friend = friends.at_seat[seat]
  centered(edit frame, column, row, face, bold(friend.color))
  if call.is_empty() {
    centered(edit frame, column, row + 1, friend.name, ink(friend.color))
  } else {
    centered(edit frame, column, row + 1, "{friend.name} {call}", paint.badge(friend.color))
  }
}

fn draw_moving_cup(edit frame: Frame, cup: Cup, to: Seat, move: Move, elapsed: Duration) {
  from = move.origin(to)
  (start, end) = (cup_spots[from], cup_spots[to])
  spot = (slide(start.0, end.0, elapsed), slide(start.1, end.1, elapsed))
  draw_cup(
    edit frame,
    spot,
    cup,
    if move.flips(from) > 0 { on_its_side(cup) } else { outline(cup) },
  )
}

fn slide(start: Int, end: Int, elapsed: Duration) -> Int {
  (slide_time * start + elapsed * (end - start) + slide_time / 2) / slide_time
}

pub fn outline(cup: Cup) -> [Text; 2] {
  letter = friends.initial(cup)
  if cup.is_upright { ["\\ {letter} /", `\_/`] } else { [`/¯\`, "/ {letter} \\"] }
}

fn on_its_side(cup: Cup) -> [Text; 2] { ["|¯¯-.", "|{friends.initial(cup)}_-'"] }

fn draw_cup(edit frame: Frame, spot: (Int, Int), cup: Cup, lines: [Text]) {
  style = on_cloth(friends.at_seat[cup.owner].color)
  for down, line in lines { centered(edit frame, spot.0, spot.1 + down, line, style) }
}
