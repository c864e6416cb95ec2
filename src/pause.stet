// The pause screen, which hides the table and gives practice's warning.
import extra/tui { Frame }
import ./game { Game }
import ./paint { badge, bold, centered }
import ./results

pub fn draw(edit frame: Frame, current: Game) {
  middle = paint.columns / 2
  centered(edit frame, middle, 11, "  P A U S E D  ", badge(paint.lemon))
  if current.warning() is some(loss) {
    centered(edit frame, middle, 13, results.explain(loss), bold(paint.bad))
  }
}
