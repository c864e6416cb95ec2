// The colors, and the ways of writing on the stage that every screen shares.
import extra/tui { Color, Frame, Style }

pub const columns = 80
pub const rows = 24

pub const night: Color = :numbered(234)
pub const white: Color = :numbered(255)
pub const gray: Color = :numbered(247)
pub const faint: Color = :numbered(240)
pub const lemon: Color = :numbered(226)
pub const good: Color = :numbered(120)
pub const bad: Color = :numbered(203)

pub fn ink(color: Color) -> Style { Style { color, background: night } }
pub fn bold(color: Color) -> Style { Style { ..ink(color), bold: true } }

// Reverse video stands out even on a terminal with no colors.
pub fn badge(color: Color) -> Style { Style { ..bold(color), reverse: true } }

pub fn clear(edit frame: Frame) {
  blank = " ".repeat(frame.columns)
  for row in 0..frame.rows { frame.put(0, row, blank, ink(white)) }
}

pub fn centered(edit frame: Frame, middle: Int, row: Int, text: Str, style: Style) {
  frame.put(middle - text.char_count() / 2, row, text, style)
}
