// The colors of the screen, and short ways to write text in them.
import extra/tui { Color, Run, Style }
import ./town { Line }

pub const muted = Style { dim: true }
pub const editable = Style { bold: true, underline: true }
pub const selected = Style { bold: true, reverse: true }

table line_color(line: Line) -> Color {
  :red   => :numbered(203)
  :blue  => :numbered(33)
  :green => :numbered(35)
  :gold  => :numbered(178)
}

pub fn line_style(line: Line) -> Style { Style { color: line_color(line), bold: true } }

pub fn span(text: Str, style: Style = Style {}) -> Run { Run { text, style } }
