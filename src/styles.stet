// The colors of the screen, and short ways to write text in them.
import extra/term_ui as ui
import extra/tui { Color, Style }
import ./town { Line }

pub const muted = Style { dim: true }
pub const strong = Style { bold: true }
pub const good = Style { color: :green }
pub const bad = Style { color: :red, bold: true }
pub const alarm = Style { bold: true, color: :numbered(231), background: :numbered(160) }
pub const followed = Style { color: :magenta, bold: true }
pub const editable = Style { bold: true, underline: true }
pub const selected = Style { bold: true, reverse: true }

table line_color(line: Line) -> Color {
  :red   => :numbered(203)
  :blue  => :numbered(33)
  :green => :numbered(35)
  :gold  => :numbered(178)
}

pub fn line_style(line: Line) -> Style { Style { color: line_color(line), bold: true } }

// A piece of text in one style. In this game, a run is a bus's.
pub type Span = tui.Run

pub fn span(text: Str, style: Style = Style {}) -> Span { Span { text, style } }

// A wait of ten minutes is a soaking.
pub fn rain_style(minutes: Int) -> Style {
  if minutes >= 10 { Style { color: :cyan } } else { muted }
}

// Draws a line across the screen, with each title at its column.
pub fn heading(titles: [(Int, Str)]) {
  ui.canvas(height: :fixed(1), (edit frame) => {
    frame.put(0, 0, "─".repeat(frame.columns), muted)
    for (column, title) in titles {
      frame.put(column, 0, if column == 0 { "{title} " } else { " {title} " }, strong)
    }
  })
}
