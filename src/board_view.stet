// The board, which is all that the screen shows apart from the dialogs.
import extra/term_ui as ui
import ./game { Game }
import ./journey_view
import ./layout { Layout }
import ./map_view
import ./news
import ./residents_view
import ./styles { span }
import ./timetable_view
import ./title_view

const min_columns = 80
const min_rows = 24

// Returns whether the board fits. If it doesn't, this asks for a larger terminal instead.
pub fn show(game: Game) -> Bool {
  var fits = false
  ui.with_size((columns, rows) => {
    fits = columns >= min_columns and rows >= min_rows
    if fits {
      board(game, rows)
    } else {
      ui.text("Please make the terminal at least {min_columns} columns by {min_rows} rows.")
      title_view.save_notice()
    }
  })

  fits
}

fn board(game: Game, rows: Size) {
  level = game.level()
  layout = Layout(level, rows)
  ui.column(gap: if layout.has_gaps { 1 } else { 0 }, () => {
    title_view.show(game)
    if layout.has_map {
      ui.column(() => {
        styles.heading([(0, map_view.legend)])
        map_view.show(level)
      })
    }

    ui.column(() => timetable_view.show(game.editor(), level))
    ui.column(() => residents_view.show(game))
    ui.column(() => journey_view.show(game, layout.leg_rows))
  })

  ui.spacer()
  if game.editor().previous is some(before) {
    ui.label(news.describe(game.level(), before, game.editor().timetable), style: styles.strong)
  }

  key_line(game)
}

fn key_line(game: Game) {
  onward = if game.is_on_last_level() { "finish" } else { "next level" }
  keys = [
    if game.award() is :nothing { ("Arrows", "choose") } else { ("Enter", onward) },
    ("+ - 0-9", "change"),
    ("Tab", "follow"),
    ("m", "map"),
    ("Esc", "levels"),
    ("?", "help"),
    ("q", "quit"),
  ]
  ui.styled_text(
    keys.flat_map(((key, effect)) => [span(key, styles.strong), span(" {effect}  ", styles.muted)]),
    wraps: false,
  )
}
