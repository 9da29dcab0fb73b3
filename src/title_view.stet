// The title bar, which names the level and says how the timetable does.
import extra/term_ui as ui
import extra/tui { Style }
import ./autosave { Autosave }
import ./fleet
import ./game { Game }
import ./level { Award, Level, trip_in }
import ./styles
import ./timetable { Timetable }

// No dialog covers this row, and it has room to spare for the notice.
pub fn show(game: Game) {
  ui.row(padding: (1, 0), style: title_style(game.award()), () => {
    ui.label("{game.level_index + 1}. {game.level().title} ")
    save_notice()
    ui.spacer()
    ui.label(standing(game.level(), game.editor().timetable))
  })
}

table title_style(award: Award) -> Style {
  :nothing => Style { bold: true, reverse: true }
  :tick    => Style { bold: true, color: :numbered(16), background: :numbered(78) }
  :star    => Style { bold: true, color: :numbered(16), background: :numbered(220) }
}

pub fn save_notice() {
  if Autosave.status() is :not_saved { ui.label(" Not saved ", style: styles.alarm) }
}

// A write doesn't cause a redraw, so this keeps redrawing until it's over, to show how it goes.
pub fn keep_notice_fresh() {
  if Autosave.is_busy() { _ = ui.every("saving", 100ms) }
}

fn standing(level: Level, timetable: Timetable) -> Text {
  minutes = level.total_minutes(timetable)
  match level.award(timetable) {
    :nothing => {
      (days, ids) = (level.trips(timetable), level.trip_ids())
      on_time = ids.count(id => trip_in(days, id).is_on_time())
      buses = fleet.buses_needed(timetable)
      warning = if buses > level.buses { "TOO MANY BUSES: " } else { "Buses: " }
      "On time: {on_time} of {ids.size}   {warning}{buses} of {level.buses}"
    }
    :tick => "✓ Everyone makes it! {minutes} min in all, ★ at {level.record()}"
    :star if minutes < level.record() => "★ Everyone makes it, in a new record of {minutes} min!"
    :star => "★ Everyone makes it, in a record {minutes} min!"
  }
}
