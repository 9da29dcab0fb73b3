// What the screen shows, and what each key does.
import extra/term_ui as ui
import ./timetable { Timetable }
import ./timetable_view

// This runs again after every key, so it changes the state only inside a handler.
pub fn show(timetable: Timetable) {
  timetable_view.show(timetable)
  ui.spacer()
  if ui.is_pressed(:char('q'), help: "quit") { ui.quit() }
  ui.key_help()
}
