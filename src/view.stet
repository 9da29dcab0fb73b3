// What the screen shows, and what each key does.
import extra/term_ui as ui
import ./editor { Editor }
import ./timetable_view

// This runs again after every key, so it changes the state only inside a handler.
pub fn show(edit editor: Editor) {
  timetable_view.show(editor)
  timetable_view.handle_keys(edit editor)
  ui.spacer()
  if ui.is_pressed(:char('q'), help: "quit") { ui.quit() }
  ui.key_help()
}
