// What the screen shows, and what each key does.
import tasks
import extra/term_ui as ui
import extra/tui
import ./autosave { Autosave }
import ./board_view
import ./dialog_view { Dialog }
import ./game { Game }
import ./leaving_view { Leaving }
import ./timetable_view
import ./title_view

pub data App { game: Game = Game(), dialog: Dialog? = :briefing, leaving: Leaving? = none }

// This runs again after every key, so it changes the state only inside a handler. Journeys are
// planned afresh each time, so they can't be out of date.
pub fn show(edit app: App) {
  // Nothing is drawn while a view waits for another task, so it couldn't say "Not saved".
  claim never uses tasks except [tasks.Notify.wake_all, tasks.is_canceled]

  fits = board_view.show(app.game)
  ui.intercept_keys(event => intercept(edit app, event))

  // Until the game fits, all that the player can do is quit.
  if fits { handle_keys(edit app) }
  if fits or app.dialog == :quitting { show_dialog(edit app) }

  Autosave.offer(app.game.progress())
  leaving_view.keep_trying(edit app)
  title_view.keep_notice_fresh()
}

// Sees each key first, even in a dialog, and returns whether it's kept from the rest of the view.
fn intercept(edit app: App, event: tui.Event) -> Bool {
  // Any key but a digit ends a number, even one that's handled elsewhere or not at all.
  if event is not :key(:char('0'..='9'), :plain) {
    app.game.change((edit editor, _) => editor.end_number())
  }

  leaving_view.take_key(edit app, event)
}

fn show_dialog(edit app: App) {
  if app.dialog is some(dialog) { app.dialog = dialog_view.show(dialog, edit app.game) }
}

fn handle_keys(edit app: App) {
  edit game = app.game
  game.change((edit editor, level) => timetable_view.handle_keys(edit editor, level))
  if ui.is_pressed(:char('b')) { game.bring_back_best() }
  if ui.is_pressed(:tab) { game.follow_next(1) }
  if ui.is_pressed(:tab, mods: :shift) { game.follow_next(-1) }
  if ui.is_pressed(:char('m')) { app.dialog = :briefing }
  if ui.is_pressed(:char('?')) { app.dialog = :help }
  if ui.is_pressed(:escape) { app.dialog = :level_list(game.level_index) }
  if game.award() is not :nothing and ui.is_pressed(:enter) {
    if game.is_on_last_level() {
      app.dialog = :level_list(game.level_index)
    } else {
      game.open_level(game.level_index + 1)
      app.dialog = :briefing
    }
  }
}
