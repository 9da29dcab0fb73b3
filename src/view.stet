// What the screen shows, and what each key does.
import tasks
import extra/term_ui as ui
import extra/tui { Style }
import ./autosave { Autosave }
import ./dialog_view { Dialog }
import ./fleet
import ./game { Game }
import ./journey_view
import ./layout { Layout }
import ./leaving_view { Leaving }
import ./level { Award, Level }
import ./map_view
import ./news
import ./residents_view
import ./styles { span }
import ./timetable { Timetable }
import ./timetable_view

const min_columns = 80
const min_rows = 24

pub data App { game: Game = Game(), dialog: Dialog? = :briefing, leaving: Leaving? = none }

// This runs again after every key, so it changes the state only inside a handler. Journeys are
// planned afresh each time, so they can't be out of date.
pub fn show(edit app: App) {
  // Nothing is drawn while a view waits for another task, so it couldn't say "Not saved".
  claim never uses tasks except [tasks.Notify.wake_all, tasks.is_canceled]

  var fits = false
  ui.with_size((columns, rows) => {
    fits = columns >= min_columns and rows >= min_rows
    if fits {
      board(app.game, rows)
    } else {
      ui.text("Please make the terminal at least {min_columns} columns by {min_rows} rows.")
      save_notice()
    }
  })

  // Any key but a digit ends a number, even one that's handled elsewhere or not at all.
  ui.intercept_keys(event => {
    if event is not :key(:char('0'..='9'), :plain) {
      app.game.change((edit editor, _) => editor.end_number())
    }

    leaving_view.take_key(edit app, event)
  })

  // Until the game fits, all that the player can do is quit.
  if fits { handle_keys(edit app) }
  if app.dialog is some(dialog) and (fits or dialog is :quitting) {
    app.dialog = dialog_view.show(dialog, edit app.game)
  }

  Autosave.offer(app.game.progress())
  if app.leaving is not none and ui.every("leaving", 20ms) { leaving_view.leave_if_ready(edit app) }

  // Keep looking until the write is over, to show how it goes.
  if Autosave.is_busy() { _ = ui.every("saving", 100ms) }
}

fn save_notice() {
  if Autosave.status() is :not_saved { ui.label(" Not saved ", style: styles.alarm) }
}

fn board(game: Game, rows: Size) {
  level = game.level()
  layout = Layout(level, rows)
  ui.column(gap: if layout.has_gaps { 1 } else { 0 }, () => {
    title_bar(game)
    if layout.has_map {
      ui.column(() => {
        styles.heading([(0, map_view.legend)])
        map_view.show(level)
      })
    }

    ui.column(() => timetable_view.show(game.editor(), level))
    ui.column(() => residents_view.show(game))
    ui.column(() => journey_view.show(game, layout.leg_rows))
  })

  ui.spacer()
  if game.editor().previous is some(before) {
    ui.label(news.describe(game.level(), before, game.editor().timetable), style: styles.strong)
  }

  key_line(game)
}

fn handle_keys(edit app: App) {
  edit game = app.game
  game.change((edit editor, level) => timetable_view.handle_keys(edit editor, level))
  if ui.is_pressed(:char('b')) { game.bring_back_best() }
  if ui.is_pressed(:tab) { game.follow_next(1) }
  if ui.is_pressed(:tab, mods: :shift) { game.follow_next(-1) }
  if ui.is_pressed(:char('m')) { app.dialog = :briefing }
  if ui.is_pressed(:char('?')) { app.dialog = :help }
  if ui.is_pressed(:escape) { app.dialog = :level_list(game.level_index) }
  if game.award() is not :nothing and ui.is_pressed(:enter) {
    if game.is_on_last_level() {
      app.dialog = :level_list(game.level_index)
    } else {
      game.open_level(game.level_index + 1)
      app.dialog = :briefing
    }
  }
}

fn key_line(game: Game) {
  onward = if game.is_on_last_level() { "finish" } else { "next level" }
  keys = [
    if game.award() is :nothing { ("Arrows", "choose") } else { ("Enter", onward) },
    ("+ - 0-9", "change"),
    ("Tab", "follow"),
    ("m", "map"),
    ("Esc", "levels"),
    ("?", "help"),
    ("q", "quit"),
  ]
  ui.styled_text(
    keys.flat_map(((key, effect)) => [span(key, styles.strong), span(" {effect}  ", styles.muted)]),
    wraps: false,
  )
}

table title_style(award: Award) -> Style {
  :nothing => Style { bold: true, reverse: true }
  :tick    => Style { bold: true, color: :numbered(16), background: :numbered(78) }
  :star    => Style { bold: true, color: :numbered(16), background: :numbered(220) }
}

// No dialog covers this row, and it has room to spare for the notice.
fn title_bar(game: Game) {
  ui.row(padding: (1, 0), style: title_style(game.award()), () => {
    ui.label("{game.level_index + 1}. {game.level().title} ")
    save_notice()
    ui.spacer()
    ui.label(standing(game.level(), game.editor().timetable))
  })
}

fn standing(level: Level, timetable: Timetable) -> Text {
  minutes = level.total_minutes(timetable)
  match level.award(timetable) {
    :nothing => {
      trips = level.trips(timetable)
      on_time = trips.sum(day => day.count(trip => trip.is_on_time()))
      buses = fleet.buses_needed(timetable)
      warning = if buses > level.buses { "TOO MANY BUSES: " } else { "Buses: " }
      "On time: {on_time} of {trips.size * 2}   {warning}{buses} of {level.buses}"
    }
    :tick => "✓ Everyone makes it! {minutes} min in all, ★ at {level.record()}"
    :star if minutes < level.record() => "★ Everyone makes it, in a new record of {minutes} min!"
    :star => "★ Everyone makes it, in a record {minutes} min!"
  }
}
