// The boxes that open over the game: a level's briefing, the list of levels, help and quitting.
import extra/term_ui as ui
import ./autosave { Autosave, Status }
import ./fleet
import ./game { Game }
import ./level { Award }
import ./levels
import ./map_view
import ./styles { muted, span, strong }

pub type Dialog = briefing | level_list(selected: Size) | help | quitting

const width = 72

// Returns the dialog that's open afterward.
pub fn show(dialog: Dialog, edit game: Game) -> Dialog? {
  var next: Dialog? = dialog
  ui.dialog(title(dialog, game), title(dialog, game), width: :fixed(width), () => {
    ui.column(gap: 1, padding: (1, 0), () => {
      match dialog {
        :briefing => briefing(game)
        :level_list(selected) => next = level_list(selected, edit game)
        :help => help()
        :quitting => next = quitting()
      }

      if dialog is :briefing | :help and ui.is_pressed(:enter, help: "play") { next = none }
      if ui.is_pressed(:escape) { next = none }
      ui.key_help()
    })
  })

  next
}

fn title(dialog: Dialog, game: Game) -> Text {
  match dialog {
    :briefing => "{game.level_index + 1}. {game.level().title}"
    :level_list(_) => "Everyone Makes the Connection"
    :help => "How to play"
    :quitting => "Quit?"
  }
}

fn briefing(game: Game) {
  ui.text(game.level().briefing)
  map_view.show(game.level())
  ui.label(map_view.legend, style: muted)
  buses = game.level().buses.with_noun("bus", "buses")
  ui.text("Get everyone to work and home again on time, with {buses}.", style: strong)
}

table mark(award: Award) -> Str {
  :nothing => " "
  :tick    => "✓"
  :star    => "★"
}

fn level_list(selected: Size, edit game: Game) -> Dialog? {
  count = levels.all.size
  chosen = ui.list("levels", count, selected, height: :fixed(count), at => {
    level = levels.all[at]
    size = "{level.solution.size} routes, {level.residents.size.with_noun("resident")}"
    (award, minutes) = match game.attempts[at].best {
      some(best) => (level.award(best), "{level.total_minutes(best)} min")
      none => (Award.nothing, "")
    }

    about = "{at + 1}. {level.title.pad_end(24)}{size.pad_end(24)}"
    ui.label(" {mark(award)} {about}{minutes.pad_start(7)}")
  })

  if not ui.is_pressed(:enter, help: "play") { return :level_list(chosen) }
  game.open_level(chosen)
  :briefing
}

const keys = [
  ("Arrows, hjkl", "choose a departure minute, or a wait such as +0"),
  ("+ -  ] [  0-9", "change it by 1 or by 5, or type it"),
  ("Tab, Shift-Tab", "follow another trip, leg by leg"),
  ("m", "see the map and the briefing"),
  ("u, r", "undo, or start the level again"),
  ("b", "bring back your best timetable for this level"),
  ("s", "copy this number from a winning timetable"),
  ("Esc", "choose a level"),
]

fn help() {
  ui.text(
    "Buses repeat every hour, and residents take whichever journey arrives first. "
      + "08:00-08:25 is when someone sets off and when they're due. ☂ counts their minutes in "
      + "the rain, and the last number is what your latest edit did to them."
  )
  ui.text(
    "A bus needs {fleet.turnaround} minutes to turn around at each end, and a route needs a bus "
      + "for each hour or part of an hour in its round trip. Match the record for minutes of "
      + "travel to earn a ★."
  )
  ui.column(() => {
    for (key, effect) in keys {
      ui.styled_text([span(key.pad_end(16), strong), span(effect, muted)])
    }
  })
}

table at_stake(status: Status) -> Str {
  :off                  => "Your timetables and stars aren't saved."
  :saving or :not_saved => "Your latest changes aren't saved."
  :saved                => "Everything is saved now."
}

fn quitting() -> Dialog? {
  ui.text(at_stake(Autosave.status()))
  if ui.is_pressed(:char('y'), help: "quit") { ui.quit() }
  if ui.is_pressed(:char('n'), help: "keep playing") { none } else { :quitting }
}
