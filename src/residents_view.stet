// The table of residents, which says how each one's two trips go.
import extra/term_ui as ui
import extra/tui { Run, Style }
import ./clock { time_text }
import ./game { Game }
import ./level { Trip }
import ./styles { bad, followed, good, heading, muted, rain_style, span, strong }

pub fn show(game: Game) {
  level = game.level()
  trips = level.trips(game.editor().timetable)
  earlier = level.trips(game.editor().previous else game.editor().timetable)
  heading([(0, "Residents"), (18, "To work"), (49, "Home again")])
  for at, resident in level.residents {
    var cells = [
      span(resident.name.pad_end(5), strong),
      span("{resident.home.title}-{resident.work.title}".pad_end(13), muted),
    ].list()
    for way, trip in trips[at] {
      cells.append(trip_cells(trip, earlier[at][way], is_followed: game.followed() == (at, way)))
    }

    ui.styled_text(cells, wraps: false)
  }
}

// `earlier` is the same trip before the last edit.
fn trip_cells(trip: Trip, earlier: Trip, is_followed: Bool) -> List<Run> {
  margin = (trip.window.due - trip.arrives()).abs()
  verdict = if not trip.is_on_time() {
    "{margin} late"
  } else if margin > 0 {
    "{margin} early"
  } else {
    "on time"
  }

  window = "{time_text(trip.window.ready)}-{time_text(trip.window.due)}"
  rain = trip.minutes_in_rain()
  delay = trip.arrives() - earlier.arrives()
  change = if delay > 0 { "+{delay}" } else if delay < 0 { "{delay}" } else { "" }
  [
    span(if is_followed { "›" } else { " " }, followed),
    span(window, if is_followed { followed } else { Style {} }),
    span(verdict.pad_start(9), if trip.is_on_time() { good } else { bad }),
    span((if rain > 0 { "☂{rain}" } else { "" }).pad_start(5), rain_style(rain)),
    span(change.pad_start(5), if delay > 0 { bad } else { good }),
  ]
}
