// The table of residents, which says how each one's two trips go.
import extra/term_ui as ui
import extra/tui { Style }
import ./clock { time_text }
import ./game { Game }
import ./level { Commute, Trip, TripId, trip_in }
import ./styles { Span, bad, followed, good, heading, muted, rain_style, span, strong }

// A row has a resident's name and stops, and then each of their trips.
const name_width = 5
const stops_width = 13

// A trip has a mark if it's followed, its times, how it went, its rain and what the last edit did.
const mark_width = "›".char_count()
const times_width = "08:00-08:25".size
const verdict_width = 9
const rain_width = 5
const change_width = 5
const trip_width = mark_width + times_width + verdict_width + rain_width + change_width

pub fn show(game: Game) {
  level = game.level()
  days = level.trips(game.editor().timetable)
  earlier = level.trips(game.editor().previous else game.editor().timetable)

  // A heading's space goes above the mark, so its title begins above the trip's times.
  first_trip = name_width + stops_width
  heading([(0, "Residents"), (first_trip, "To work"), (first_trip + trip_width, "Home again")])
  for at, resident in level.residents {
    var cells = [
      span(resident.name.pad_end(name_width), strong),
      span("{resident.home.title}-{resident.work.title}".pad_end(stops_width), muted),
    ].list()
    for commute in Commute.all {
      id = TripId { resident: at, commute }
      is_followed = game.followed() == id
      cells.append(trip_cells(trip_in(days, id), trip_in(earlier, id), is_followed))
    }

    ui.styled_text(cells, wraps: false)
  }
}

// `earlier` is the same trip before the last edit.
fn trip_cells(trip: Trip, earlier: Trip, is_followed: Bool) -> List<Span> {
  margin = (trip.window.due - trip.arrives()).abs()
  verdict = if not trip.is_on_time() {
    "{margin} late"
  } else if margin > 0 {
    "{margin} early"
  } else {
    "on time"
  }

  window = "{time_text(trip.window.ready)}-{time_text(trip.window.due)}"
  rain = trip.minutes_in_rain()
  delay = trip.arrives() - earlier.arrives()
  change = if delay > 0 { "+{delay}" } else if delay < 0 { "{delay}" } else { "" }
  [
    span(if is_followed { "›" } else { " " }, followed),
    span(window, if is_followed { followed } else { Style {} }),
    span(verdict.pad_start(verdict_width), if trip.is_on_time() { good } else { bad }),
    span((if rain > 0 { "☂{rain}" } else { "" }).pad_start(rain_width), rain_style(rain)),
    span(change.pad_start(change_width), if delay > 0 { bad } else { good }),
  ]
}
