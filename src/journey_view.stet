// The trip that the player is following, leg by leg.
import extra/term_ui as ui
import ./clock { hour, time_text }
import ./game { Game }
import ./level { Trip, trip_in }
import ./styles { Span, bad, heading, line_style, muted, rain_style, span }

// Each leg has a row, unless that would take more than `leg_rows`.
pub fn show(game: Game, leg_rows: Int) {
  resident = game.level().residents[game.followed().resident]
  days = game.level().trips(game.editor().timetable)
  trip = trip_in(days, game.followed())
  start = "at {trip.from.title} from {time_text(trip.window.ready)}"
  end = "due at {trip.to.title} by {time_text(trip.window.due)}"
  heading([(0, "{resident.name} the {resident.job}: {start}, {end}")])
  legs = trip.journey.legs.size
  if legs <= leg_rows {
    for leg in 0..legs {
      ui.styled_text(leg_cells(trip, leg) + remarks(trip, leg), wraps: false)
    }
  } else {
    for leg in 0..legs by 2 {
      var cells = short_leg(trip, leg)
      if leg + 1 < legs { cells.append(short_leg(trip, leg + 1)) }
      ui.styled_text(cells, wraps: false)
    }
  }
}

// Takes half a row, which leaves room for just the rain.
fn short_leg(trip: Trip, at: Size) -> List<Span> {
  rain = trip.gap_before(at).in_rain
  leg_cells(trip, at)
    + [span((if rain > 0 { "  ☂{rain}" } else { "" }).pad_end(7), rain_style(rain))]
}

fn leg_cells(trip: Trip, at: Size) -> List<Span> {
  leg = trip.journey.legs[at]
  (means, style) = match leg.link.bus {
    some(bus) => (bus.line.title, line_style(bus.line))
    none => ("Walk", muted)
  }

  [
    span(means.pad_end(6), style),
    span("{leg.link.from.title.pad_end(7)}{time_text(leg.leaves)}"),
    span(" ▸ ", style),
    span("{leg.link.to.title.pad_end(7)}{time_text(leg.arrives())}"),
  ]
}

fn remarks(trip: Trip, at: Size) -> List<Span> {
  gap = trip.gap_before(at)
  var cells = List<Span>()
  if gap.changing > 0 { cells.push(span("  {gap.changing} to change", muted)) }
  if gap.in_rain > 0 {
    cells.push(span("  ☂{gap.in_rain}", rain_style(gap.in_rain)))
  }

  // After a long wait, it's more useful to know how close the bus before was.
  if gap.in_rain > hour / 2 {
    cells.push(span(" missed by {hour - gap.in_rain - gap.aboard}", bad))
  }

  held = trip.minutes_held_on(at)
  if held > 0 { cells.push(span("  {held} held aboard", muted)) }

  cells
}
