// The table of routes, which has a row for each direction.
import extra/term_ui as ui
import extra/tui
import ./clock { minute_text }
import ./styles { line_style, muted, span, strong }
import ./timetable { Direction, Run, Timetable }

pub fn show(timetable: Timetable) {
  for service in timetable {
    for direction in Direction.all {
      run = service.run(direction)
      title = if direction is :out { run.line.title } else { "" }
      label = span(title.pad_end(6), line_style(run.line))
      ui.styled_text([label] + stop_cells(run), wraps: false)
    }
  }
}

fn stop_cells(run: Run) -> List<tui.Run> {
  var cells = List<tui.Run>()
  for at, stop in run.stops {
    if at > 0 { cells.push(span(" ▸ ", line_style(run.line))) }
    cells.push(span(stop.title.pad_end(7)))
    if at == 0 {
      cells.push(span(minute_text(run.leaves(at)), strong))
    } else if at == run.last() {
      cells.push(span(minute_text(run.arrives(at)), muted))
    } else {
      cells.push(span("{minute_text(run.arrives(at))} ", muted))
      cells.push(span("+{run.timing.waits[at - 1]}".pad_end(3), strong))
      cells.push(span(minute_text(run.leaves(at)), muted))
    }
  }

  cells
}
