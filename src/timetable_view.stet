// The table of routes, which has a row for each direction.
import extra/term_ui as ui
import extra/tui
import ./clock { minute_text }
import ./editor { Editor }
import ./fleet
import ./level { Level }
import ./styles { Span, bad, editable, heading, line_style, muted, selected, span }
import ./timetable { Direction, Run, Service }

// Room for a route's name and four stops.
const stops_width = 70

pub fn show(editor: Editor, level: Level) {
  has_too_many_buses = fleet.buses_needed(editor.timetable) > level.buses
  heading([(0, "Timetable"), (stops_width - 1, "Round trip")])
  for index, service in editor.timetable {
    is_to_blame = has_too_many_buses and fleet.buses_for(service) > 1
    for direction in Direction.all {
      run = service.run(direction)
      title = if direction is :out { run.line.title } else { "" }
      label = span(title.pad_end(6), line_style(run.line))
      is_on_row = editor.cursor.service == index and editor.cursor.direction == direction
      cells = stop_cells(run, if is_on_row { editor.cursor.stop } else { none })
      ui.row(gap: 1, () => {
        ui.styled_text([label] + cells, wraps: false, width: :fixed(stops_width))
        ui.label(
          fleet_note(service, direction).pad_start(9),
          style: if is_to_blame { bad } else { tui.Style {} },
        )
      })
    }
  }
}

fn fleet_note(service: Service, direction: Direction) -> Text {
  match direction {
    :out => "{fleet.round_trip(service)} min"
    :back => fleet.buses_for(service).with_noun("bus", "buses")
  }
}

fn stop_cells(run: Run, cursor: Size?) -> List<Span> {
  var cells = List<Span>()
  for at, stop in run.stops {
    if at > 0 { cells.push(span(" ▸ ", line_style(run.line))) }
    cells.push(span(stop.title.pad_end(7)))
    setting_style = if cursor == at { selected } else { editable }
    if at == 0 {
      cells.push(span(minute_text(run.leaves(at)), setting_style))
    } else if at == run.last() {
      cells.push(span(minute_text(run.arrives(at)), muted))
    } else {
      wait = "+{run.timing.waits[at - 1]}"
      cells.push(span(minute_text(run.arrives(at)).pad_end(6 - wait.size), muted))
      cells.push(span(wait, setting_style))
      cells.push(span(" {minute_text(run.leaves(at))}", muted))
    }
  }

  cells
}

pub fn handle_keys(edit editor: Editor, level: Level) {
  now = Clock.monotonic()
  if ui.is_pressed(:up) or ui.is_pressed(:char('k')) { editor.move(rows: -1) }
  if ui.is_pressed(:down) or ui.is_pressed(:char('j')) { editor.move(rows: 1) }
  if ui.is_pressed(:left) or ui.is_pressed(:char('h')) { editor.move(stops: -1) }
  if ui.is_pressed(:right) or ui.is_pressed(:char('l')) { editor.move(stops: 1) }
  if ui.is_pressed(:char('+')) or ui.is_pressed(:char('=')) { editor.nudge(1, now) }
  if ui.is_pressed(:char('-')) { editor.nudge(-1, now) }
  if ui.is_pressed(:char(']')) { editor.nudge(5, now) }
  if ui.is_pressed(:char('[')) { editor.nudge(-5, now) }
  if ui.is_pressed(:char('u')) { editor.undo() }
  if ui.is_pressed(:char('r')) { editor.change_to(level.first_timetable()) }
  if ui.is_pressed(:char('s')) { editor.copy_from(level.solution) }
  for digit, char in "0123456789".char_list() {
    if ui.is_pressed(:char(char)) { editor.type_digit(digit, now) }
  }
}
