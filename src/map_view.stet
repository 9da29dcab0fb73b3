// A map of a level's routes and footpaths, with how long each stretch takes.
import extra/term_ui as ui
import extra/tui { Frame, Style }
import ./level { Level }
import ./styles { line_style, muted, strong }
import ./town { Stop }

// The stops stand on a grid, in the order that they're declared, and a road joins neighbors.
const stops_across = 4
const column_width = 17

fn column_of(stop: Stop) -> Int { Int(stop) % stops_across * column_width }
fn row_of(stop: Stop) -> Int { Int(stop) / stops_across * 2 }

// The stops in use, and the column and row of the first that the map shows.
type Sheet { stops: List<Stop>, left: Int, top: Int }

fn Sheet.new(level: Level) -> Sheet {
  stops = Stop.all.filter(stop => routes_at(level, stop) > 0)
  left = stops.map(stop => column_of(stop)).min() else panic("a level has a route")
  Sheet { stops, left, top: row_of(stops[0]) }
}

fn routes_at(level: Level, stop: Stop) -> Int {
  level.solution.count(service => service.route.stops.has(stop))
}

// A stop where routes meet shows the time to change there.
fn label(level: Level, stop: Stop) -> Text {
  if routes_at(level, stop) > 1 { "{stop.title}({stop.change_minutes})" } else { stop.title }
}

pub fn height(level: Level) -> Size {
  sheet = Sheet(level)
  row_of(sheet.stops[sheet.stops.size - 1]) - sheet.top + 1
}

pub const legend = "Minutes between stops, and (to change buses)"

pub fn show(level: Level) {
  sheet = Sheet(level)
  ui.canvas(height: :fixed(height(level)), (edit frame) => {
    for service in level.solution {
      route = service.route
      for at, minutes in route.drives {
        road = Road { from: route.stops[at], to: route.stops[at + 1], minutes }
        sheet.draw_road(edit frame, level, road, ("━", "┃"), line_style(route.line))
      }
    }

    for path in level.footpaths {
      road = Road { from: path.from, to: path.to, minutes: path.minutes }
      sheet.draw_road(edit frame, level, road, ("·", ":"), muted)
    }

    for stop in sheet.stops {
      frame.put(column_of(stop) - sheet.left, row_of(stop) - sheet.top, label(level, stop), strong)
    }
  })
}

type Road { from: Stop, to: Stop, minutes: Int }

// `strokes` has the character for a road that runs across the map, and for one that runs down it.
fn Sheet.draw_road(
  self,
  edit frame: Frame,
  level: Level,
  road: Road,
  strokes: (Str, Str),
  style: Style,
) {
  first = Stop.all[min(Int(road.from), Int(road.to))]
  (column, row) = (column_of(first) - @left, row_of(first) - @top)
  if row_of(road.from) != row_of(road.to) {
    frame.put(column + 2, row + 1, "{strokes.1}{road.minutes}", style)
    return
  }

  taken = label(level, first).size + 1
  minutes = "{road.minutes}"
  spare = column_width - taken - 1 - minutes.size
  line = strokes.0.repeat(spare / 2) + minutes + strokes.0.repeat(spare - spare / 2)
  frame.put(column + taken, row, line, style)
}
