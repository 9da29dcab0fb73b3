// Shares out the terminal's rows among the parts of the board.
import ./level { Level }
import ./map_view

// The title bar, three headings, the news and the keys.
const fixed_rows = 6

// The title bar, the timetable, the residents and the followed trip. The map may be a fifth.
const fixed_parts = 4

// `has_gaps` puts a blank row between each part and the next. `leg_rows` is for the followed trip.
pub data Layout { has_map: Bool, has_gaps: Bool, leg_rows: Int }

// Spare rows go to the map, then to gaps, and then to the followed trip. This depends only on the
// level, so nothing jumps about during an edit.
pub fn Layout.new(level: Level, rows: Size) -> Layout {
  timetable_rows = level.solution.size * 2
  reserved = reserved_leg_rows(level)
  var spare = rows - fixed_rows - timetable_rows - level.residents.size - reserved

  map_rows = map_view.height(level) + 1  // with its heading
  has_map = spare >= map_rows
  if has_map { spare -= map_rows }

  parts = if has_map { fixed_parts + 1 } else { fixed_parts }
  gap_rows = parts - 1
  has_gaps = spare >= gap_rows
  if has_gaps { spare -= gap_rows }

  Layout { has_map, has_gaps, leg_rows: reserved + spare }
}

// The rows that neither the map nor the gaps may take: one for each route and each footpath. That
// isn't the most legs that a journey can have, since it may use a route twice. Level 8 reserves
// five, and a journey there can have six, which then go two to a row.
fn reserved_leg_rows(level: Level) -> Size { level.solution.size + level.footpaths.size }
