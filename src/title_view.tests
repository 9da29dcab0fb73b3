import ./clock { Minute }
import ./levels
import ./sample_timetables { timed }

// No timetable is known to beat a real level's record, so this level stores a slower one.
test "the title says whether a record is beaten, matched or missed" {
  level = Level { ..levels.all[0], solution: timed(0, [[0], [43], [10], [30]]) }
  (red_back, title) = each<(Minute, Str)>(
    (41, "★ Everyone makes it, in a new record of 38 min!"),
    (42, "★ Everyone makes it, in a new record of 39 min!"),
    (43, "★ Everyone makes it, in a record 40 min!"),
    (44, "✓ Everyone makes it! 41 min in all, ★ at 40"),
  )
  expect standing(level, timed(0, [[0], [red_back], [10], [30]])) == title
}
