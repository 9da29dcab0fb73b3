// Timetables for the tests, written out or drawn at random.
import random
import ./clock { Minute }
import ./levels
import ./timetable { Direction, Timetable }

// Each row has a run's departure and then its waits, as the table does.
pub fn timed(level: Size, rows: [List<Minute>]) -> Timetable {
  var timetable = levels.all[level].solution
  for row, settings in rows {
    for stop, minutes in settings {
      timetable[row / 2].set(Direction.all[row % 2], stop, minutes)
    }
  }

  timetable
}

// Changes some numbers at random. Long holds make for the oddest journeys, so they come up often.
pub fn scrambled(take timetable: Timetable, changes: Size, edit rng: random.Rng) -> Timetable {
  for _ in 0..changes {
    edit service = timetable[rng.below(timetable.size)]
    stop = rng.below(service.route.drives.size)
    minutes: Minute = if stop > 0 and rng.below(3) == 0 { 59 } else { rng.below(60) }
    service.set(Direction.all[rng.below(2)], stop, minutes)
  }

  timetable
}
