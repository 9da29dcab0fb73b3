// What's kept from one sitting to the next. It holds only what the player chose, so that routes,
// marks and minutes always come from the levels as they are now.
import json { Json }
import ./level { Level }
import ./timetable { Service, Timetable, Timing }

pub data Progress { open_level: Size, levels: List<LevelProgress> } where open_level < levels.size
pub Progress is Json { is_saved = true }

pub data LevelProgress { timetable: List<Times>, best: List<Times>? }

// A service without its route.
pub data Times { out: Timing, back: Timing }

pub fn times_of(timetable: Timetable) -> List<Times> {
  timetable.map(service => Times { out: service.out, back: service.back })
}

// Puts these times on a level's routes, or returns none if they don't fit.
pub fn fit(level: Level, times: [Times]) -> Timetable? {
  // A timetable for the level's own routes comes back just as it was.
  claim every timetable: Timetable {
    if has_routes_of(level, timetable) and times == times_of(timetable) { result == timetable }
  }

  if times.size != level.solution.size { return none }
  var timetable = List<Service>()
  for at, service in level.solution {
    Times { out, back } = times[at]
    waits = service.route.drives.size - 1
    if out.waits.size != waits or back.waits.size != waits { return none }
    timetable.push(Service { route: service.route, out, back })
  }

  timetable
}

spec fn has_routes_of(level: Level, timetable: [Service]) -> Bool {
  timetable.size == level.solution.size
    and every at, service in timetable { service.route == level.solution[at].route }
}
