import ./clock { Minute, Time }
import ./planner { Position, earliest_journey }
import ./timetable { Service, Timing }
import ./town { Route, Stop }

// These cross and share a road, so that there's often a choice of journeys.
const routes = [
  Route { line: :red, stops: [:farm, :church, :market, :quay], drives: [9, 1, 8] },
  Route { line: :blue, stops: [:mill, :market, :church, :school], drives: [7, 2, 30] },
  Route { line: :green, stops: [:school, :bridge, :ferry, :beach], drives: [4, 59, 6] },
]

const footpaths = [
  Footpath { from: :quay, to: :ferry, minutes: 5 },
  Footpath { from: :bridge, to: :market, minutes: 14 },
]

// For each run, its departure and its two waits.
type Settings = [[Minute; 3]; 6]

fn timetable_of(settings: Settings) -> Timetable {
  timings = settings.map(([departs, first, second]) => Timing { departs, waits: [first, second] })
  List.filled_by(3, at => Service {
    route: routes[at],
    out: timings[at * 2],
    back: timings[at * 2 + 1],
  })
}

fn arrival(settings: Settings, from: Stop, time: Time, to: Stop) -> Time? {
  earliest_journey(
    links(timetable_of(settings), footpaths),
    Position { stop: from, time },
    to,
  )?.end.time
}

// A model, which watches the town a minute at a time. Copies of the traveler take every bus and
// footpath that they can, and it returns when the first of them reaches each stop.
fn watch_the_town(settings: Settings, origin: Stop, start: Time) -> Map<Stop, Time> {
  var reached = Map.of_pairs([(origin, start)]), at_door = Map.of_pairs([(origin, start)])
  for now in start..start + 15 * 60 {
    for path in footpaths {
      for (from, to) in [(path.from, path.to), (path.to, path.from)] {
        if reached.get(from) == now {
          keep_earlier(edit reached, to, now + path.minutes)
          keep_earlier(edit at_door, to, now + path.minutes)
        }
      }
    }

    for run, minutes in settings {
      route = routes[run / 2]
      order = if run % 2 == 0 { [0, 1, 2, 3] } else { [3, 2, 1, 0] }
      for on in 0..3 {
        is_waiting = at_door.get(route.stops[order[on]]) is some(since) and since <= now
        var leaves = minutes[0]
        for step in 0..on {
          leaves += route.drives[min(order[step], order[step + 1])] + minutes[step + 1]
        }

        if not is_waiting or now % 60 != leaves % 60 { continue }
        var clock = now
        for step in on..3 {
          if step > on { clock += minutes[step] }
          clock += route.drives[min(order[step], order[step + 1])]
          stop = route.stops[order[step + 1]]
          keep_earlier(edit reached, stop, clock)
          keep_earlier(edit at_door, stop, clock + stop.change_minutes)
        }
      }
    }
  }

  reached
}

fn keep_earlier(edit times: Map<Stop, Time>, stop: Stop, time: Time) {
  times[stop] = min(times.get(stop) else time, time)
}

test "journeys arrive when a minute-by-minute model says" (
  settings: Settings,
  from: Stop,
  start: Minute,
) {
  reached = watch_the_town(settings, from, start)
  for to in Stop.all { expect arrival(settings, from, start, to) == reached.get(to) }
}

test "it makes no difference where the top of the hour falls" (
  settings: Settings,
  from: Stop,
  start: Minute,
  shift: u8,
) {
  var shifted = settings
  for edit run in shifted { run[0] = (run[0] + shift) % 60 }
  for to in Stop.all {
    expected = arrival(settings, from, start, to).map(time => time + shift)
    expect arrival(shifted, from, start + shift, to) == expected
  }
}

test "holding a bus helps someone who's changing, and delays someone who's aboard" {
  // Red reaches Market at :10, and Blue is there from :09.
  var settings: Settings = [[0, 0, 0], [0, 0, 0], [0, 0, 0], [37, 0, 0], [0, 0, 0], [0, 0, 0]]
  expect arrival(settings, :farm, 60, :mill) == 136
  expect arrival(settings, :school, 37, :mill) == 76
  settings[3][2] = 3
  expect arrival(settings, :farm, 60, :mill) == 79
  expect arrival(settings, :school, 37, :mill) == 79
}
