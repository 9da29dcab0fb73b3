// The minutes that the player chooses for each route, and the times at each stop that follow.
import ./clock { Minute, Time }
import ./town { Line, Route, Stop, TravelMinutes }

pub type Direction = out | back

// When a bus leaves its first stop, and how long it waits at each stop before its last.
pub data Timing { departs: Minute, waits: List<Minute> }

// A route with its times, which are the same every hour.
pub data Service { route: Route, out: Timing, back: Timing }
  where out.waits.size == route.drives.size - 1 and back.waits.size == route.drives.size - 1

pub type Timetable = List<Service>

// A service in one direction, with its stops in the order that the bus reaches them. Its times are
// those of the bus that sets off in the first hour of the day.
pub data Run { line: Line, stops: List<Stop>, drives: List<TravelMinutes>, timing: Timing }
  where stops.size == drives.size + 1 and timing.waits.size == drives.size - 1

pub fn Service.run(self, direction: Direction) -> Run {
  // The run back takes the same roads in the opposite order, on its own timing.
  claim result.line == @route.line
  claim result.timing == if direction is :out { @out } else { @back }
  claim is_in_order(result.stops, @route.stops, direction)
  claim is_in_order(result.drives, @route.drives, direction)

  Route { line, stops, drives } = @route
  match direction {
    :out => Run { line, stops, drives, timing: @out }
    :back => Run { line, stops: stops.reversed(), drives: drives.reversed(), timing: @back }
  }
}

spec fn is_in_order<T: Exact>(reached: [T], listed: [T], direction: Direction) -> Bool {
  reached.size == listed.size and every at, item in reached {
    item == listed[if direction is :out { at } else { listed.size - 1 - at }]
  }
}

// The number that the player chooses for a stop: the departure minute at a run's first stop, and
// the wait at a later one.
pub fn Service.setting(self, direction: Direction, stop: Size) -> Minute {
  timing = if direction is :out { @out } else { @back }
  if stop == 0 { timing.departs } else { timing.waits[stop - 1] }
}

pub fn Service.set(edit self, direction: Direction, stop: Size, minutes: Minute) {
  match (direction, stop) {
    (:out, 0) => @out.departs = minutes
    (:out, _) => @out.waits[stop - 1] = minutes
    (:back, 0) => @back.departs = minutes
    (:back, _) => @back.waits[stop - 1] = minutes
  }
}

// The position of the last stop.
pub fn Run.last(self) -> Size { @drives.size }

pub fn Run.leaves(self, stop: Size) -> Time {
  require stop < @last()

  @timing.departs + @drives[..stop].sum() + @timing.waits[..stop].sum()
}

pub fn Run.arrives(self, stop: Size) -> Time {
  require 1 <= stop <= @last()

  @leaves(stop - 1) + @drives[stop - 1]
}

pub fn Run.duration(self) -> Int { @arrives(@last()) - @leaves(0) }

// Holding a bus for longer at one stop delays the rest of its run by just that much, and nothing
// before it. This returns whether that was so, and is proved always to return true.
pub fn holding_delays_only_what_follows(
  service: Service,
  direction: Direction,
  held_at: Size,
  wait: Minute,
  stop: Size,
) -> Bool {
  require 1 <= held_at < service.route.drives.size and stop < service.route.drives.size

  claim result

  var held = service
  held.set(direction, held_at, wait)
  before = service.run(direction)
  after = held.run(direction)
  extra = wait - service.setting(direction, held_at)
  delay = if stop >= held_at { extra } else { 0 }
  after.leaves(stop) == before.leaves(stop) + delay
    and after.arrives(stop + 1) == before.arrives(stop + 1) + delay
}
