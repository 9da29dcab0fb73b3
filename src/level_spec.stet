// The rules for a resident's trip, in terms of the timetable and not of the planner's search.
part of level

// Says whether the town's buses and footpaths can take someone along these legs.
spec fn is_way(
  legs: [Leg],
  timetable: [Service],
  paths: [Footpath],
  start: Position,
  to: Stop,
) -> Bool {
  connects(start, legs)
    and stop_after(start, legs) == to
    and every leg in legs { network.is_in_town(leg.link, timetable, paths) }
}

// The trip can be made, no other way arrives sooner, and none arrives as soon with fewer legs.
spec fn is_best(
  trip: Trip,
  timetable: [Service],
  paths: [Footpath],
  from: Stop,
  to: Stop,
  window: Window,
) -> Bool {
  start = Position { stop: from, time: window.ready }
  legs = trip.journey.legs
  arrives = trip.journey.end.time
  trip.from == from
    and trip.to == to
    and trip.window == window
    and is_way(legs, timetable, paths, start, to)
    and arrives == time_after(start, legs)
    and every other: List<Leg> {
      if is_way(other, timetable, paths, start, to) {
        arrives < time_after(start, other)
          or (arrives == time_after(start, other) and legs.size <= other.size)
      }
    }
}

spec fn minutes_from_ready(trip: Trip) -> Int { trip.journey.end.time - trip.window.ready }

spec fn can_be_on_time(
  timetable: [Service],
  paths: [Footpath],
  from: Stop,
  to: Stop,
  window: Window,
) -> Bool {
  start = Position { stop: from, time: window.ready }
  any legs: List<Leg> {
    is_way(legs, timetable, paths, start, to) and time_after(start, legs) <= window.due
  }
}

spec fn can_all_be_on_time(level: Level, timetable: [Service]) -> Bool {
  every resident in level.residents {
    can_be_on_time(timetable, level.footpaths, resident.home, resident.work, resident.morning)
      and can_be_on_time(timetable, level.footpaths, resident.work, resident.home, resident.evening)
  }
}

spec fn start_of(trip: Trip) -> Position { Position { stop: trip.from, time: trip.window.ready } }

// The time to change buses just before this leg.
spec fn minutes_changing(legs: [Leg], at: Int) -> Int {
  is_change =
    1 <= at < legs.size and legs[at - 1].link.bus is not none and legs[at].link.bus is not none
  if is_change { legs[at - 1].link.to.change_minutes } else { 0 }
}

// When the traveler is ready for this leg, after the full time for any change.
spec fn ready_for(start: Position, legs: [Leg], at: Int) -> Int {
  if 0 <= at <= legs.size { time_after(start, legs[..at]) + minutes_changing(legs, at) } else { 0 }
}

// When a leg's bus reaches the stop. A walk has no bus to shelter in before it begins.
spec fn bus_comes(leg: Leg) -> Int {
  if leg.link.bus is some(bus) { leg.leaves - bus.stands } else { leg.leaves }
}

// The time on this leg's bus before it leaves, from when both it and the traveler are there.
spec fn minutes_boarded(start: Position, legs: [Leg], at: Int) -> Int {
  if not 0 <= at < legs.size { return 0 }
  legs[at].leaves - max(ready_for(start, legs, at), bus_comes(legs[at]))
}

spec fn held_on_the_way(leg: Leg) -> Int {
  if leg.link.bus is some(bus) { bus.held } else { 0 }
}

spec fn minutes_busy(start: Position, legs: [Leg]) -> Int {
  range_list(0, legs.size).sum(
    at => minutes_changing(legs, at) + minutes_boarded(start, legs, at) + legs[at].link.minutes
  )
}

spec fn minutes_on_the_move(legs: [Leg]) -> Int {
  range_list(0, legs.size)
    .sum(at => minutes_changing(legs, at) + legs[at].link.minutes - held_on_the_way(legs[at]))
}
