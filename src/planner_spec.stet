// What a possible journey is, and why the search misses none. The rules here call nothing of the
// planner's, so that a slip there can't change them too.
part of planner

pub spec fn stop_after(start: Position, legs: [Leg]) -> Stop {
  if legs.last() is some(leg) { leg.link.to } else { start.stop }
}

pub spec fn time_after(start: Position, legs: [Leg]) -> Int {
  if legs.last() is some(leg) { leg.leaves + leg.link.minutes } else { start.time }
}

spec fn is_off_bus_after(start: Position, legs: [Leg]) -> Bool {
  if legs.last() is some(leg) { leg.link.bus is not none } else { start.is_off_bus }
}

spec fn is_possible(links: [Link], start: Position, legs: [Leg]) -> Bool {
  connects(start, legs) and every leg in legs { links.has(leg.link) }
}

// Each leg starts where the one before it ended, and no sooner. A bus leaves at its own minute of
// any hour, and getting to it from another bus takes the stop's time to change.
pub spec fn connects(start: Position, legs: [Leg]) -> Bool {
  leg = legs.last() else return true
  earlier = legs[..legs.size - 1]
  is_change = leg.link.bus is not none and is_off_bus_after(start, earlier)
  change_minutes = if is_change { leg.link.from.change_minutes } else { 0 }
  connects(start, earlier)
    and leg.link.from == stop_after(start, earlier)
    and leg.leaves >= time_after(start, earlier) + change_minutes
    and if leg.link.bus is some(bus) { leg.leaves.floor_mod(60) == bus.leaves } else { true }
}

// The rest is the proof.

spec fn is_truthful(links: [Link], start: Position, journey: Journey) -> Bool {
  is_possible(links, start, journey.legs)
    and journey.end.stop == stop_after(start, journey.legs)
    and journey.end.time == time_after(start, journey.legs)
    and journey.end.is_off_bus == is_off_bus_after(start, journey.legs)
}

spec fn is_shortest_first(found: [Journey]) -> Bool {
  every later in 0..found.size {
    every earlier in 0..later { found[earlier].legs.size <= found[later].legs.size }
  }
}

spec fn has_as_good(found: [Journey], stop: Stop, time: Int, is_off_bus: Bool, legs: Int) -> Bool {
  any journey in found {
    journey.end.stop == stop
      and journey.end.time <= time
      and (is_off_bus or not journey.end.is_off_bus)
      and journey.legs.size <= legs
  }
}

spec fn soonest_arrival(from: Position, link: Link) -> Int {
  bus = link.bus else return from.time + link.minutes
  at_door = from.time + if from.is_off_bus { from.stop.change_minutes } else { 0 }
  at_door + (bus.leaves - at_door).floor_mod(60) + link.minutes
}

// No single link after this journey improves on what has been found.
spec fn is_extended(found: [Journey], journey: Journey, links: [Link]) -> Bool {
  every link in links {
    if link.from == journey.end.stop {
      has_as_good(
        found,
        link.to,
        soonest_arrival(journey.end, link),
        link.bus is not none,
        journey.legs.size + 1,
      )
    }
  }
}

spec fn is_matched(found: [Journey], start: Position, legs: [Leg]) -> Bool {
  has_as_good(
    found,
    stop_after(start, legs),
    time_after(start, legs),
    is_off_bus_after(start, legs),
    legs.size,
  )
}

// By induction on the legs: something found ends as well as all but the last, and the search has
// tried that last link from there.
proof fn nothing_is_better(links: [Link], start: Position, found: [Journey], legs: [Leg]) {
  require found.size > 0 and found[0].end == start and found[0].legs.is_empty()
  require every journey in found { is_extended(found, journey, links) }

  claim if is_possible(links, start, legs) { is_matched(found, start, legs) }

  if legs.size > 0 {
    nothing_is_better(links, start, found, legs[..legs.size - 1])
  }
}
