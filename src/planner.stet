// Finds the earliest-arriving journey between two stops.
part planner_spec

import ./clock { Minute, Time, next_time }
import ./town { Line, Stop, TravelMinutes }

// `stands` is how long the bus is at the ride's first stop before it leaves, and `held` is how much
// of the ride is spent waiting at stops on the way.
pub data Bus { line: Line, leaves: Minute, stands: Minute = 0, held: Int = 0 }

// A way to get between two stops without changing: an hourly ride, or a walk if there's no bus.
pub data Link { from: Stop, to: Stop, minutes: TravelMinutes, bus: Bus? = none }

pub data Leg { link: Link, leaves: Time }

pub fn Leg.arrives(self) -> Time { @leaves + @link.minutes }

// Where a traveler is, and since when.
pub data Position { stop: Stop, time: Time, is_off_bus: Bool = false }

// When the traveler can be at the door of a bus at this stop.
pub fn Position.can_board(self) -> Time {
  @time + if @is_off_bus { @stop.change_minutes } else { 0 }
}

// Says whether being here is at least as good as being at `other`, for any journey onward.
fn Position.is_as_good_as(self, other: Position) -> Bool {
  @stop == other.stop and @time <= other.time and (other.is_off_bus or not @is_off_bus)
}

pub data Journey { legs: List<Leg>, end: Position }

fn first_leg_on(link: Link, from: Position) -> Leg {
  leaves = if link.bus is some(bus) { next_time(bus.leaves, from.can_board()) } else { from.time }
  Leg { link, leaves }
}

pub fn Leg.end(self) -> Position {
  Position { stop: @link.to, time: @arrives(), is_off_bus: @link.bus is not none }
}

pub fn earliest_journey(links: [Link], start: Position, destination: Stop) -> Journey? {
  // The journey can really be made, and it ends where and when it says.
  claim if result is some(journey) {
    is_possible(links, start, journey.legs)
      and journey.end.stop == destination
      and stop_after(start, journey.legs) == destination
      and time_after(start, journey.legs) == journey.end.time
  }

  // If there's any way to get there, a journey is found, and it arrives no later.
  claim every other: List<Leg> {
    if is_possible(links, start, other) and stop_after(start, other) == destination {
      result is some(journey) and journey.end.time <= time_after(start, other)
    }
  }

  // Of journeys that arrive together, it's one with the fewest legs.
  claim every other: List<Leg> {
    if is_possible(links, start, other) and stop_after(start, other) == destination {
      result is some(journey)
        and if journey.end.time == time_after(start, other) { journey.legs.size <= other.size }
    }
  }

  found = useful_journeys(links, start)
  prove every other: List<Leg> {
    if is_possible(links, start, other) { is_matched(found, start, other) }
  } by {
    // Once no single link improves on what's found, no journey of any length does.
    nothing_is_better(links, start, found, other)
  }

  found.filter(journey => journey.end.stop == destination).min_by(journey => journey.end.time)
}

// A breadth-first search, which keeps a journey unless one that it already has ends as well.
fn useful_journeys(links: [Link], start: Position) -> List<Journey> {
  claim result.size > 0 and result[0].end == start and result[0].legs.is_empty()
  claim is_shortest_first(result)
  claim every journey in result { is_truthful(links, start, journey) }
  claim every journey in result { is_extended(result, journey, links) }

  var found: List<Journey> = [Journey { legs: [], end: start }], extended: Size = 0
  while extended < found.size {
    // Every link has been tried from the journeys before this one.
    invariant every at in 0..extended { is_extended(found, found[at], links) }

    // A journey is only ever dropped for one that has no more legs.
    invariant if extended < found.size {
      every each in found { each.legs.size <= found[extended].legs.size + 1 }
    }

    journey = found[extended]
    for done, link in links {
      invariant is_extended(found, journey, links[..done])
      invariant is_shortest_first(found)
      invariant every each in found { each.legs.size <= journey.legs.size + 1 }

      if link.from != journey.end.stop { continue }
      leg = first_leg_on(link, journey.end)
      end = leg.end()
      if not found.any(other => other.end.is_as_good_as(end)) {
        found.push(Journey { legs: journey.legs + [leg], end })
      }
    }

    extended += 1
  }

  found
}
