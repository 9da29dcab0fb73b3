// Finds the earliest-arriving journey between two stops.
import ./clock { Minute, Time, next_time }
import ./town { Line, Stop, TravelMinutes }

pub data Bus { line: Line, leaves: Minute }

// A way to get between two stops without changing: an hourly ride, or a walk if there's no bus.
pub data Link { from: Stop, to: Stop, minutes: TravelMinutes, bus: Bus? = none }

pub data Leg { link: Link, leaves: Time }

pub fn Leg.arrives(self) -> Time { @leaves + @link.minutes }

// Where a traveler is, and since when.
pub data Position { stop: Stop, time: Time, is_off_bus: Bool = false }

// When the traveler can be at the door of a bus at this stop.
pub fn Position.can_board(self) -> Time {
  @time + if @is_off_bus { @stop.change_minutes } else { 0 }
}

// Says whether being here is at least as good as being at `other`, for any journey onward.
fn Position.is_as_good_as(self, other: Position) -> Bool {
  @stop == other.stop and @time <= other.time and (other.is_off_bus or not @is_off_bus)
}

pub data Journey { legs: List<Leg>, end: Position }

fn first_leg_on(link: Link, from: Position) -> Leg {
  leaves = if link.bus is some(bus) { next_time(bus.leaves, from.can_board()) } else { from.time }
  Leg { link, leaves }
}

pub fn Leg.end(self) -> Position {
  Position { stop: @link.to, time: @arrives(), is_off_bus: @link.bus is not none }
}

// Of journeys that arrive together, this chooses one with the fewest legs.
pub fn earliest_journey(links: [Link], start: Position, destination: Stop) -> Journey? {
  useful_journeys(links, start)
    .filter(journey => journey.end.stop == destination)
    .min_by(journey => journey.end.time)
}

// A breadth-first search, which keeps a journey unless one that it already has ends as well.
fn useful_journeys(links: [Link], start: Position) -> List<Journey> {
  var found: List<Journey> = [Journey { legs: [], end: start }], extended = 0
  while extended < found.size {
    journey = found[extended]
    for link in links {
      if link.from != journey.end.stop { continue }
      leg = first_leg_on(link, journey.end)
      end = leg.end()
      if not found.any(other => other.end.is_as_good_as(end)) {
        found.push(Journey { legs: journey.legs + [leg], end })
      }
    }

    extended += 1
  }

  found
}
