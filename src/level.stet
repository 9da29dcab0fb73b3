// A level's residents, how they fare on a timetable, and whether that wins.
part level_spec

import ./clock { Minute, Time, minute_of }
import ./fleet
import ./network
import ./planner {
  Journey, Leg, Link, Position, connects, earliest_journey, stop_after, time_after,
}
import ./timetable { Service, Timetable, Timing }
import ./town { Footpath, Stop }

// When someone is at their first stop, and the latest that they may reach their last.
pub data Window { ready: Time, due: Time }

pub data Resident {
  name: Text,
  job: Text,
  home: Stop,
  work: Stop,
  morning: Window,
  evening: Window,
}

pub data Level {
  title: Text,
  briefing: Text,
  buses: Int,
  footpaths: List<Footpath> = [],
  residents: List<Resident>,
  // The quickest winning timetable that's known. It also says what the level's routes are.
  solution: Timetable,
}

// Every bus goes out on the hour and comes back on the half hour, or as soon after as it can. None
// waits.
pub fn Level.first_timetable(self) -> Timetable {
  @solution.map(service => {
    waits: List<Minute> = service.out.waits.map(_ => 0)
    returns = minute_of(max(service.route.drives.sum() + fleet.turnaround, 30))
    Service {
      ..service,
      out: Timing { departs: 0, waits },
      back: Timing { departs: returns, waits },
    }
  })
}

// A journey that a resident has to make, and the one that they find.
pub data Trip { from: Stop, to: Stop, window: Window, journey: Journey }

pub fn Trip.arrives(self) -> Time { @journey.end.time }
pub fn Trip.minutes(self) -> Int { @arrives() - @window.ready }
pub fn Trip.is_on_time(self) -> Bool { @arrives() <= @window.due }

// The time before a leg: walking from the last bus, standing at the stop until the next one comes,
// and then sitting on it until it leaves.
pub data Gap { changing: Int, in_rain: Int, aboard: Int }

pub fn Trip.gap_before(self, leg: Size) -> Gap {
  // The three parts fill the time until the leg, and only going from bus to bus is a change.
  claim result.changing == minutes_changing(@journey.legs, leg)
  claim result.aboard == minutes_boarded(start_of(self), @journey.legs, leg)
  claim ready_for(start_of(self), @journey.legs, leg) + result.in_rain + result.aboard
    == @journey.legs[leg].leaves

  // Nobody is shown boarding or leaving before they're ready.
  claim if connects(start_of(self), @journey.legs) { result.in_rain >= 0 and result.aboard >= 0 }

  // Nobody stands in the rain beside their bus, or sits on one that hasn't come.
  claim every minute in ready_for(start_of(self), @journey.legs, leg)..@journey.legs[leg].leaves {
    is_in_rain = minute < ready_for(start_of(self), @journey.legs, leg) + result.in_rain
    is_in_rain == (minute < bus_comes(@journey.legs[leg]))
  }

  legs = @journey.legs
  from = if leg == 0 { Position { stop: @from, time: @window.ready } } else { legs[leg - 1].end() }
  ready = if legs[leg].link.bus is none { from.time } else { from.can_board() }
  waiting = legs[leg].leaves - ready
  aboard = min(waiting, legs[leg].link.bus?.stands else 0)
  Gap { changing: ready - from.time, in_rain: waiting - aboard, aboard }
}

pub fn Trip.minutes_in_rain(self) -> Int {
  // It's every minute of the trip that isn't spent aboard, on a footpath or changing buses.
  claim result
    == time_after(start_of(self), @journey.legs)
      - @window.ready
      - minutes_busy(start_of(self), @journey.legs)

  List.filled_by(@journey.legs.size, leg => @gap_before(leg).in_rain).sum()
}

// The minutes on a leg's bus while it stands at a stop: before it leaves, and then on the way.
pub fn Trip.minutes_held_on(self, leg: Size) -> Int {
  claim result
    == minutes_boarded(start_of(self), @journey.legs, leg) + held_on_the_way(@journey.legs[leg])

  @gap_before(leg).aboard + (@journey.legs[leg].link.bus?.held else 0)
}

pub fn Trip.minutes_held(self) -> Int {
  // Each minute of the trip is counted once: as held, as rain, or as changing, driving or walking.
  claim result + @minutes_in_rain() + minutes_on_the_move(@journey.legs)
    == time_after(start_of(self), @journey.legs) - @window.ready

  List.filled_by(@journey.legs.size, leg => @minutes_held_on(leg)).sum()
}

fn plan_trip(links: [Link], from: Stop, to: Stop, window: Window) -> Trip {
  journey = earliest_journey(links, Position { stop: from, time: window.ready }, to)
    else panic("a level's routes join every resident's home to their work")
  Trip { from, to, window, journey }
}

// A resident's two trips.
pub data Day { to_work: Trip, home_again: Trip }

pub type Commute = to_work | home_again

// Names one of a level's trips, whatever the timetable. `resident` is a position in its list.
pub data TripId { resident: Size, commute: Commute }

// `days` is what `Level.trips` returned.
pub fn trip_in(days: [Day], id: TripId) -> read Trip {
  match id.commute {
    :to_work => days[id.resident].to_work
    :home_again => days[id.resident].home_again
  }
}

// Lists the trips as the table of residents does, row by row.
pub fn Level.trip_ids(self) -> List<TripId> {
  claim every id: TripId { result.has(id) == (id.resident < @residents.size) }

  var ids = List<TripId>()
  for resident in 0..@residents.size {
    ids.push(TripId { resident, commute: :to_work })
    ids.push(TripId { resident, commute: :home_again })
  }

  ids
}

// Returns each resident's day.
pub fn Level.trips(self, timetable: Timetable) -> List<Day> {
  // Each is the best journey that this timetable and the level's footpaths allow.
  claim result.size == @residents.size
  claim every at, resident in @residents {
    is_best(
      result[at].to_work,
      timetable,
      @footpaths,
      resident.home,
      resident.work,
      resident.morning,
    )
      and is_best(
        result[at].home_again,
        timetable,
        @footpaths,
        resident.work,
        resident.home,
        resident.evening,
      )
  }

  links = network.links(timetable, @footpaths)
  @residents.map(resident => Day {
    to_work: plan_trip(links, resident.home, resident.work, resident.morning),
    home_again: plan_trip(links, resident.work, resident.home, resident.evening),
  })
}

pub fn Level.total_minutes(self, timetable: Timetable) -> Int {
  claim result == @trips(timetable)
    .sum(day => minutes_from_ready(day.to_work) + minutes_from_ready(day.home_again))

  @trips(timetable).sum(day => day.to_work.minutes() + day.home_again.minutes())
}

// The total that earns a star.
pub fn Level.record(self) -> Int { @total_minutes(@solution) }

pub fn Level.is_won_by(self, timetable: Timetable) -> Bool {
  claim result
    == (timetable.sum(service => fleet.buses_for(service)) <= @buses
      and can_all_be_on_time(self, timetable))

  fleet.buses_needed(timetable) <= @buses
    and @trips(timetable).all(day => day.to_work.is_on_time() and day.home_again.is_on_time())
}

// From worst to best.
pub type Award = nothing | tick | star

pub fn Level.award(self, timetable: Timetable) -> Award {
  // A level is won exactly when there are enough buses, and everyone has a way to be on time.
  claim (result is not :nothing)
    == (timetable.sum(service => fleet.buses_for(service)) <= @buses
      and can_all_be_on_time(self, timetable))

  // A win earns a star exactly when it takes no more minutes than the level's own solution.
  claim if result is not :nothing {
    (result is :star) == (@total_minutes(timetable) <= @total_minutes(@solution))
  }

  if not @is_won_by(timetable) { return :nothing }
  if @total_minutes(timetable) <= @record() { :star } else { :tick }
}
