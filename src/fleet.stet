// How many buses a timetable needs. Each bus keeps to one route.
import ./clock { hour, next_time }
import ./timetable { Service, Timetable }

// The least time that a bus stands at each end of its route.
pub const turnaround = 3

// The minutes from when a bus sets off until it's back and ready to set off again.
pub fn round_trip(service: Service) -> Int {
  out = service.run(:out)
  back = service.run(:back)
  starts_back = next_time(back.timing.departs, from: out.arrives(out.last()) + turnaround)
  starts_back + back.duration() + turnaround - out.leaves(0)
}

pub fn buses_for(service: Service) -> Int {
  // There are enough buses to run the service, and no fewer would do.
  claim any hours_later: Int { can_run(service, result, hours_later) }
  claim every other: Int {
    every hours_later: Int {
      if can_run(service, other, hours_later) { result <= other }
    }
  }

  buses = round_trip(service).ceil_div(hour)
  spec turned = service.out.departs + service.route.drives.sum() + service.out.waits.sum() + 3
  prove can_run(service, buses, (turned - service.back.departs).ceil_div(60))
  buses
}

// With `buses` taking turns, each one goes out again after that many hours. This says whether it
// can fit in the run back that's `hours_later` than the timetable's, and turn around at both ends.
spec fn can_run(service: Service, buses: Int, hours_later: Int) -> Bool {
  driving = service.route.drives.sum()
  reaches_end = service.out.departs + driving + service.out.waits.sum()
  starts_back = service.back.departs + 60 * hours_later
  reaches_start = starts_back + driving + service.back.waits.sum()
  reaches_end + 3 <= starts_back and reaches_start + 3 <= service.out.departs + 60 * buses
}

pub fn buses_needed(timetable: Timetable) -> Int { timetable.sum(service => buses_for(service)) }
