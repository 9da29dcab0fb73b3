import ./fleet

test "every level is won by its own timetable, with the buses that it gives" {
  level = each(all)
  expect fleet.buses_needed(level.solution) <= level.buses
  expect level.award(level.solution) == :star
}

test "every level starts with enough buses, and with someone late" {
  level = each(all)
  expect fleet.buses_needed(level.first_timetable()) <= level.buses
  expect level.award(level.first_timetable()) == :nothing
}

test "arriving on the minute is on time, and the record earns a star" {
  var timetable = first_change.solution
  expect first_change.record() == 38
  timetable[1].out.departs = 16  // Ada is due at 8:25, and the ride takes 9 minutes.
  expect first_change.award(timetable) == :tick
  timetable[1].out.departs = 17
  expect first_change.award(timetable) == :nothing
}

test "being late home loses, as being late to work does" {
  var timetable = first_change.solution
  timetable[0].back.departs = 47
  expect first_change.award(timetable) == :tick
  timetable[0].back.departs = 48
  expect first_change.award(timetable) == :nothing
}

test "everyone being on time doesn't win with too many buses" {
  expect Level { ..first_change, buses: 1 }.award(first_change.solution) == :nothing
}

test "Dev and Elsa can't both get to work unless a bus is held" {
  var timetable = hold_that_bus.first_timetable()
  for red in 0..60 {
    for blue in 0..60 {
      timetable[0].out.departs = red
      timetable[1].out.departs = blue
      days = hold_that_bus.trips(timetable)
      expect not (days[0].to_work.is_on_time() and days[1].to_work.is_on_time())
    }
  }
}

test "a later level's record is what a separate search found" {
  expect all[3..].map(level => level.record()) == [180, 180, 242, 310, 362]
}
