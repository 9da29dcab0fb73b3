// The levels, in order. Each one carries a timetable that wins it, which the tests replay.
import ./clock { Minute, hour }
import ./level { Level, Resident, Window }
import ./timetable { Service, Timing }
import ./town { Line, Route, Stop, TravelMinutes }

pub const all: List<Level> = [first_change, top_of_the_hour, hold_that_bus]

// Each direction's minutes are its departure and then its waits.
fn service(
  line: Line,
  stops: [Stop],
  drives: [TravelMinutes],
  out: [Minute],
  back: [Minute],
) -> Service {
  Service {
    route: Route { line, stops, drives },
    out: Timing { departs: out[0], waits: out[1..] },
    back: Timing { departs: back[0], waits: back[1..] },
  }
}

fn resident(
  name: Str,
  job: Str,
  home: Stop,
  work: Stop,
  morning: Window,
  evening: Window,
) -> Resident {
  Resident { name, job, home, work, morning, evening }
}

// Sets off at this time, and is due `allowed` minutes later.
fn at(hours: Int, minutes: Minute, allowed: Int) -> Window {
  ready = hours * hour + minutes
  Window { ready, due: ready + allowed }
}

const first_change = Level {
  title: "The 8 O'Clock",
  briefing: "Ada changes at Market on her way to the Quay and back, but each bus she needs has "
    + "just gone. Move the Blue bus out and the Red bus home so that she can catch them.",
  buses: 2,
  residents: [resident("Ada", "baker", :mill, :quay, at(8, 0, 25), at(17, 30, 25))],
  solution: [
    service(:red, [:mill, :market], [8], [0], [41]),
    service(:blue, [:market, :quay], [9], [10], [30]),
  ],
}

const top_of_the_hour = Level {
  title: "Top of the Hour",
  briefing: "Bo and Cyd travel in opposite directions and share the same buses. The timetable "
    + "repeats, so a bus that gets in at :59 can meet one that leaves at :01.",
  buses: 2,
  residents: [
    resident("Bo", "teacher", :farm, :school, at(7, 50, 25), at(17, 25, 20)),
    resident("Cyd", "shepherd", :school, :farm, at(8, 20, 25), at(16, 45, 25)),
  ],
  solution: [
    service(:red, [:farm, :church], [9], [50], [34]),
    service(:blue, [:church, :school], [7], [1], [25]),
  ],
}

const hold_that_bus = Level {
  title: "Hold That Bus",
  briefing: "Dev and Elsa each need the bus that the other is on, and it takes two minutes to "
    + "cross Market. Hold a bus there to let them swap. Flo just wants it to get going.",
  buses: 2,
  residents: [
    resident("Dev", "fishmonger", :mill, :quay, at(7, 15, 25), at(16, 45, 25)),
    resident("Elsa", "surveyor", :church, :bridge, at(8, 15, 20), at(17, 50, 20)),
    resident("Flo", "miller", :bridge, :mill, at(6, 50, 15), at(16, 15, 20)),
  ],
  solution: [
    service(:red, [:mill, :market, :bridge], [8, 6], [15, 2], [50, 0]),
    service(:blue, [:church, :market, :quay], [8, 9], [15, 2], [45, 4]),
  ],
}
