// The levels, in order. Each one carries a timetable that wins it, which the tests replay.
import ./clock { Minute, hour }
import ./level { Level, Resident, Window }
import ./timetable { Service, Timing }
import ./town { Footpath, Line, Route, Stop, TravelMinutes }

pub const all: List<Level> = [
  first_change,
  top_of_the_hour,
  hold_that_bus,
  one_bus_each,
  the_footbridge,
  the_spare_bus,
  market_day,
  everyone,
]

// Each direction's minutes are its departure and then its waits.
fn service(
  line: Line,
  stops: [Stop],
  drives: [TravelMinutes],
  out: [Minute],
  back: [Minute],
) -> Service {
  Service {
    route: Route { line, stops, drives },
    out: Timing { departs: out[0], waits: out[1..] },
    back: Timing { departs: back[0], waits: back[1..] },
  }
}

fn resident(
  name: Str,
  job: Str,
  home: Stop,
  work: Stop,
  morning: Window,
  evening: Window,
) -> Resident {
  Resident { name, job, home, work, morning, evening }
}

// Sets off at this time, and is due `allowed` minutes later.
fn at(hours: Int, minutes: Minute, allowed: Int) -> Window {
  ready = hours * hour + minutes
  Window { ready, due: ready + allowed }
}

const footbridge = Footpath { from: :quay, to: :ferry, minutes: 5 }

const first_change = Level {
  title: "The 8 O'Clock",
  briefing: "Ada changes at Market on her way to the Quay and back, but each bus she needs has "
    + "just gone. Move the Blue bus out and the Red bus home so that she can catch them.",
  buses: 2,
  residents: [resident("Ada", "baker", :mill, :quay, at(8, 0, 25), at(17, 30, 25))],
  solution: [
    service(:red, [:mill, :market], [8], [0], [41]),
    service(:blue, [:market, :quay], [9], [10], [30]),
  ],
}

const top_of_the_hour = Level {
  title: "Top of the Hour",
  briefing: "Bo and Cyd travel in opposite directions and share the same buses. The timetable "
    + "repeats, so a bus that gets in at :59 can meet one that leaves at :01.",
  buses: 2,
  residents: [
    resident("Bo", "teacher", :farm, :school, at(7, 50, 25), at(17, 25, 20)),
    resident("Cyd", "shepherd", :school, :farm, at(8, 20, 25), at(16, 45, 25)),
  ],
  solution: [
    service(:red, [:farm, :church], [9], [50], [34]),
    service(:blue, [:church, :school], [7], [1], [25]),
  ],
}

const hold_that_bus = Level {
  title: "Hold That Bus",
  briefing: "Dev and Elsa each need the bus that the other is on, and it takes two minutes to "
    + "cross Market. Hold a bus there to let them swap. Flo just wants it to get going.",
  buses: 2,
  residents: [
    resident("Dev", "fishmonger", :mill, :quay, at(7, 15, 25), at(16, 45, 25)),
    resident("Elsa", "surveyor", :church, :bridge, at(8, 15, 20), at(17, 50, 20)),
    resident("Flo", "miller", :bridge, :mill, at(6, 50, 15), at(16, 15, 20)),
  ],
  solution: [
    service(:red, [:mill, :market, :bridge], [8, 6], [15, 2], [50, 0]),
    service(:blue, [:church, :market, :quay], [8, 9], [15, 2], [45, 4]),
  ],
}

const one_bus_each = Level {
  title: "One Bus Each",
  briefing: "A bus has to get out, get back and turn around at both ends within the hour, or "
    + "its route needs a second one. Red has only 2 minutes to spare, and Blue has 8.",
  buses: 2,
  residents: [
    resident("Gus", "nurse", :quay, :clinic, at(6, 55, 35), at(15, 30, 30)),
    resident("Hana", "cheesemaker", :market, :farm, at(7, 10, 20), at(16, 30, 20)),
    resident("Ivo", "boatbuilder", :bridge, :quay, at(7, 35, 25), at(16, 55, 25)),
    resident("Jo", "bookkeeper", :church, :mill, at(8, 40, 20), at(17, 55, 25)),
  ],
  solution: [
    service(:red, [:farm, :church, :market, :quay], [9, 8, 9], [31, 0, 0], [0, 2, 0]),
    service(:blue, [:mill, :market, :bridge, :clinic], [8, 6, 9], [1, 2, 0], [31, 0, 4]),
  ],
}

const the_footbridge = Level {
  title: "The Footbridge",
  briefing: "The new footbridge joins Quay and Ferry in 5 minutes. People will cross it "
    + "whenever that gets them there sooner, whatever you had in mind.",
  buses: 3,
  footpaths: [footbridge],
  residents: [
    resident("Kit", "mechanic", :beach, :depot, at(7, 5, 30), at(16, 35, 30)),
    resident("Lena", "deckhand", :market, :ferry, at(6, 5, 20), at(14, 50, 20)),
    resident("Milo", "caretaker", :quay, :school, at(7, 10, 25), at(17, 35, 25)),
    resident("Nia", "joiner", :quay, :mill, at(7, 55, 30), at(16, 50, 30)),
  ],
  solution: [
    service(:red, [:depot, :quay, :market], [11, 9], [38, 6], [7, 2]),
    service(:blue, [:school, :bridge, :ferry, :beach], [8, 10, 8], [36, 0, 0], [5, 2, 0]),
    service(:green, [:mill, :market, :bridge], [8, 6], [50, 0], [7, 0]),
  ],
}

const the_spare_bus = Level {
  title: "The Spare Bus",
  briefing: "Three routes make a triangle, and the depot has found a fourth bus. Only one route "
    + "can have it, so decide whose round trip may run past the hour.",
  buses: 4,
  residents: [
    resident("Omar", "vet", :market, :farm, at(7, 30, 30), at(17, 30, 25)),
    resident("Pia", "weaver", :quay, :mill, at(8, 25, 20), at(16, 45, 25)),
    resident("Quin", "cook", :quay, :school, at(7, 20, 35), at(14, 35, 35)),
    resident("Rosa", "beekeeper", :church, :abbey, at(8, 40, 25), at(17, 25, 25)),
    resident("Sam", "tollkeeper", :farm, :bridge, at(6, 35, 30), at(15, 25, 35)),
  ],
  solution: [
    service(:red, [:farm, :church, :school, :abbey], [9, 7, 10], [35, 0, 0], [25, 0, 2]),
    service(:blue, [:church, :market, :quay], [8, 9], [46, 3], [25, 0]),
    service(:green, [:mill, :market, :bridge, :school], [8, 6, 8], [47, 1, 0], [18, 0, 4]),
  ],
}

const market_day = Level {
  title: "Market Day",
  briefing: "Half the town is on the move, and the spare bus is in the workshop. Every minute "
    + "that you spend waiting at one stop is a minute that you can't spend at another.",
  buses: 3,
  footpaths: [footbridge],
  residents: [
    resident("Tess", "picker", :ferry, :farm, at(6, 30, 35), at(16, 5, 35)),
    resident("Umar", "drover", :mill, :farm, at(6, 35, 35), at(17, 5, 30)),
    resident("Vera", "doctor", :quay, :clinic, at(7, 35, 35), at(18, 5, 35)),
    resident("Wes", "lifeguard", :bridge, :beach, at(9, 10, 25), at(18, 30, 25)),
    resident("Xan", "pilot", :market, :ferry, at(7, 25, 20), at(16, 30, 20)),
    resident("Yara", "librarian", :mill, :school, at(7, 35, 30), at(16, 0, 40)),
  ],
  solution: [
    service(:red, [:farm, :church, :market, :quay], [9, 8, 9], [6, 0, 2], [37, 0, 0]),
    service(:blue, [:mill, :market, :bridge, :clinic], [8, 6, 9], [36, 0, 4], [8, 0, 2]),
    service(:green, [:school, :bridge, :ferry, :beach], [8, 10, 8], [4, 0, 0], [33, 0, 2]),
  ],
}

const everyone = Level {
  title: "Everyone",
  briefing: "Four routes, five buses and the whole town. Red is too long for one bus, however "
    + "you time it. Old friends are counting on you.",
  buses: 5,
  footpaths: [footbridge],
  residents: [
    resident("Zed", "porter", :church, :clinic, at(6, 50, 30), at(15, 20, 35)),
    resident("Tess", "picker", :ferry, :farm, at(7, 0, 45), at(16, 40, 40)),
    resident("Arlo", "florist", :clinic, :market, at(7, 25, 20), at(17, 0, 25)),
    resident("Ada", "baker", :mill, :depot, at(5, 50, 40), at(14, 20, 35)),
    resident("Bea", "organist", :quay, :abbey, at(8, 30, 45), at(18, 10, 40)),
    resident("Cyd", "shepherd", :bridge, :farm, at(7, 10, 35), at(16, 40, 35)),
  ],
  solution: [
    service(:red, [:church, :market, :quay, :depot], [8, 9, 11], [53, 2, 0], [20, 0, 2]),
    service(:blue, [:mill, :market, :bridge, :clinic], [8, 6, 9], [53, 2, 0], [25, 0, 2]),
    service(:green, [:school, :bridge, :ferry, :beach], [8, 10, 8], [24, 0, 0], [53, 0, 0]),
    service(:gold, [:farm, :church, :school, :abbey], [9, 7, 10], [42, 1, 0], [12, 0, 0]),
  ],
}
