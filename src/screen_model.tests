// What the screen should say, worked out from the timetable's numbers. All that it takes from the
// game is where and when each leg begins and ends, which is proved to be the best way to go.
import ./level { Level, Trip, TripId }
import ./planner { Leg }
import ./timetable { Service, Timetable }
import ./town { Stop }

// A bus's stay at a stop.
data Call { stop: Stop, arrives: Int, leaves: Int }

// Says whether some hour's bus spends the minute from `time` standing at this stop.
fn Call.is_there(self, time: Int) -> Bool { (time - @arrives).floor_mod(60) < @leaves - @arrives }

fn calls(service: Service, is_out: Bool) -> List<Call> {
  timing = if is_out { service.out } else { service.back }
  last = service.route.drives.size
  var all = List<Call>(), now: Int = timing.departs
  for step in 0..=last {
    if step > 0 {
      now += service.route.drives[if is_out { step - 1 } else { last - step }]
    }

    arrives = now
    if 0 < step < last { now += timing.waits[step - 1] }
    stop = service.route.stops[if is_out { step } else { last - step }]
    all.push(Call { stop, arrives, leaves: now })
  }

  all
}

fn past_hour(time: Int) -> Text { ":{(time % 60).zero_pad(2)}" }
fn of_day(time: Int) -> Text { "{(time / 60 % 24).zero_pad(2)}{past_hour(time)}" }

// A leg, and how the minutes before it and during it are spent. `missed_by` is how long the bus
// before this one had been gone when the rider was ready.
data Stage {
  means: Text,
  changing: Int = 0,
  rain: Int = 0,
  held: Int = 0,
  missed_by: Int = 0,
  leg: Leg,
}

// Finds the bus that makes this leg, and has its rider come to the stop at `at_door`.
fn ride(timetable: Timetable, leg: Leg, at_door: Int) -> Stage {
  for service in timetable {
    for is_out in [true, false] {
      run = calls(service, is_out)
      on = run.find_where(call => call.stop == leg.link.from) else continue
      off = run.find_where(call => call.stop == leg.link.to) else continue
      if off < on { continue }

      // The rider takes the first bus that leaves, and is out in the rain only while it isn't
      // there.
      var now = at_door, rain = 0, held = 0
      while now % 60 != run[on].leaves % 60 {
        if run[on].is_there(now) { held += 1 } else { rain += 1 }
        now += 1
      }

      if now != leg.leaves or run[off].arrives - run[on].leaves != leg.link.minutes { continue }

      var missed_by = 1
      while (at_door - missed_by) % 60 != run[on].leaves % 60 { missed_by += 1 }
      held += run[on + 1..off].sum(call => call.leaves - call.arrives)
      return Stage { means: service.route.line.title, rain, held, missed_by, leg }
    }
  }

  panic("the next bus from {leg.link.from.title} doesn't make this leg")
}

// `late` is negative for someone who's early.
data Story { stages: List<Stage>, arrives: Int, late: Int }

fn story(timetable: Timetable, trip: Trip) -> Story {
  var stages = List<Stage>(), now = trip.window.ready, was_aboard = false
  for leg in trip.journey.legs {
    if leg.link.bus is none {
      stages.push(Stage { means: "Walk", leg })
    } else {
      changing = if was_aboard { leg.link.from.change_minutes } else { 0 }
      stages.push(Stage { ..ride(timetable, leg, now + changing), changing })
    }

    was_aboard = leg.link.bus is not none
    now = leg.leaves + leg.link.minutes
  }

  Story { stages, arrives: now, late: now - trip.window.due }
}

fn Story.rain(self) -> Int { @stages.sum(stage => stage.rain) }
fn Story.held(self) -> Int { @stages.sum(stage => stage.held) }

// Each resident's trip to work, and then their trip home.
fn stories(level: Level, timetable: Timetable) -> List<Story> {
  level.trips(timetable)
    .flat_map(day => [story(timetable, day.to_work), story(timetable, day.home_again)])
}

fn round_trip(service: Service) -> Int {
  var now = calls(service, is_out: true)[service.route.drives.size].arrives + 3
  while now % 60 != service.back.departs { now += 1 }
  now + service.route.drives.sum() + service.back.waits.sum() + 3 - service.out.departs
}

fn buses(service: Service) -> Int { (round_trip(service) + 59) / 60 }

fn total_minutes(level: Level, told: [Story]) -> Int {
  told.sum(story => story.arrives)
    - level.residents.sum(resident => resident.morning.ready + resident.evening.ready)
}

fn standing(level: Level, timetable: Timetable, told: [Story]) -> Text {
  on_time = told.count(story => story.late <= 0)
  needed = timetable.sum(service => buses(service))
  tally = "On time: {on_time} of {told.size}"
  if needed > level.buses { return "{tally} TOO MANY BUSES: {needed} of {level.buses}" }
  if on_time < told.size { return "{tally} Buses: {needed} of {level.buses}" }

  total = total_minutes(level, told)
  record = total_minutes(level, stories(level, level.solution))
  if total > record {
    return "✓ Everyone makes it! {total} min in all, ★ at {record}"
  }

  if total < record {
    return "★ Everyone makes it, in a new record of {total} min!"
  }

  "★ Everyone makes it, in a record {total} min!"
}

fn run_cells(run: [Call]) -> Text {
  List
    .filled_by(run.size, at => {
      Call { stop, arrives, leaves } = run[at]
      wait = if 0 < at < run.size - 1 { " +{leaves - arrives} {past_hour(leaves)}" } else { "" }
      "{stop.title} {past_hour(arrives)}{wait}"
    })
    .join(" ▸ ")
}

fn trip_cells(ready: Int, due: Int, now: Story, earlier: Story) -> Text {
  var cells = "{of_day(ready)}-{of_day(due)} "
  if now.late > 0 { cells.add("{now.late} late") }
  if now.late < 0 { cells.add("{-now.late} early") }
  if now.late == 0 { cells.add("on time") }
  if now.rain() > 0 { cells.add(" ☂{now.rain()}") }
  if now.arrives > earlier.arrives { cells.add(" +{now.arrives - earlier.arrives}") }
  if now.arrives < earlier.arrives { cells.add(" -{earlier.arrives - now.arrives}") }
  cells
}

fn leg_cells(stage: Stage) -> Text {
  Leg { link, leaves } = stage.leg
  "{stage.means} {link.from.title} {of_day(leaves)} ▸ {link.to.title} {of_day(leaves + link.minutes)}"
}

fn paired_row(stages: [Stage]) -> Text {
  stages
    .map(stage => leg_cells(stage) + if stage.rain > 0 { " ☂{stage.rain}" } else { "" })
    .join(" ")
}

fn leg_row(stage: Stage) -> Text {
  var row = leg_cells(stage)
  if stage.changing > 0 { row.add(" {stage.changing} to change") }
  if stage.rain > 0 { row.add(" ☂{stage.rain}") }
  if stage.rain > 30 { row.add(" missed by {stage.missed_by}") }
  if stage.held > 0 { row.add(" {stage.held} held aboard") }
  row
}

fn news(level: Level, earlier: [Story], told: [Story]) -> Text {
  var gain = "", loss = "", most_gained = 0, most_lost = 0
  for trip, now in told {
    name = level.residents[trip / 2].name
    gets = if trip % 2 == 0 { "{name} gets to work" } else { "{name} gets home" }
    later = now.arrives - earlier[trip].arrives
    if -later > most_gained {
      (most_gained, gain) = (-later, "{gets} {-later} min sooner.")
    }

    if later > most_lost {
      most_lost = later
      loss = if now.rain() > earlier[trip].rain() {
        "{name} now stands in the rain for {now.rain()} min."
      } else if now.held() > earlier[trip].held() {
        "{name} now sits in a held bus for {now.held()} min."
      } else {
        "{gets} {later} min later."
      }
    }
  }

  if most_gained + most_lost == 0 { "Nobody arrives any sooner or later." } else { "{gain} {loss}" }
}

// The words of each row from the timetable's heading down to the news, after the title bar's.
// `before` is the timetable before the last edit.
pub fn expected_rows(
  level: Level,
  before: Timetable?,
  timetable: Timetable,
  followed: TripId,
  pairs_legs: Bool,
) -> List<Text> {
  told = stories(level, timetable)
  earlier = stories(level, before else timetable)
  followed_story = followed.resident * 2 + if followed.commute is :to_work { 0 } else { 1 }
  var rows: List<Text> = [
    "{level.title} {standing(level, timetable, told)}",
    "Timetable Round trip",
  ]
  for service in timetable {
    out = run_cells(calls(service, is_out: true))
    back = run_cells(calls(service, is_out: false))
    rows.push("{service.route.line.title} {out} {round_trip(service)} min")
    rows.push("{back} {buses(service).with_noun("bus", "buses")}")
  }

  rows.push("Residents To work Home again")
  for at, resident in level.residents {
    var row = "{resident.name} {resident.home.title}-{resident.work.title}"
    for half, window in [resident.morning, resident.evening] {
      trip = at * 2 + half
      row.add(if trip == followed_story { " ›" } else { " " })
      row.add(trip_cells(window.ready, window.due, told[trip], earlier[trip]))
    }

    rows.push(row)
  }

  resident = level.residents[followed.resident]
  (from, to, window) = if followed.commute is :to_work {
    (resident.home, resident.work, resident.morning)
  } else {
    (resident.work, resident.home, resident.evening)
  }

  start = "at {from.title} from {of_day(window.ready)}"
  rows.push(
    "{resident.name} the {resident.job}: {start}, due at {to.title} by {of_day(window.due)}"
  )
  for stages in told[followed_story].stages.chunks(if pairs_legs { 2 } else { 1 }) {
    rows.push(if pairs_legs { paired_row(stages) } else { leg_row(stages[0]) })
  }

  if before is not none { rows.push(news(level, earlier, told)) }
  rows.map(row => words_of(row))
}

// Leaves out what's only layout. A mark or a long wait may touch the word before it.
pub fn words_of(row: Str) -> Text {
  row.replace("─", " ").replace("›", " ›").replace("+", " +").words().list().join(" ")
}
