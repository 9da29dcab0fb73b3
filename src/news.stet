// Puts what an edit did to the residents into a sentence or two.
import ./level { Level, Trip }
import ./timetable { Timetable }

type Change { name: Text, place: Text, before: Trip, after: Trip }

fn Change.delay(self) -> Int { @after.arrives() - @before.arrives() }

// Names whoever gained the most, and whoever lost the most.
pub fn describe(level: Level, before: Timetable, after: Timetable) -> Text {
  changes = changes_between(level, before, after)
  var sentences = List<Text>()
  if changes.min_by(change => change.delay()) is some(best) and best.delay() < 0 {
    sentences.push("{best.name} gets {best.place} {-best.delay()} min sooner.")
  }

  if changes.min_by(change => -change.delay()) is some(worst) and worst.delay() > 0 {
    sentences.push(complaint(worst))
  }

  if sentences.is_empty() { "Nobody arrives any sooner or later." } else { sentences.join(" ") }
}

fn changes_between(level: Level, before: Timetable, after: Timetable) -> List<Change> {
  old_trips = level.trips(before)
  new_trips = level.trips(after)
  var changes = List<Change>()
  for at, resident in level.residents {
    for way, place in ["to work", "home"] {
      changes.push(Change {
        name: resident.name,
        place,
        before: old_trips[at][way],
        after: new_trips[at][way],
      })
    }
  }

  changes
}

fn complaint(change: Change) -> Text {
  Change { name, place, before, after } = change
  if after.minutes_in_rain() > before.minutes_in_rain() {
    "{name} now stands in the rain for {after.minutes_in_rain()} min."
  } else if minutes_held(after) > minutes_held(before) {
    "{name} now sits in a held bus for {minutes_held(after)} min."
  } else {
    "{name} gets {place} {change.delay()} min later."
  }
}

fn minutes_held(trip: Trip) -> Int { trip.journey.legs.sum(leg => leg.link.bus?.held else 0) }
