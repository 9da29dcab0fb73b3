// Puts what an edit did to the residents into a sentence or two.
import ./level { Level, Trip }
import ./timetable { Timetable }

type Change { name: Text, place: Text, before: Trip, after: Trip }

fn Change.delay(self) -> Int { @after.arrives() - @before.arrives() }

// Names whoever gained the most, and whoever lost the most.
pub fn describe(level: Level, before: Timetable, after: Timetable) -> Text {
  Headlines { gain, loss } = headlines(level, before, after)
  var sentences = List<Text>()
  if gain is some(best) {
    sentences.push("{best.name} gets {best.place} {-best.delay()} min sooner.")
  }

  if loss is some(worst) { sentences.push(complaint(worst)) }

  if sentences.is_empty() { "Nobody arrives any sooner or later." } else { sentences.join(" ") }
}

type Headlines { gain: Change?, loss: Change? }

fn headlines(level: Level, before: Timetable, after: Timetable) -> Headlines {
  spec old_trips = level.trips(before)
  spec new_trips = level.trips(after)

  // What's reported is a resident's own trip, and it really did get sooner, or later.
  claim if result.gain is some(gain) {
    is_real(gain, level, old_trips, new_trips) and delay_of(gain) < 0
  }

  claim if result.loss is some(loss) {
    is_real(loss, level, old_trips, new_trips) and delay_of(loss) > 0
  }

  // No trip gained or lost more than that. So if nothing is reported, no arrival changed.
  claim every at in 0..level.residents.size {
    every way in 0..2 {
      delay_of(result.gain)
        <= new_trips[at][way].journey.end.time - old_trips[at][way].journey.end.time
        <= delay_of(result.loss)
    }
  }

  changes = changes_between(level, before, after)
  prove every at in 0..level.residents.size {
    every way in 0..2 {
      is_about(changes[at * 2 + way], level, old_trips, new_trips, at, way)
    }
  }

  Headlines {
    gain: changes.filter(change => change.delay() < 0).min_by(change => change.delay()),
    loss: changes.filter(change => change.delay() > 0).min_by(change => -change.delay()),
  }
}

fn changes_between(level: Level, before: Timetable, after: Timetable) -> List<Change> {
  claim result.size == level.residents.size * 2
  claim every i, change in result {
    is_about(change, level, level.trips(before), level.trips(after), i / 2, i % 2)
  }

  old_trips = level.trips(before)
  new_trips = level.trips(after)
  var changes = List<Change>()
  for at, resident in level.residents {
    invariant every i, change in changes {
      is_about(change, level, old_trips, new_trips, i / 2, i % 2)
    }

    for way, place in ["to work", "home"] {
      changes.push(Change {
        name: resident.name,
        place,
        before: old_trips[at][way],
        after: new_trips[at][way],
      })
    }
  }

  changes
}

fn complaint(change: Change) -> Text {
  Change { name, place, before, after } = change
  if after.minutes_in_rain() > before.minutes_in_rain() {
    "{name} now stands in the rain for {after.minutes_in_rain()} min."
  } else if after.minutes_held() > before.minutes_held() {
    "{name} now sits in a held bus for {after.minutes_held()} min."
  } else {
    "{name} gets {place} {change.delay()} min later."
  }
}

spec fn delay_of(reported: Change?) -> Int {
  change = reported else return 0
  change.after.journey.end.time - change.before.journey.end.time
}

spec fn is_real(
  change: Change,
  level: Level,
  old_trips: [[Trip; 2]],
  new_trips: [[Trip; 2]],
) -> Bool {
  any at in 0..level.residents.size {
    any way in 0..2 { is_about(change, level, old_trips, new_trips, at, way) }
  }
}

// Says whether `change` is this resident's trip to work, if `way` is 0, or their trip home.
spec fn is_about(
  change: Change,
  level: Level,
  old_trips: [[Trip; 2]],
  new_trips: [[Trip; 2]],
  at: Int,
  way: Int,
) -> Bool {
  0 <= at < min(level.residents.size, min(old_trips.size, new_trips.size))
    and 0 <= way < 2
    and change.name == level.residents[at].name
    and change.place == (if way == 0 { "to work" } else { "home" })
    and change.before == old_trips[at][way]
    and change.after == new_trips[at][way]
}
