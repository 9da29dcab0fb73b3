// Puts what an edit did to the residents into a sentence or two.
import ./level { Commute, Day, Level, Trip, TripId, trip_in }
import ./timetable { Timetable }

type Change { name: Text, place: Text, before: Trip, after: Trip }

fn Change.delay(self) -> Int { @after.arrives() - @before.arrives() }

// Names whoever gained the most, and whoever lost the most.
pub fn describe(level: Level, before: Timetable, after: Timetable) -> Text {
  Headlines { gain, loss } = headlines(level, before, after)
  var sentences = List<Text>()
  if gain is some(best) {
    sentences.push("{best.name} gets {best.place} {-best.delay()} min sooner.")
  }

  if loss is some(worst) { sentences.push(complaint(worst)) }

  if sentences.is_empty() { "Nobody arrives any sooner or later." } else { sentences.join(" ") }
}

type Headlines { gain: Change?, loss: Change? }

fn headlines(level: Level, before: Timetable, after: Timetable) -> Headlines {
  spec old_days = level.trips(before)
  spec new_days = level.trips(after)

  // What's reported is a resident's own trip, and it really did get sooner, or later.
  claim if result.gain is some(gain) {
    is_real(gain, level, old_days, new_days) and delay_of(gain) < 0
  }

  claim if result.loss is some(loss) {
    is_real(loss, level, old_days, new_days) and delay_of(loss) > 0
  }

  // No trip gained or lost more than that. So if nothing is reported, no arrival changed.
  claim every id: TripId {
    if id.resident < level.residents.size {
      delay_of(result.gain)
        <= trip_of(new_days, id).journey.end.time - trip_of(old_days, id).journey.end.time
        <= delay_of(result.loss)
    }
  }

  changes = changes_between(level, before, after)
  Headlines {
    gain: changes.filter(change => change.delay() < 0).min_by(change => change.delay()),
    loss: changes.filter(change => change.delay() > 0).min_by(change => -change.delay()),
  }
}

fn changes_between(level: Level, before: Timetable, after: Timetable) -> List<Change> {
  claim result.size == level.trip_ids().size
  claim every at, id in level.trip_ids() {
    is_about(result[at], level, level.trips(before), level.trips(after), id)
  }

  old_days = level.trips(before)
  new_days = level.trips(after)
  level.trip_ids().map(id => Change {
    name: level.residents[id.resident].name,
    place: destination(id.commute),
    before: trip_in(old_days, id),
    after: trip_in(new_days, id),
  })
}

table destination(commute: Commute) -> Str {
  :to_work    => "to work"
  :home_again => "home"
}

fn complaint(change: Change) -> Text {
  Change { name, place, before, after } = change
  if after.minutes_in_rain() > before.minutes_in_rain() {
    "{name} now stands in the rain for {after.minutes_in_rain()} min."
  } else if after.minutes_held() > before.minutes_held() {
    "{name} now sits in a held bus for {after.minutes_held()} min."
  } else {
    "{name} gets {place} {change.delay()} min later."
  }
}

spec fn delay_of(reported: Change?) -> Int {
  change = reported else return 0
  change.after.journey.end.time - change.before.journey.end.time
}

spec fn trip_of(days: [Day], id: TripId) -> Trip {
  if id.commute is :to_work { days[id.resident].to_work } else { days[id.resident].home_again }
}

spec fn is_real(change: Change, level: Level, old_days: [Day], new_days: [Day]) -> Bool {
  any id: TripId { is_about(change, level, old_days, new_days, id) }
}

// Says whether `change` is about this trip.
spec fn is_about(
  change: Change,
  level: Level,
  old_days: [Day],
  new_days: [Day],
  id: TripId,
) -> Bool {
  id.resident < min(level.residents.size, min(old_days.size, new_days.size))
    and change.name == level.residents[id.resident].name
    and change.place == (if id.commute is :to_work { "to work" } else { "home" })
    and change.before == trip_of(old_days, id)
    and change.after == trip_of(new_days, id)
}
