// Times of day, and the minutes past the hour on which a timetable repeats.

pub const hour = 60

pub type Minute = Int where 0 <= it < hour

// Minutes since midnight. It keeps counting through the next midnight.
pub type Time = Int

pub fn minute_of(time: Time) -> Minute { time.floor_mod(hour) }

// The first time that the clock shows `minute`, at `from` or after it.
pub fn next_time(minute: Minute, from: Time) -> Time {
  claim from <= result < from + 60 and result.floor_mod(60) == minute

  from + minute_of(minute - from)
}

expect next_time(5, from: 65) == 65
expect next_time(5, from: 66) == 125

// Writes just the minutes past the hour, as a timetable does.
pub fn minute_text(time: Time) -> Text { ":{minute_of(time).zero_pad(2)}" }

expect minute_text(5) == ":05"
expect minute_text(60) == ":00"
expect minute_text(-1) == ":59"

pub fn time_text(time: Time) -> Text {
  "{time.floor_div(hour).floor_mod(24).zero_pad(2)}{minute_text(time)}"
}

expect time_text(7 * 60 + 5) == "07:05"
expect time_text(24 * 60 + 5) == "00:05"
