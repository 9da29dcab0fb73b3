// Times of day, and the minutes past the hour on which a timetable repeats.

pub const hour = 60

pub type Minute = Int where 0 <= it < hour

// Minutes since midnight. It keeps counting through the next midnight.
pub type Time = Int

pub fn minute_of(time: Time) -> Minute { time.floor_mod(hour) }

// Writes just the minutes past the hour, as a timetable does.
pub fn minute_text(time: Time) -> Text { ":{minute_of(time).zero_pad(2)}" }

expect minute_text(5) == ":05"
expect minute_text(60) == ":00"
expect minute_text(-1) == ":59"
