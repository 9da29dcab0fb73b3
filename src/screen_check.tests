// Holds a frame of the board to what src/screen_model.tests says it should show.
import extra/tui { Frame }
import ./game { Game }
import ./level { trip_in }
import ./screen_model { expected_rows, words_of }
import ./styles

// Compares every word of the board with the model's, apart from the map. Anything that was cut off
// or pushed off the screen is a difference too.
pub fn expect_true_screen(game: Game, frame: Frame) {
  rows = frame.text().lines().map(line => words_of(line)).filter(row => not row.is_empty())
  timetable_row = rows.find("Timetable Round trip") else panic("there's no timetable")
  title = rows[0].trim_prefix("{game.level_index + 1}. ")
  (level, editor) = (game.level(), game.editor())
  followed = game.followed()
  legs = trip_in(level.trips(editor.timetable), followed).journey.legs.size
  pairs_legs = legs > rows_for_legs(frame)
  expect [Text(title)] + rows[timetable_row..rows.size - 1]
    == expected_rows(level, editor.previous, editor.timetable, followed, pairs_legs)
  expect rows[rows.size - 1].ends_with("q quit")
  expect_true_colors(frame)
}

// In the table of residents, being late or delayed is red, and being in time or sooner is green.
fn expect_true_colors(frame: Frame) {
  for row in frame.runs() {
    for span in row {
      words = span.text.words().list()
      if span.style == styles.good {
        expect not words.any(word => word == "late" or word.starts_with("+"))
      } else {
        expect not words.has("early") and not span.text.contains("on time")
      }

      if words.has("late") { expect span.style == styles.bad }
      if span.style == styles.bad { expect not words.any(word => word.starts_with("-")) }
    }
  }
}

// They lie between the followed trip's heading and the two rows for the news and the keys.
fn rows_for_legs(frame: Frame) -> Int {
  heading = frame.text().lines().find_where(line => line.contains(", due at "))
    else panic("no trip is followed")
  frame.rows - heading - 3
}
