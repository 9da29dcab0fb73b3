// A terminal of less than 80 by 24.
import extra/term_ui as ui
import ./autosave { Autosave, Outbox }
import ./clock { Minute }
import ./keyboard { escape }
import ./player {
  Columns, LevelIndex, OtherKey, Player, Rows, first_level_won, other_keys, solution_keys,
}
import ./screen_model { words_of }

with Autosave = Outbox(none)  // as with --no-save

test "it says so if the terminal is too small" {
  var player = Player.on_level(0)
  player.session.resize((79, 24))
  expect player.press("").text().contains("at least 80 columns by 24 rows")
}

test "the first briefing doesn't hide that the terminal is too small" {
  var player = Player { session: ui.Session.new((60, 12)) }
  expect player.press("").text().contains("at least 80 columns by 24 rows")
}

test "keys don't edit a timetable that can't be seen" {
  var player = Player.on_level(0)
  _ = player.press(first_level_won)
  player.session.resize((80, 23))
  _ = player.press("r")
  player.session.resize((80, 24))
  expect player.press("").text().contains("★ Everyone makes it")
}

test "q works in a terminal that's too small, and still asks first" {
  var player = Player.on_level(0)
  _ = player.press("+{each("", "m")}")
  player.session.resize((60, 12))
  expect player.press("q").text().contains("aren't saved")
  expect player.press("n").text().contains("at least 80 columns") and not player.session.has_quit()
  _ = player.press("qy")
  expect player.session.has_quit()
}

// These leave room for the request to make the terminal larger.
type TooFewColumns = Int where 20 <= it < 80
type TooFewRows = Int where 4 <= it < 24

test "a terminal that's too small just says so, and the game waits as it was" (
  level: LevelIndex,
  small: (TooFewColumns, TooFewRows),
  large: (Columns, Rows),
  keys: List<OtherKey>,
  minutes: Minute,
) {
  set_time_limit(120s)
  var player = Player.on_level(level)
  before = player.press("{solution_keys(level)}{each("", "m", "?", escape)}").text()
  player.session.resize(each(small, (small.0, large.1), (large.0, small.1)))
  pressed = keys.first_items(9).map(key => other_keys[key]).filter(key => key != "q")
  for key in pressed + ["{minutes}"] {
    expect words_of(player.press(key).text())
      == "Please make the terminal at least 80 columns by 24 rows."
  }

  player.session.resize((80, 24))
  expect player.press("").text() == before
}
