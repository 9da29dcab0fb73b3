// Each level's best, as `b` and the list of levels give it.
import extra/tui { Frame }
import ./autosave { Autosave, Outbox }
import ./keyboard { down, escape, right, up }
import ./levels
import ./player { EarlyLevel, Player, first_level_won, frame_after, screen_after, solution_keys }
import ./sample_timetables { timed }
import ./screen_model { words_of }
import ./timetable { Timetable }

with Autosave = Outbox(none)  // as with --no-save

// The words on each level's row of the list, which has to be open.
fn listed(frame: Frame) -> List<Text> {
  frame.text()
    .lines()
    .filter(line => line.contains(" routes, "))
    .map(line => words_of(line.split_text("│").list()[1]))
}

test "the list of levels shows awards, and opens any level" {
  expect screen_after(0, "{first_level_won}-{escape}").contains("★ 1. The 8 O'Clock")
  expect screen_after(0, "{escape}{down}{down}\r").contains("Dev and Elsa each need")
}

test "the list of levels keeps the best award, whichever came first" {
  expect screen_after(0, "{down}{down}10{up}43{escape}").contains("✓ 1. The 8 O'Clock")
  expect screen_after(0, "{down}{down}10{up}43--{escape}").contains("★ 1. The 8 O'Clock")
  expect screen_after(0, "{first_level_won}+{escape}").contains("★ 1. The 8 O'Clock")
  expect screen_after(0, "{first_level_won}{escape}").contains("  2. Top of the Hour")
}

test "the list of levels has the minutes of each best, and none for a level that wasn't won" {
  (keys, row) = each(
    ("", "1. The 8 O'Clock 2 routes, 1 resident"),
    ("{down}{down}10{up}43+", "✓ 1. The 8 O'Clock 2 routes, 1 resident 40 min"),
    (
      "{first_level_won}{each("", "+", "u", "r")}",
      "★ 1. The 8 O'Clock 2 routes, 1 resident 38 min",
    ),
  )
  rows = listed(frame_after(0, "{keys}{escape}"))
  expect rows[0] == row and not rows[1..].any(other => other.contains("min"))
  expect listed(frame_after(7, "{solution_keys(7)}{escape}"))[7]
    == "★ 8. Everyone 4 routes, 6 residents 362 min"
}

test "the whole game can be won from the keyboard" {
  var player = Player {}
  for level in 0..levels.all.size {
    expect player.press("\r{solution_keys(level)}").text().contains("★ Everyone makes it")
    _ = player.press("\r")
  }

  expect player.press("").text().contains("★ 8. Everyone")
  expect player.app.game.attempts.map(attempt => attempt.best)
    == levels.all.map(level => some(level.solution))
  expect listed(player.press("")).count(row => row.starts_with("★ ")) == 8
}

test "b brings the best back, as one edit with its own news and undo" {
  var player = Player.on_level(0)
  _ = player.press("{first_level_won}r")
  screen = player.press("b").text()
  expect player.state().timetable == timed(0, [[0], [41], [10], [30]])
  expect screen.contains("★ Everyone makes it, in a record 38 min!")
  expect screen.contains("\nAda gets to work 50 min sooner.\n")
  _ = player.press("u")
  expect player.state().timetable == levels.all[0].first_timetable()
  expect listed(player.press(escape))[0] == "★ 1. The 8 O'Clock 2 routes, 1 resident 38 min"
}

test "of two wins that tie, b brings back the earlier" {
  var player = Player.on_level(0)
  expect player.press("{down}{down}12{up}41").text().contains("40 min in all")
  expect player.press("43").text().contains("42 min in all")
  expect player.press("{down}10").text().contains("40 min in all")
  _ = player.press("b")
  expect player.state().timetable == timed(0, [[0], [41], [12], [30]])
}

test "b changes nothing on the screen of a level that was never won" {
  var player = Player.on_level(0)
  _ = player.press(first_level_won)
  player.app.game.open_level(7)
  before = player.press(each("", "+")).text()
  expect player.press("b").text() == before
}

// These keep a timetable near its level's solution, so that it often wins, loses and ties.
const keys_near_a_win: List<Text> = [up, down, right, "+", "+", "-", "u", "r", "s", "b", "1", "4"]

type KeyNearAWin = Size where it < keys_near_a_win.size

test "whatever is pressed, b and the list give the first of the quickest wins on the screen" (
  level: EarlyLevel,
  keys: [KeyNearAWin; 30],
) {
  set_time_limit(120s)
  var player = Player.on_level(level), start = levels.all[level].solution
  for edit service in start { service.back.departs += 1 }
  player.change_to(start)

  // The mark and minutes in the title bar at each win, and the timetable that it was about.
  var wins = List<(Text, Int, Timetable)>()
  for key in [Text()] + keys.map(key => keys_near_a_win[key]) {
    screen = player.press(key).text()
    title = screen.lines()[0].words().list()
    at = title.find_where(word => word == "✓" or word == "★") else continue
    minutes = title[at..].filter_map(word => word.to_int())[0]
    wins.push((title[at], minutes, player.state().timetable))
  }

  fewest = wins.map(win => win.1).min() else panic("it begins with a win")
  (mark, _, best) = wins.filter(win => win.1 == fewest)[0]
  row = listed(player.press(escape))[level]
  expect row.starts_with(mark) and row.ends_with(" {fewest} min")
  _ = player.press("{escape}b")
  expect player.state().timetable == best
}
