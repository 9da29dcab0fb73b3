// Where the parts of the board go, and that nothing is cut off at 80 by 24 or larger.
import extra/term_ui as ui
import ./autosave { Autosave, Outbox }
import ./clock { Minute }
import ./keyboard { down, escape }
import ./levels
import ./player { Player, frame_after, screen_after, solution_keys }
import ./sample_timetables { timed }
import ./screen_check { expect_true_screen }

with Autosave = Outbox(none)  // as with --no-save

test "the title bar is highlighted all the way across" {
  expect ui.highlighted_text(frame_after(0, "")).starts_with("1. The 8 O'Clock   ")
}

test "each heading of the table of residents begins in the column of its trip's times" {
  var player = Player {}
  rows = player.press("\r{down}{down}9").text().lines().map(row => Text(row))
  at = rows.find_where(row => row.starts_with("Residents")) else panic("there's no such table")
  expect rows[at..at + 3] == [
    "Residents ──────── To work ────────────────────── Home again ───────────────────",
    "Ada  Mill-Quay    ›08:00-08:25  53 late  ☂59   +9 17:30-17:55  43 late  ☂49",
    "",
  ]
}

test "the map is on the screen if there's room, and otherwise a key away" {
  var player = Player.on_level(7)
  expect not player.press("").text().contains("Market(2)")
  expect player.press("m").text().contains("Market(2)")
  player.session.resize((80, 40))
  expect player.press("\r").text().contains("Market(2)")
}

test "spare rows go to the map first, and then to blank rows between the board's parts" {
  var player = Player {}
  _ = player.press("\r{escape}{down.repeat(7)}\r\r")
  for rows in 24..=50 {
    player.session.resize((80, rows))
    screen = player.press("").text()
    (has_map, gaps) = match rows {
      24..=27 => (false, 0)
      28..=30 => (false, 3)
      31..=34 => (true, 0)
      else => (true, 4)
    }

    expect screen.contains("8. Everyone") and screen.contains("Market(2)") == has_map

    // The followed trip is the last part, and any rows below it are just left over.
    (above_trip, _) = screen.cut_text(", due at ")
    expect above_trip.lines().count(row => row.is_blank()) == gaps
  }
}

test "every level fits the smallest terminal" {
  level = each(0..levels.all.size)
  screen = screen_after(level, each("", solution_keys(level), "l59l59j59l59l59"))
  expect not screen.contains("…") and screen.contains("q quit")
}

test "every dialog fits the smallest terminal" {
  screen = screen_after(each(0..levels.all.size), each("m", "?", escape, "+q"))
  expect not screen.contains("…") and screen.contains("╰")
}

test "the widest row of a journey fits" {
  var player = Player.on_level(3)
  player.change_to(timed(3, [[16, 9, 0], [53, 0, 0], [38, 5, 59], [35, 17, 44]]))
  frame = player.press("")
  expect_true_screen(player.app.game, frame)
  expect frame.text().lines().any(line => line.ends_with("held aboard") and line.char_count() == 80)
}

fn Player.follow_every_trip_at_every_height(edit self) {
  for rows in 24..=45 {
    @session.resize((80, rows))
    @follow_every_trip()
  }
}

test "every level fits at every height, with the map and without it" {
  var player = Player.on_level(each(0..levels.all.size))
  _ = player.press("+")
  player.follow_every_trip_at_every_height()
}

// Ada goes right around the town, to catch the Red bus that's held at Quay.
const six_legs: List<List<Minute>> = [
  [38, 59, 59],
  [59, 41, 0],
  [46, 59, 0],
  [50, 4, 59],
  [30, 0, 59],
  [33, 0, 0],
  [9, 59, 0],
  [5, 59, 59],
]

// Bea's way to work.
const five_legs: List<List<Minute>> = [
  [38, 59, 59],
  [13, 41, 59],
  [46, 59, 0],
  [50, 4, 59],
  [30, 0, 59],
  [31, 0, 59],
  [9, 17, 0],
  [5, 51, 59],
]

test "the longest journeys fit at every height" {
  (rows, resident, legs) = each((six_legs, 3, 6), (five_legs, 4, 5))
  expect levels.all[7].trips(timed(7, rows))[resident].to_work.journey.legs.size == legs
  var player = Player.on_level(7)
  player.change_to(timed(7, rows))
  player.follow_every_trip_at_every_height()
}

test "legs that don't have a row each go two to a row" {
  var player = Player.on_level(7)
  player.change_to(timed(7, six_legs))
  screen = player.press("\t".repeat(6)).text()
  expect screen.lines()[18..21] == [
    "Blue  Mill   06:46 ▸ Market 06:54  ☂56  Red   Market 07:00 ▸ Church 07:08  ☂4",
    "Gold  Church 07:17 ▸ School 07:24       Green School 07:30 ▸ Ferry  07:48  ☂4",
    "Walk  Ferry  07:48 ▸ Quay   07:53       Red   Quay   07:53 ▸ Depot  08:04",
  ]
}
