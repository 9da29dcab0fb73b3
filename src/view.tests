import io
import random
import ./autosave { Outbox }
import ./clock { Minute }
import ./keyboard { down, escape, right, up }
import ./levels
import ./player {
  LevelIndex, OtherKey, Player, first_level_won, frame_after, other_keys, screen_after,
  solution_keys,
}
import ./sample_timetables { scrambled, timed }
import ./screen_check { expect_true_screen }
import ./screen_model { words_of }

with Autosave = Outbox(none)  // as with --no-save. saving.tests has games that are saved.

test "the table has each direction's times at each stop" {
  screen = screen_after(2, "50{right}3")
  expect screen.contains("Red   Mill   :50 ▸ Market :58 +3 :01 ▸ Bridge :07")
  expect screen.contains("      Bridge :30 ▸ Market :36 +0 :36 ▸ Mill   :44")
}

test "a round trip that grows too long shows another bus" {
  before = screen_after(2, "{down}{right}13")
  expect before.contains("60 min") and before.contains("Buses: 2 of 2")
  after = screen_after(2, "{down}{right}14")
  expect after.contains("61 min") and after.contains("2 buses")
  expect after.contains("TOO MANY BUSES: 3 of 2")
}

test "each edit shows who's sooner, who's later and who's in the rain" {
  expect screen_after(0, "").contains("08:00-08:25  44 late  ☂50      17:30-17:55  43 late  ☂49")
  expect screen_after(0, "{down}{down}10").contains("08:00-08:25  6 early       -50 17:30")
  expect screen_after(0, "jj10kj-").contains("08:00-08:25  53 late  ☂59  +59 17:30")
  expect screen_after(0, "jj10kj-u").contains("08:00-08:25  6 early       -59 17:30")
  expect screen_after(0, "{down}{down}16").contains("08:00-08:25  on time   ☂6  -44 17:30")
}

test "each heading of the table of residents begins in the column of its trip's times" {
  var player = Player {}
  rows = player.press("\r{down}{down}9").text().lines().map(row => Text(row))
  at = rows.find_where(row => row.starts_with("Residents")) else panic("there's no such table")
  expect rows[at..at + 3] == [
    "Residents ──────── To work ────────────────────── Home again ───────────────────",
    "Ada  Mill-Quay    ›08:00-08:25  53 late  ☂59   +9 17:30-17:55  43 late  ☂49",
    "",
  ]
}

test "the title bar says when the level is won" {
  expect screen_after(0, "{down}{down}10").contains("On time: 1 of 2   Buses: 2 of 2")
  expect screen_after(0, "{down}{down}10{up}43")
    .contains("✓ Everyone makes it! 40 min in all, ★ at 38")
  expect screen_after(0, "{down}{down}10{up}41")
    .contains("★ Everyone makes it, in a record 38 min!")
}

// No timetable is known to beat a real level's record, so this level stores a slower one.
test "the title says whether a record is beaten, matched or missed" {
  level = Level { ..levels.all[0], solution: timed(0, [[0], [43], [10], [30]]) }
  (red_back, title) = each<(Minute, Str)>(
    (41, "★ Everyone makes it, in a new record of 38 min!"),
    (42, "★ Everyone makes it, in a new record of 39 min!"),
    (43, "★ Everyone makes it, in a record 40 min!"),
    (44, "✓ Everyone makes it! 41 min in all, ★ at 40"),
  )
  expect standing(level, timed(0, [[0], [red_back], [10], [30]])) == title
}

test "the followed trip shows how narrowly a bus was missed" {
  screen = screen_after(0, "{down}{down}9")
  expect screen.contains("Ada the baker: at Mill from 08:00, due at Quay by 08:25")
  expect screen.contains("Red   Mill   08:00 ▸ Market 08:08\n")
  expect screen.contains("Blue  Market 09:09 ▸ Quay   09:18  2 to change  ☂59 missed by 1\n")
  expect screen.contains("Ada now stands in the rain for 59 min.")
}

// Level 3's own timetable, but for Red's run out.
fn following_elsa(departs: Minute, wait: Minute) -> Player {
  var player = Player.on_level(2)
  player.change_to(timed(2, [[departs, wait], [50, 0], [15, 2], [45, 4]]))
  _ = player.press("\t\t")
  player
}

test "someone who's changing gets on a bus that's held, and the news says so" {
  var player = following_elsa(15, 2)
  screen = player.press("{right}20").text()
  expect screen.contains("›08:15-08:35  14 late       +18 ")
  expect screen.contains("\nRed   Market 08:43 ▸ Bridge 08:49  2 to change  18 held aboard\n")
  expect screen.contains("\nElsa now sits in a held bus for 18 min.\n")
}

test "the rain lasts until the bus comes, and a miss is counted from when the last one left" {
  var player = following_elsa(25, 10)
  screen = player.press("").text()
  expect screen.contains("\nRed   Market 08:43 ▸ Bridge 08:49  2 to change  ☂8  10 held aboard\n")
  expect screen.contains("›08:15-08:35  14 late   ☂8 ")

  player = following_elsa(6, 10)
  expect player.press("")
    .text()
    .contains("\nRed   Market 09:24 ▸ Bridge 09:30  2 to change  ☂49 missed by 1  10 held aboard\n")
}

test "someone who's setting off gets on a held bus too" {
  screen = screen_after(3, "{down}0{right}2\t\t")
  expect screen.contains("Hana the cheesemaker: at Market from 07:10")
  expect screen.contains("\nRed   Market 07:11 ▸ Farm   07:28  1 held aboard\n")
  expect screen.contains("›07:10-07:30  2 early       -58 ")
}

test "the map is on the screen if there's room, and otherwise a key away" {
  var player = Player.on_level(7)
  expect not player.press("").text().contains("Market(2)")
  expect player.press("m").text().contains("Market(2)")
  player.session.resize((80, 40))
  expect player.press("\r").text().contains("Market(2)")
}

test "spare rows go to the map first, and then to blank rows between the board's parts" {
  var player = Player {}
  _ = player.press("\r{escape}{down.repeat(7)}\r\r")
  for rows in 24..=50 {
    player.session.resize((80, rows))
    screen = player.press("").text()
    (has_map, gaps) = match rows {
      24..=27 => (false, 0)
      28..=30 => (false, 3)
      31..=34 => (true, 0)
      else => (true, 4)
    }

    expect screen.contains("8. Everyone") and screen.contains("Market(2)") == has_map

    // The followed trip is the last part, and any rows below it are just left over.
    (above_trip, _) = screen.cut_text(", due at ")
    expect above_trip.lines().count(row => row.is_blank()) == gaps
  }
}

test "it says so if the terminal is too small" {
  var player = Player.on_level(0)
  player.session.resize((79, 24))
  expect player.press("").text().contains("at least 80 columns by 24 rows")
}

test "the first briefing doesn't hide that the terminal is too small" {
  var player = Player { session: ui.Session.new((60, 12)) }
  expect player.press("").text().contains("at least 80 columns by 24 rows")
}

test "keys don't edit a timetable that can't be seen" {
  var player = Player.on_level(0)
  _ = player.press(first_level_won)
  player.session.resize((80, 23))
  _ = player.press("r")
  player.session.resize((80, 24))
  expect player.press("").text().contains("★ Everyone makes it")
}

test "every level fits the smallest terminal" {
  level = each(0..levels.all.size)
  screen = screen_after(level, each("", solution_keys(level), "l59l59j59l59l59"))
  expect not screen.contains("…") and screen.contains("q quit")
}

test "whatever is pressed, the screen tells the truth about the timetable" (
  level: LevelIndex,
  choices: List<u8>,
) {
  var player = Player.on_level(level)
  _ = player.press("")
  for choice in choices.first_items(60) {
    // `q` is intercepted, so the session doesn't list it.
    events = player.session.active_events() + [:key(:char('q'), :plain)]
    player.session.send_event(events[choice % events.size])
    frame = player.press("")
    screen = frame.text()
    if player.session.has_quit() { return }
    if player.app.dialog is not none { continue }

    game = player.app.game
    expect_true_screen(game, frame)
    trips = game.level().trips(game.editor().timetable)
    var late_trips = 0
    for at, resident in game.level().residents {
      row = screen.lines().first_where(line => line.starts_with(resident.name.pad_end(5)))
        else panic("each resident has a row")
      late = trips[at].filter(trip => trip.journey.end.time > trip.window.due)
      late_trips += late.size
      expect row.count(" late") == late.size
      for trip in late {
        expect row.contains(" {trip.journey.end.time - trip.window.due} late")
      }
    }

    buses = fleet.buses_needed(game.editor().timetable)
    is_won = late_trips == 0 and buses <= game.level().buses
    expect screen.contains("Everyone makes it") == is_won
    expect screen.contains("\nEnter ") == is_won
  }
}

// These leave room for the request to make the terminal larger.
type TooFewColumns = Int where 20 <= it < 80
type TooFewRows = Int where 4 <= it < 24

test "a terminal that's too small just says so, and the game waits as it was" (
  level: LevelIndex,
  small: (TooFewColumns, TooFewRows),
  large: (Columns, Rows),
  keys: List<OtherKey>,
  minutes: Minute,
) {
  set_time_limit(120s)
  var player = Player.on_level(level)
  before = player.press("{solution_keys(level)}{each("", "m", "?", escape)}").text()
  player.session.resize(each(small, (small.0, large.1), (large.0, small.1)))
  pressed = keys.first_items(9).map(key => other_keys[key]).filter(key => key != "q")
  for key in pressed + ["{minutes}"] {
    expect words_of(player.press(key).text())
      == "Please make the terminal at least 80 columns by 24 rows."
  }

  player.session.resize((80, 24))
  expect player.press("").text() == before
}

test "q works in a terminal that's too small, and still asks first" {
  var player = Player.on_level(0)
  _ = player.press("+{each("", "m")}")
  player.session.resize((60, 12))
  expect player.press("q").text().contains("aren't saved")
  expect player.press("n").text().contains("at least 80 columns") and not player.session.has_quit()
  _ = player.press("qy")
  expect player.session.has_quit()
}

test "being on time with too many buses isn't shown as a win" {
  var player = Player.on_level(3)
  player.change_to(timed(3, [[31, 0, 0], [0, 2, 0], [1, 2, 0], [31, 0, 5]]))
  expect player.press("\r").text().contains("On time: 8 of 8   TOO MANY BUSES: 3 of 2")
  expect player.app.game.level_index == 3 and player.app.game.attempts[3].best is none
}

test "the title bar is highlighted all the way across" {
  expect ui.highlighted_text(frame_after(0, "")).starts_with("1. The 8 O'Clock   ")
}

test "with too many buses, the routes that need a second are marked" {
  marked = frame_after(2, "15").runs().flat_map(row => row.filter(run => run.style == styles.bad))
  expect marked.any(run => run.text.contains("2 buses"))
  expect not marked.any(run => run.text.contains("1 bus"))
}

fn Player.follow_every_trip(edit self) {
  for _ in 0..@app.game.level().residents.size * 2 {
    frame = @press("\t")
    expect_true_screen(@app.game, frame)
  }
}

type Columns = Int where 80 <= it <= 120
type Rows = Int where 24 <= it <= 50

test "after any edit and at any size, the screen says what a model does of every trip" (
  level: LevelIndex,
  size: (Columns, Rows),
  seed: u64,
) {
  var player = Player.on_level(level), rng = random.new(seed)
  player.session.resize(size)
  before = scrambled(levels.all[level].solution, [0, 2, 50][rng.below(3)], edit rng)
  player.change_to(before)
  player.change_to(scrambled(before, [1, 50][rng.below(2)], edit rng))
  player.follow_every_trip()
}

// Ada goes right around the town, to catch the Red bus that's held at Quay.
const six_legs: List<List<Minute>> = [
  [38, 59, 59],
  [59, 41, 0],
  [46, 59, 0],
  [50, 4, 59],
  [30, 0, 59],
  [33, 0, 0],
  [9, 59, 0],
  [5, 59, 59],
]

// Bea's way to work.
const five_legs: List<List<Minute>> = [
  [38, 59, 59],
  [13, 41, 59],
  [46, 59, 0],
  [50, 4, 59],
  [30, 0, 59],
  [31, 0, 59],
  [9, 17, 0],
  [5, 51, 59],
]

test "the longest journeys fit at every height" {
  (rows, resident, legs) = each((six_legs, 3, 6), (five_legs, 4, 5))
  expect levels.all[7].trips(timed(7, rows))[resident][0].journey.legs.size == legs
  var player = Player.on_level(7)
  player.change_to(timed(7, rows))
  player.follow_every_trip_at_every_height()
}

fn Player.follow_every_trip_at_every_height(edit self) {
  for rows in 24..=45 {
    @session.resize((80, rows))
    @follow_every_trip()
  }
}

test "every level fits at every height, with the map and without it" {
  var player = Player.on_level(each(0..levels.all.size))
  _ = player.press("+")
  player.follow_every_trip_at_every_height()
}

test "legs that don't have a row each go two to a row" {
  var player = Player.on_level(7)
  player.change_to(timed(7, six_legs))
  screen = player.press("\t".repeat(6)).text()
  expect screen.lines()[18..21] == [
    "Blue  Mill   06:46 ▸ Market 06:54  ☂56  Red   Market 07:00 ▸ Church 07:08  ☂4",
    "Gold  Church 07:17 ▸ School 07:24       Green School 07:30 ▸ Ferry  07:48  ☂4",
    "Walk  Ferry  07:48 ▸ Quay   07:53       Red   Quay   07:53 ▸ Depot  08:04",
  ]
}

test "the widest row of a journey fits" {
  var player = Player.on_level(3)
  player.change_to(timed(3, [[16, 9, 0], [53, 0, 0], [38, 5, 59], [35, 17, 44]]))
  frame = player.press("")
  expect_true_screen(player.app.game, frame)
  expect frame.text().lines().any(line => line.ends_with("held aboard") and line.char_count() == 80)
}

test "every dialog fits the smallest terminal" {
  screen = screen_after(each(0..levels.all.size), each("m", "?", escape, "+q"))
  expect not screen.contains("…") and screen.contains("╰")
}

fn fail_a_write() { Autosave.end_write(io.error("game", :full)) }

test "Not saved shows on every screen, and hides nothing"
    with Autosave = Outbox(Game().progress()) {
  level = each(0..levels.all.size)
  var player = Player.on_level(level)
  edits = each("", solution_keys(level), "{solution_keys(level)}-", "l59l59j59l59l59")
  before = player.press("{edits}{each("", "m", "?", escape)}").text().lines().map(row => Text(row))
  fail_a_write()
  after = player.press("").text().lines().map(row => Text(row))
  expect after[0].contains(" Not saved ") and not before[0].contains("Not saved")
  expect words_of(after[0].replace("Not saved", "")) == words_of(before[0])
  expect after[1..] == before[1..]
}

test "Not saved leaves room for the longest title that there could be" {
  longest = "★ Everyone makes it, in a new record of 100 min!"
  title = each(levels.all).title
  expect " 8. {title}  Not saved {longest} ".char_count() <= min_columns
}

test "a terminal that's too small says Not saved too" with Autosave = Outbox(Game().progress()) {
  var player = Player { session: ui.Session.new((60, 12)) }
  fail_a_write()
  expect words_of(player.press("").text().replace("\n", " "))
    == "Please make the terminal at least 80 columns by 24 rows. Not saved"
}
