import io
import random
import extra/tui { Frame }
import ./autosave { Outbox }
import ./clock { Minute }
import ./keyboard { back_tab, down, escape, left, right, up }
import ./levels
import ./player {
  EarlyLevel, LevelIndex, OtherKey, Player, State, first_level_won, frame_after, news_in,
  other_keys, screen_after, solution_keys,
}
import ./sample_timetables { scrambled, timed }
import ./screen_check { expect_true_screen }
import ./screen_model { words_of }
import ./timetable { Direction }

with Autosave = Outbox(none)  // as with --no-save. saving.tests has games that are saved.

test "the table has each direction's times at each stop" {
  screen = screen_after(2, "50{right}3")
  expect screen.contains("Red   Mill   :50 ▸ Market :58 +3 :01 ▸ Bridge :07")
  expect screen.contains("      Bridge :30 ▸ Market :36 +0 :36 ▸ Mill   :44")
}

test "the arrows choose a number, and other keys change it" {
  frame = frame_after(2, "{down}45{right}]++-")
  expect frame.text().contains("Bridge :45 ▸ Market :51 +6 :57 ▸ Mill   :05")
  expect ui.highlighted_text(frame).lines().any(line => line.trim() == "+6")
}

test "Left goes back to the departure, and [ takes 5 from it" {
  expect screen_after(2, "{right}{left}[").contains("Red   Mill   :55 ▸ Market :03 +0 :03")
}

fn State.with_number(self, minutes: Minute) -> State {
  var state = self
  state.timetable[@row / 2].set(Direction.all[@row % 2], @column, minutes)
  state
}

test "each key in README.md does what it says there, and nothing else" {
  // On level 7, Blue's run back is :08 +0 +2 in the winning timetable. Here one of those is 31, and
  // then 20.
  column = each(0..3)
  var player = Player.on_level(6)
  player.change_to(levels.all[6].solution)
  player.app.game.follow_next(5)
  player.app.game.change((edit editor, _) => {
    editor.move(rows: 3, stops: column)
    editor.set(31)
    editor.set(20)
  })

  start = player.state()
  effects: List<(List<Text>, State)> = [
    ([up, "k"], State { ..start, row: 2 }),
    ([down, "j"], State { ..start, row: 4 }),
    ([left, "h"], State { ..start, column: [0, 0, 1][column] }),
    ([right, "l"], State { ..start, column: [1, 2, 2][column] }),
    (["+", "="], start.with_number(21)),
    (["-"], start.with_number(19)),
    (["]"], start.with_number(25)),
    (["["], start.with_number(15)),
    (["\t"], State { ..start, followed: 6 }),
    ([back_tab], State { ..start, followed: 4 }),
    (["u"], start.with_number(31)),
    (["r"], State { ..start, timetable: levels.all[6].first_timetable() }),
    (["b"], State { ..start, timetable: levels.all[6].solution }),
    (["s"], start.with_number([8, 0, 2][column])),
    (["\r"], start),
    (["m"], State { ..start, dialog: :briefing }),
    (["?"], State { ..start, dialog: :help }),
    ([escape], State { ..start, dialog: :level_list(6) }),
    (["q"], State { ..start, dialog: :quitting }),
  ]
  digits: List<(List<Text>, State)> =
    List.filled_by(10, digit => (["{digit}"], start.with_number(digit)))
  (keys, expected) = each(effects + digits)
  _ = player.press(each(keys))
  expect player.state() == expected
}

test "after a win, Enter opens the next level, or the list after the last" {
  level = each(0..levels.all.size)
  var player = Player.on_level(level)
  player.change_to(levels.all[level].solution)
  _ = player.press("\r")
  expect (player.state().level, player.state().dialog)
    == if level == 7 { (7, some(Dialog.level_list(7))) } else { (level + 1, some(Dialog.briefing)) }
}

test "Enter, Esc and q do their jobs in every dialog" {
  var player = Player.on_level(2)
  _ = player.press("+")
  start = player.state()
  dialogs: List<(Text, Dialog?)> = [("m", none), ("?", none), (escape, :briefing), ("q", :quitting)]
  (opener, after_enter) = each(dialogs)
  (key, dialog) = each<(Str, Dialog?)>(("\r", after_enter), (escape, none), ("q", :quitting))
  _ = player.press("{opener}{key}")
  expect player.state() == State { ..start, dialog }
}

test "q quits at once if nothing has been edited" {
  var player = Player.on_level(0)
  _ = player.press("{each("", "m", "?", escape)}q")
  expect player.session.has_quit()
}

test "a round trip that grows too long shows another bus" {
  before = screen_after(2, "{down}{right}13")
  expect before.contains("60 min") and before.contains("Buses: 2 of 2")
  after = screen_after(2, "{down}{right}14")
  expect after.contains("61 min") and after.contains("2 buses")
  expect after.contains("TOO MANY BUSES: 3 of 2")
}

test "each edit shows who's sooner, who's later and who's in the rain" {
  expect screen_after(0, "").contains("08:00-08:25  44 late  ☂50      17:30-17:55  43 late  ☂49")
  expect screen_after(0, "{down}{down}10").contains("08:00-08:25  6 early       -50 17:30")
  expect screen_after(0, "jj10kj-").contains("08:00-08:25  53 late  ☂59  +59 17:30")
  expect screen_after(0, "jj10kj-u").contains("08:00-08:25  6 early       -59 17:30")
  expect screen_after(0, "{down}{down}16").contains("08:00-08:25  on time   ☂6  -44 17:30")
}

test "each heading of the table of residents begins in the column of its trip's times" {
  var player = Player {}
  rows = player.press("\r{down}{down}9").text().lines().map(row => Text(row))
  at = rows.find_where(row => row.starts_with("Residents")) else panic("there's no such table")
  expect rows[at..at + 3] == [
    "Residents ──────── To work ────────────────────── Home again ───────────────────",
    "Ada  Mill-Quay    ›08:00-08:25  53 late  ☂59   +9 17:30-17:55  43 late  ☂49",
    "",
  ]
}

test "the title bar says when the level is won" {
  expect screen_after(0, "{down}{down}10").contains("On time: 1 of 2   Buses: 2 of 2")
  expect screen_after(0, "{down}{down}10{up}43")
    .contains("✓ Everyone makes it! 40 min in all, ★ at 38")
  expect screen_after(0, "{down}{down}10{up}41")
    .contains("★ Everyone makes it, in a record 38 min!")
}

// No timetable is known to beat a real level's record, so this level stores a slower one.
test "the title says whether a record is beaten, matched or missed" {
  level = Level { ..levels.all[0], solution: timed(0, [[0], [43], [10], [30]]) }
  (red_back, title) = each<(Minute, Str)>(
    (41, "★ Everyone makes it, in a new record of 38 min!"),
    (42, "★ Everyone makes it, in a new record of 39 min!"),
    (43, "★ Everyone makes it, in a record 40 min!"),
    (44, "✓ Everyone makes it! 41 min in all, ★ at 40"),
  )
  expect standing(level, timed(0, [[0], [red_back], [10], [30]])) == title
}

test "the followed trip shows how narrowly a bus was missed" {
  screen = screen_after(0, "{down}{down}9")
  expect screen.contains("Ada the baker: at Mill from 08:00, due at Quay by 08:25")
  expect screen.contains("Red   Mill   08:00 ▸ Market 08:08\n")
  expect screen.contains("Blue  Market 09:09 ▸ Quay   09:18  2 to change  ☂59 missed by 1\n")
  expect screen.contains("Ada now stands in the rain for 59 min.")
}

// Level 3's own timetable, but for Red's run out.
fn following_elsa(departs: Minute, wait: Minute) -> Player {
  var player = Player.on_level(2)
  player.change_to(timed(2, [[departs, wait], [50, 0], [15, 2], [45, 4]]))
  _ = player.press("\t\t")
  player
}

test "someone who's changing gets on a bus that's held, and the news says so" {
  var player = following_elsa(15, 2)
  screen = player.press("{right}20").text()
  expect screen.contains("›08:15-08:35  14 late       +18 ")
  expect screen.contains("\nRed   Market 08:43 ▸ Bridge 08:49  2 to change  18 held aboard\n")
  expect screen.contains("\nElsa now sits in a held bus for 18 min.\n")
}

test "the rain lasts until the bus comes, and a miss is counted from when the last one left" {
  var player = following_elsa(25, 10)
  screen = player.press("").text()
  expect screen.contains("\nRed   Market 08:43 ▸ Bridge 08:49  2 to change  ☂8  10 held aboard\n")
  expect screen.contains("›08:15-08:35  14 late   ☂8 ")

  player = following_elsa(6, 10)
  expect player.press("")
    .text()
    .contains("\nRed   Market 09:24 ▸ Bridge 09:30  2 to change  ☂49 missed by 1  10 held aboard\n")
}

test "someone who's setting off gets on a held bus too" {
  screen = screen_after(3, "{down}0{right}2\t\t")
  expect screen.contains("Hana the cheesemaker: at Market from 07:10")
  expect screen.contains("\nRed   Market 07:11 ▸ Farm   07:28  1 held aboard\n")
  expect screen.contains("›07:10-07:30  2 early       -58 ")
}

test "Tab and Shift-Tab go around the trips" {
  expect screen_after(2, "\t").contains("Dev the fishmonger: at Quay from 16:45")
  expect screen_after(2, "\t\t").contains("›08:15-08:35")
  expect screen_after(2, "15{right}3{back_tab}")
    .contains("Mill   16:15 ▸ Bridge 16:32  3 held aboard")
}

test "each level keeps its own followed trip, news, cursor and undo" {
  to_third = "{escape}{down}{down}\r\r"
  flo = "Flo the miller: at Mill from 16:15"
  var player = Player {}
  expect player.press("\r{down}{down}10\t{to_third}{back_tab}").text().contains(flo)
  first = player.press("{escape}{up}{up}\r\r")
  expect first.text().contains("Ada the baker: at Quay from 17:30")
  expect news_in(first) == "Ada gets to work 50 min sooner."
  for (key, departs) in [("+", ":11"), ("u", ":10"), ("u", ":00")] {
    expect player.press(key).text().contains("Blue  Market {departs}")
  }

  expect player.press(to_third).text().contains(flo)
}

test "the game opens on the first briefing, which keeps keys from the timetable" {
  var player = Player {}
  expect player.press("45").text().contains("on time, with 2 buses.")
  expect not player.press("\r").text().contains("on time, with 2 buses.")
  expect player.app.game.editor().value() == 0
}

test "Enter goes on to the next level only after a win" {
  expect screen_after(0, "\r").contains("1. The 8 O'Clock")
  expect screen_after(0, "{first_level_won}\r").contains("Bo and Cyd travel")
}

test "the list of levels shows awards, and opens any level" {
  expect screen_after(0, "{first_level_won}-{escape}").contains("★ 1. The 8 O'Clock")
  expect screen_after(0, "{escape}{down}{down}\r").contains("Dev and Elsa each need")
}

test "the list of levels keeps the best award, whichever came first" {
  expect screen_after(0, "{down}{down}10{up}43{escape}").contains("✓ 1. The 8 O'Clock")
  expect screen_after(0, "{down}{down}10{up}43--{escape}").contains("★ 1. The 8 O'Clock")
  expect screen_after(0, "{first_level_won}+{escape}").contains("★ 1. The 8 O'Clock")
  expect screen_after(0, "{first_level_won}{escape}").contains("  2. Top of the Hour")
}

// The words on each level's row of the list, which has to be open.
fn listed(frame: Frame) -> List<Text> {
  frame.text()
    .lines()
    .filter(line => line.contains(" routes, "))
    .map(line => words_of(line.split_text("│").list()[1]))
}

test "the list of levels has the minutes of each best, and none for a level that wasn't won" {
  (keys, row) = each(
    ("", "1. The 8 O'Clock 2 routes, 1 resident"),
    ("{down}{down}10{up}43+", "✓ 1. The 8 O'Clock 2 routes, 1 resident 40 min"),
    (
      "{first_level_won}{each("", "+", "u", "r")}",
      "★ 1. The 8 O'Clock 2 routes, 1 resident 38 min",
    ),
  )
  rows = listed(frame_after(0, "{keys}{escape}"))
  expect rows[0] == row and not rows[1..].any(other => other.contains("min"))
  expect listed(frame_after(7, "{solution_keys(7)}{escape}"))[7]
    == "★ 8. Everyone 4 routes, 6 residents 362 min"
}

test "? shows how to play" {
  expect screen_after(0, "?").contains("Buses repeat every hour")
  expect words_of(screen_after(0, "?")).contains(" b bring back your best timetable")
}

test "quitting asks first, if there's anything to lose" {
  var player = Player.on_level(0)
  expect player.press("+q").text().contains("aren't saved")
  expect not player.press("n").text().contains("aren't saved") and not player.session.has_quit()
  _ = player.press("qy")
  expect player.session.has_quit()
}

test "the whole game can be won from the keyboard" {
  var player = Player {}
  for level in 0..levels.all.size {
    expect player.press("\r{solution_keys(level)}").text().contains("★ Everyone makes it")
    _ = player.press("\r")
  }

  expect player.press("").text().contains("★ 8. Everyone")
  expect player.app.game.attempts.map(attempt => attempt.best)
    == levels.all.map(level => some(level.solution))
  expect listed(player.press("")).count(row => row.starts_with("★ ")) == 8
}

test "the map is on the screen if there's room, and otherwise a key away" {
  var player = Player.on_level(7)
  expect not player.press("").text().contains("Market(2)")
  expect player.press("m").text().contains("Market(2)")
  player.session.resize((80, 40))
  expect player.press("\r").text().contains("Market(2)")
}

test "spare rows go to the map first, and then to blank rows between the board's parts" {
  var player = Player {}
  _ = player.press("\r{escape}{down.repeat(7)}\r\r")
  for rows in 24..=50 {
    player.session.resize((80, rows))
    screen = player.press("").text()
    (has_map, gaps) = match rows {
      24..=27 => (false, 0)
      28..=30 => (false, 3)
      31..=34 => (true, 0)
      else => (true, 4)
    }

    expect screen.contains("8. Everyone") and screen.contains("Market(2)") == has_map

    // The followed trip is the last part, and any rows below it are just left over.
    (above_trip, _) = screen.cut_text(", due at ")
    expect above_trip.lines().count(row => row.is_blank()) == gaps
  }
}

test "it says so if the terminal is too small" {
  var player = Player.on_level(0)
  player.session.resize((79, 24))
  expect player.press("").text().contains("at least 80 columns by 24 rows")
}

test "the first briefing doesn't hide that the terminal is too small" {
  var player = Player { session: ui.Session.new((60, 12)) }
  expect player.press("").text().contains("at least 80 columns by 24 rows")
}

test "keys don't edit a timetable that can't be seen" {
  var player = Player.on_level(0)
  _ = player.press(first_level_won)
  player.session.resize((80, 23))
  _ = player.press("r")
  player.session.resize((80, 24))
  expect player.press("").text().contains("★ Everyone makes it")
}

test "every level fits the smallest terminal" {
  level = each(0..levels.all.size)
  screen = screen_after(level, each("", solution_keys(level), "l59l59j59l59l59"))
  expect not screen.contains("…") and screen.contains("q quit")
}

test "s gives away one number at a time, and they add up to a win" {
  expect screen_after(0, "js").contains("Market :41 ▸ Mill   :49")
  expect screen_after(7, "hhslslsj".repeat(8)).contains("★ Everyone makes it")
}

test "r starts the level again, and can be undone" {
  expect screen_after(0, "{first_level_won}r").contains("On time: 0 of 2")
  expect screen_after(0, "{first_level_won}ru").contains("★ Everyone makes it")
}

test "b brings the best back, as one edit with its own news and undo" {
  var player = Player.on_level(0)
  _ = player.press("{first_level_won}r")
  screen = player.press("b").text()
  expect player.state().timetable == timed(0, [[0], [41], [10], [30]])
  expect screen.contains("★ Everyone makes it, in a record 38 min!")
  expect screen.contains("\nAda gets to work 50 min sooner.\n")
  _ = player.press("u")
  expect player.state().timetable == levels.all[0].first_timetable()
  expect listed(player.press(escape))[0] == "★ 1. The 8 O'Clock 2 routes, 1 resident 38 min"
}

test "of two wins that tie, b brings back the earlier" {
  var player = Player.on_level(0)
  expect player.press("{down}{down}12{up}41").text().contains("40 min in all")
  expect player.press("43").text().contains("42 min in all")
  expect player.press("{down}10").text().contains("40 min in all")
  _ = player.press("b")
  expect player.state().timetable == timed(0, [[0], [41], [12], [30]])
}

test "b changes nothing on the screen of a level that was never won" {
  var player = Player.on_level(0)
  _ = player.press(first_level_won)
  player.app.game.open_level(7)
  before = player.press(each("", "+")).text()
  expect player.press("b").text() == before
}

// These keep a timetable near its level's solution, so that it often wins, loses and ties.
const keys_near_a_win: List<Text> = [up, down, right, "+", "+", "-", "u", "r", "s", "b", "1", "4"]

type KeyNearAWin = Size where it < keys_near_a_win.size

test "whatever is pressed, b and the list give the first of the quickest wins on the screen" (
  level: EarlyLevel,
  keys: [KeyNearAWin; 30],
) {
  set_time_limit(120s)
  var player = Player.on_level(level), start = levels.all[level].solution
  for edit service in start { service.back.departs += 1 }
  player.change_to(start)

  // The mark and minutes in the title bar at each win, and the timetable that it was about.
  var wins = List<(Text, Int, Timetable)>()
  for key in [Text()] + keys.map(key => keys_near_a_win[key]) {
    screen = player.press(key).text()
    title = screen.lines()[0].words().list()
    at = title.find_where(word => word == "✓" or word == "★") else continue
    minutes = title[at..].filter_map(word => word.to_int())[0]
    wins.push((title[at], minutes, player.state().timetable))
  }

  fewest = wins.map(win => win.1).min() else panic("it begins with a win")
  (mark, _, best) = wins.filter(win => win.1 == fewest)[0]
  row = listed(player.press(escape))[level]
  expect row.starts_with(mark) and row.ends_with(" {fewest} min")
  _ = player.press("{escape}b")
  expect player.state().timetable == best
}

test "whatever is pressed, the screen tells the truth about the timetable" (
  level: LevelIndex,
  choices: List<u8>,
) {
  var player = Player.on_level(level)
  _ = player.press("")
  for choice in choices.first_items(60) {
    // `q` is intercepted, so the session doesn't list it.
    events = player.session.active_events() + [:key(:char('q'), :plain)]
    player.session.send_event(events[choice % events.size])
    frame = player.press("")
    screen = frame.text()
    if player.session.has_quit() { return }
    if player.app.dialog is not none { continue }

    game = player.app.game
    expect_true_screen(game, frame)
    trips = game.level().trips(game.editor().timetable)
    var late_trips = 0
    for at, resident in game.level().residents {
      row = screen.lines().first_where(line => line.starts_with(resident.name.pad_end(5)))
        else panic("each resident has a row")
      late = trips[at].filter(trip => trip.journey.end.time > trip.window.due)
      late_trips += late.size
      expect row.count(" late") == late.size
      for trip in late {
        expect row.contains(" {trip.journey.end.time - trip.window.due} late")
      }
    }

    buses = fleet.buses_needed(game.editor().timetable)
    is_won = late_trips == 0 and buses <= game.level().buses
    expect screen.contains("Everyone makes it") == is_won
    expect screen.contains("\nEnter ") == is_won
  }
}

// These leave room for the request to make the terminal larger.
type TooFewColumns = Int where 20 <= it < 80
type TooFewRows = Int where 4 <= it < 24

test "a terminal that's too small just says so, and the game waits as it was" (
  level: LevelIndex,
  small: (TooFewColumns, TooFewRows),
  large: (Columns, Rows),
  keys: List<OtherKey>,
  minutes: Minute,
) {
  set_time_limit(120s)
  var player = Player.on_level(level)
  before = player.press("{solution_keys(level)}{each("", "m", "?", escape)}").text()
  player.session.resize(each(small, (small.0, large.1), (large.0, small.1)))
  pressed = keys.first_items(9).map(key => other_keys[key]).filter(key => key != "q")
  for key in pressed + ["{minutes}"] {
    expect words_of(player.press(key).text())
      == "Please make the terminal at least 80 columns by 24 rows."
  }

  player.session.resize((80, 24))
  expect player.press("").text() == before
}

test "q works in a terminal that's too small, and still asks first" {
  var player = Player.on_level(0)
  _ = player.press("+{each("", "m")}")
  player.session.resize((60, 12))
  expect player.press("q").text().contains("aren't saved")
  expect player.press("n").text().contains("at least 80 columns") and not player.session.has_quit()
  _ = player.press("qy")
  expect player.session.has_quit()
}

test "being on time with too many buses isn't shown as a win" {
  var player = Player.on_level(3)
  player.change_to(timed(3, [[31, 0, 0], [0, 2, 0], [1, 2, 0], [31, 0, 5]]))
  expect player.press("\r").text().contains("On time: 8 of 8   TOO MANY BUSES: 3 of 2")
  expect player.app.game.level_index == 3 and player.app.game.attempts[3].best is none
}

test "the title bar is highlighted all the way across" {
  expect ui.highlighted_text(frame_after(0, "")).starts_with("1. The 8 O'Clock   ")
}

test "with too many buses, the routes that need a second are marked" {
  marked = frame_after(2, "15").runs().flat_map(row => row.filter(run => run.style == styles.bad))
  expect marked.any(run => run.text.contains("2 buses"))
  expect not marked.any(run => run.text.contains("1 bus"))
}

fn Player.follow_every_trip(edit self) {
  for _ in 0..@app.game.level().residents.size * 2 {
    frame = @press("\t")
    expect_true_screen(@app.game, frame)
  }
}

type Columns = Int where 80 <= it <= 120
type Rows = Int where 24 <= it <= 50

test "after any edit and at any size, the screen says what a model does of every trip" (
  level: LevelIndex,
  size: (Columns, Rows),
  seed: u64,
) {
  var player = Player.on_level(level), rng = random.new(seed)
  player.session.resize(size)
  before = scrambled(levels.all[level].solution, [0, 2, 50][rng.below(3)], edit rng)
  player.change_to(before)
  player.change_to(scrambled(before, [1, 50][rng.below(2)], edit rng))
  player.follow_every_trip()
}

// Ada goes right around the town, to catch the Red bus that's held at Quay.
const six_legs: List<List<Minute>> = [
  [38, 59, 59],
  [59, 41, 0],
  [46, 59, 0],
  [50, 4, 59],
  [30, 0, 59],
  [33, 0, 0],
  [9, 59, 0],
  [5, 59, 59],
]

// Bea's way to work.
const five_legs: List<List<Minute>> = [
  [38, 59, 59],
  [13, 41, 59],
  [46, 59, 0],
  [50, 4, 59],
  [30, 0, 59],
  [31, 0, 59],
  [9, 17, 0],
  [5, 51, 59],
]

test "the longest journeys fit at every height" {
  (rows, resident, legs) = each((six_legs, 3, 6), (five_legs, 4, 5))
  expect levels.all[7].trips(timed(7, rows))[resident][0].journey.legs.size == legs
  var player = Player.on_level(7)
  player.change_to(timed(7, rows))
  player.follow_every_trip_at_every_height()
}

fn Player.follow_every_trip_at_every_height(edit self) {
  for rows in 24..=45 {
    @session.resize((80, rows))
    @follow_every_trip()
  }
}

test "every level fits at every height, with the map and without it" {
  var player = Player.on_level(each(0..levels.all.size))
  _ = player.press("+")
  player.follow_every_trip_at_every_height()
}

test "legs that don't have a row each go two to a row" {
  var player = Player.on_level(7)
  player.change_to(timed(7, six_legs))
  screen = player.press("\t".repeat(6)).text()
  expect screen.lines()[18..21] == [
    "Blue  Mill   06:46 ▸ Market 06:54  ☂56  Red   Market 07:00 ▸ Church 07:08  ☂4",
    "Gold  Church 07:17 ▸ School 07:24       Green School 07:30 ▸ Ferry  07:48  ☂4",
    "Walk  Ferry  07:48 ▸ Quay   07:53       Red   Quay   07:53 ▸ Depot  08:04",
  ]
}

test "the widest row of a journey fits" {
  var player = Player.on_level(3)
  player.change_to(timed(3, [[16, 9, 0], [53, 0, 0], [38, 5, 59], [35, 17, 44]]))
  frame = player.press("")
  expect_true_screen(player.app.game, frame)
  expect frame.text().lines().any(line => line.ends_with("held aboard") and line.char_count() == 80)
}

test "every dialog fits the smallest terminal" {
  screen = screen_after(each(0..levels.all.size), each("m", "?", escape, "+q"))
  expect not screen.contains("…") and screen.contains("╰")
}

fn fail_a_write() { Autosave.end_write(io.error("game", :full)) }

test "Not saved shows on every screen, and hides nothing"
    with Autosave = Outbox(Game().progress()) {
  level = each(0..levels.all.size)
  var player = Player.on_level(level)
  edits = each("", solution_keys(level), "{solution_keys(level)}-", "l59l59j59l59l59")
  before = player.press("{edits}{each("", "m", "?", escape)}").text().lines().map(row => Text(row))
  fail_a_write()
  after = player.press("").text().lines().map(row => Text(row))
  expect after[0].contains(" Not saved ") and not before[0].contains("Not saved")
  expect words_of(after[0].replace("Not saved", "")) == words_of(before[0])
  expect after[1..] == before[1..]
}

test "Not saved leaves room for the longest title that there could be" {
  longest = "★ Everyone makes it, in a new record of 100 min!"
  title = each(levels.all).title
  expect " 8. {title}  Not saved {longest} ".char_count() <= min_columns
}

test "a terminal that's too small says Not saved too" with Autosave = Outbox(Game().progress()) {
  var player = Player { session: ui.Session.new((60, 12)) }
  fail_a_write()
  expect words_of(player.press("").text().replace("\n", " "))
    == "Please make the terminal at least 80 columns by 24 rows. Not saved"
}
