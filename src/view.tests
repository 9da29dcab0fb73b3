import io
import random
import extra/tui { Frame }
import ./autosave { Outbox }
import ./clock { Minute }
import ./keyboard { back_tab, down, escape, left, right, up }
import ./levels
import ./player {
  EarlyLevel, LevelIndex, OtherKey, Player, State, first_level_won, frame_after, news_in,
  other_keys, screen_after, solution_keys,
}
import ./sample_timetables { scrambled, timed }
import ./screen_check { expect_true_screen }
import ./screen_model { words_of }
import ./timetable { Direction }

with Autosave = Outbox(none)  // as with --no-save. saving.tests has games that are saved.

test "the table has each direction's times at each stop" {
  screen = screen_after(2, "50{right}3")
  expect screen.contains("Red   Mill   :50 ▸ Market :58 +3 :01 ▸ Bridge :07")
  expect screen.contains("      Bridge :30 ▸ Market :36 +0 :36 ▸ Mill   :44")
}

test "the arrows choose a number, and other keys change it" {
  frame = frame_after(2, "{down}45{right}]++-")
  expect frame.text().contains("Bridge :45 ▸ Market :51 +6 :57 ▸ Mill   :05")
  expect ui.highlighted_text(frame).lines().any(line => line.trim() == "+6")
}

test "Left goes back to the departure, and [ takes 5 from it" {
  expect screen_after(2, "{right}{left}[").contains("Red   Mill   :55 ▸ Market :03 +0 :03")
}

fn State.with_number(self, minutes: Minute) -> State {
  var state = self
  state.timetable[@row / 2].set(Direction.all[@row % 2], @column, minutes)
  state
}

test "each key in README.md does what it says there, and nothing else" {
  // On level 7, Blue's run back is :08 +0 +2 in the winning timetable. Here one of those is 31, and
  // then 20.
  column = each(0..3)
  var player = Player.on_level(6)
  player.change_to(levels.all[6].solution)
  player.app.game.follow_next(5)
  player.app.game.change((edit editor, _) => {
    editor.move(rows: 3, stops: column)
    editor.set(31)
    editor.set(20)
  })

  start = player.state()
  effects: List<(List<Text>, State)> = [
    ([up, "k"], State { ..start, row: 2 }),
    ([down, "j"], State { ..start, row: 4 }),
    ([left, "h"], State { ..start, column: [0, 0, 1][column] }),
    ([right, "l"], State { ..start, column: [1, 2, 2][column] }),
    (["+", "="], start.with_number(21)),
    (["-"], start.with_number(19)),
    (["]"], start.with_number(25)),
    (["["], start.with_number(15)),
    (["\t"], State { ..start, followed: 6 }),
    ([back_tab], State { ..start, followed: 4 }),
    (["u"], start.with_number(31)),
    (["r"], State { ..start, timetable: levels.all[6].first_timetable() }),
    (["b"], State { ..start, timetable: levels.all[6].solution }),
    (["s"], start.with_number([8, 0, 2][column])),
    (["\r"], start),
    (["m"], State { ..start, dialog: :briefing }),
    (["?"], State { ..start, dialog: :help }),
    ([escape], State { ..start, dialog: :level_list(6) }),
    (["q"], State { ..start, dialog: :quitting }),
  ]
  digits: List<(List<Text>, State)> =
    List.filled_by(10, digit => (["{digit}"], start.with_number(digit)))
  (keys, expected) = each(effects + digits)
  _ = player.press(each(keys))
  expect player.state() == expected
}

test "after a win, Enter opens the next level, or the list after the last" {
  level = each(0..levels.all.size)
  var player = Player.on_level(level)
  player.change_to(levels.all[level].solution)
  _ = player.press("\r")
  expect (player.state().level, player.state().dialog)
    == if level == 7 { (7, some(Dialog.level_list(7))) } else { (level + 1, some(Dialog.briefing)) }
}

test "Enter, Esc and q do their jobs in every dialog" {
  var player = Player.on_level(2)
  _ = player.press("+")
  start = player.state()
  dialogs: List<(Text, Dialog?)> = [("m", none), ("?", none), (escape, :briefing), ("q", :quitting)]
  (opener, after_enter) = each(dialogs)
  (key, dialog) = each<(Str, Dialog?)>(("\r", after_enter), (escape, none), ("q", :quitting))
  _ = player.press("{opener}{key}")
  expect player.state() == State { ..start, dialog }
}

test "q quits at once if nothing has been edited" {
  var player = Player.on_level(0)
  _ = player.press("{each("", "m", "?", escape)}q")
  expect player.session.has_quit()
}

test "a digit doesn't join one that was typed before another key, or on an earlier visit" {
  away_and_back = "{escape}{down}\r\r{escape}{up}\r\r"
  screen = screen_after(0, "{down}{down}5{each("\r", back_tab, away_and_back)}10")
  expect screen.contains("Blue  Market :10 ▸ Quay   :19")
}

test "a digit typed after a pause is a new number, and a quick one joins the first" {
  (pause, typed, undone) = each((2s, 3, 2), (1s, 23, 0))
  var player = Player.on_level(2)
  _ = player.press("{right}2")
  _ = player.pause(pause)
  expect words_of(player.press("3").text()).contains("Red Mill :00 ▸ Market :08 +{typed} ")
  expect words_of(player.press("u").text()).contains("Red Mill :00 ▸ Market :08 +{undone} ")
}

test "a number typed after a pause has its own news, which another pause leaves alone" {
  var player = Player.on_level(0)
  _ = player.press("{down}{down}5")
  _ = player.pause(2s)
  screen = player.press("10").text()
  expect screen.contains("Blue  Market :10 ▸ Quay   :19")
  expect screen.contains("\nAda gets to work 55 min sooner.\n")
  expect player.pause(10s).text() == screen
}

const no_news = "Nobody arrives any sooner or later."

// When Red leaves Market on level 1, and when Blue does.
fn Player.market_times(self) -> (Int, Int) {
  timetable = @app.game.editor().timetable
  (timetable[0].back.departs, timetable[1].out.departs)
}

// Presses u, which has to give these times.
fn Player.undo_to(edit self, red: Int, blue: Int) {
  _ = @press("u")
  expect @market_times() == (red, blue)
}

test "ten taps are one edit, with one piece of news and one undo" {
  var player = Player {}
  tapped = player.press("\r{down}{down}{each("+", "=").repeat(10)}")
  expect tapped.text().contains("Blue  Market :10") and tapped.text().contains(" -50 17:30")
  expect news_in(tapped) == "Ada gets to work 50 min sooner."
  undone = player.press("u")
  expect undone.text().contains("Blue  Market :00") and undone.text().contains(" +50 17:30")
  expect news_in(undone) == "Ada now stands in the rain for 50 min."
  expect player.press("u").text() == undone.text()
}

test "each number has a run of its own" {
  var player = Player {}
  frame = player.press("\r{down}{down}]]{up}]]+")
  expect frame.text().contains("★ Everyone makes it")
  expect news_in(frame) == "Ada gets home 49 min sooner."
  player.undo_to(red: 30, blue: 10)
  player.undo_to(red: 30, blue: 0)
}

test "digits and taps make one run" {
  var player = Player {}
  expect news_in(player.press("\r{down}]45----")) == "Ada gets home 49 min sooner."
  expect player.market_times() == (41, 0)
  player.undo_to(red: 30, blue: 0)
}

test "a run outlasts a pause, Tab, the help and an arrow that's stuck, but not a move and back" {
  (arrows, sooner, undone) = each<(Str, Int, Int)>((left, 50, 0), ("{down}{up}", 55, 5))
  var player = Player {}
  _ = player.press("\r{down}{down}]")
  _ = player.pause(3s)
  expect news_in(player.press("\t?\r{arrows}]")) == "Ada gets to work {sooner} min sooner."
  player.undo_to(red: 30, blue: undone)
}

test "a run that has come back to where it began leaves nothing to undo" {
  var player = Player {}
  expect news_in(player.press("\r{down}{down}10{up}{each("++--", "]".repeat(12))}")) == no_news
  expect player.market_times() == (30, 10)
  player.undo_to(red: 30, blue: 0)
}

test "a run goes on from where it began" {
  var player = Player {}
  expect news_in(player.press("\r{down}{down}10{up}+-]]+")) == "Ada gets home 49 min sooner."
  player.undo_to(red: 30, blue: 10)
  player.undo_to(red: 30, blue: 0)
}

test "s is an edit of its own between two runs" {
  var player = Player {}
  _ = player.press("\r{down}{down}++s++")
  expect player.market_times() == (30, 12)
  for blue in [10, 2, 0] { player.undo_to(red: 30, blue) }
}

test "opening any level ends a run, and so does b with no best to bring back" {
  var player = Player {}
  ender = each("{escape}\r\r", "{escape}{down}\r\r{escape}{up}\r\r", "b")
  expect news_in(player.press("\r{down}{down}]{ender}")) == "Ada now stands in the rain for 55 min."
  expect news_in(player.press("]")) == "Ada gets to work 55 min sooner."
  player.undo_to(red: 30, blue: 5)
  player.undo_to(red: 30, blue: 0)
}

test "going on to the next level ends a run, but closing the list after the last doesn't" {
  (level, back, undone) = each<(Size, Str, Int)>((0, "\r{escape}{up}\r\r", 0), (7, escape, -1))
  var player = Player.on_level(level), start = levels.all[level].solution
  start[0].out.departs = (start[0].out.departs + 59) % 60
  player.change_to(start)
  expect player.press("+").text().contains("★ Everyone makes it")
  _ = player.press("\r{back}+u")
  expect player.app.game.editor().value() == levels.all[level].solution[0].out.departs + undone
}

test "a win in the middle of a run is still the best" {
  var player = Player {}
  _ = player.press("\r{down}{down}10{up}]]+]]ub")
  expect player.market_times() == (41, 10)
}

test "a run on a wait tells who gained and who lost by all of it" {
  var player = Player {}
  frame = player.press("\r{escape}{down}{down}\r\r{right}+[[]++")
  rows = frame.text().lines().map(row => words_of(row))
  expect rows.any(row => row.starts_with("Red Mill :00 ▸ Market :08 +7 :15 ▸ Bridge"))
  expect rows.any(row => row.starts_with("Elsa ") and row.contains(" -53 17:50"))
  expect rows.any(row => row.starts_with("Flo ") and row.ends_with(" +7"))
  expect news_in(frame) == "Elsa gets to work 53 min sooner. Flo now sits in a held bus for 7 min."
  undone = player.press("u").text()
  expect undone.contains("Red   Mill   :00 ▸ Market :08 +0 :08")
  expect player.press("u").text() == undone
}

test "one undo takes back a number that's typed after a pause, even one that returns to the start" {
  (typed, blue) = each<(Str, Int)>(("10", 10), ("0", 0), ("10++", 12))
  var player = Player {}
  _ = player.press("\r{down}{down}{each("]", "5")}")
  _ = player.pause(2s)
  _ = player.press("{each("", "\t")}{typed}")
  expect player.market_times() == (30, blue)
  player.undo_to(red: 30, blue: 5)
  player.undo_to(red: 30, blue: 0)
}

test "a round trip that grows too long shows another bus" {
  before = screen_after(2, "{down}{right}13")
  expect before.contains("60 min") and before.contains("Buses: 2 of 2")
  after = screen_after(2, "{down}{right}14")
  expect after.contains("61 min") and after.contains("2 buses")
  expect after.contains("TOO MANY BUSES: 3 of 2")
}

test "each edit shows who's sooner, who's later and who's in the rain" {
  expect screen_after(0, "").contains("08:00-08:25  44 late  ☂50      17:30-17:55  43 late  ☂49")
  expect screen_after(0, "{down}{down}10").contains("08:00-08:25  6 early       -50 17:30")
  expect screen_after(0, "jj10kj-").contains("08:00-08:25  53 late  ☂59  +59 17:30")
  expect screen_after(0, "jj10kj-u").contains("08:00-08:25  6 early       -59 17:30")
  expect screen_after(0, "{down}{down}16").contains("08:00-08:25  on time   ☂6  -44 17:30")
}

test "each heading of the table of residents begins in the column of its trip's times" {
  var player = Player {}
  rows = player.press("\r{down}{down}9").text().lines().map(row => Text(row))
  at = rows.find_where(row => row.starts_with("Residents")) else panic("there's no such table")
  expect rows[at..at + 3] == [
    "Residents ──────── To work ────────────────────── Home again ───────────────────",
    "Ada  Mill-Quay    ›08:00-08:25  53 late  ☂59   +9 17:30-17:55  43 late  ☂49",
    "",
  ]
}

test "the title bar says when the level is won" {
  expect screen_after(0, "{down}{down}10").contains("On time: 1 of 2   Buses: 2 of 2")
  expect screen_after(0, "{down}{down}10{up}43")
    .contains("✓ Everyone makes it! 40 min in all, ★ at 38")
  expect screen_after(0, "{down}{down}10{up}41")
    .contains("★ Everyone makes it, in a record 38 min!")
}

// No timetable is known to beat a real level's record, so this level stores a slower one.
test "the title says whether a record is beaten, matched or missed" {
  level = Level { ..levels.all[0], solution: timed(0, [[0], [43], [10], [30]]) }
  (red_back, title) = each<(Minute, Str)>(
    (41, "★ Everyone makes it, in a new record of 38 min!"),
    (42, "★ Everyone makes it, in a new record of 39 min!"),
    (43, "★ Everyone makes it, in a record 40 min!"),
    (44, "✓ Everyone makes it! 41 min in all, ★ at 40"),
  )
  expect standing(level, timed(0, [[0], [red_back], [10], [30]])) == title
}

test "the followed trip shows how narrowly a bus was missed" {
  screen = screen_after(0, "{down}{down}9")
  expect screen.contains("Ada the baker: at Mill from 08:00, due at Quay by 08:25")
  expect screen.contains("Red   Mill   08:00 ▸ Market 08:08\n")
  expect screen.contains("Blue  Market 09:09 ▸ Quay   09:18  2 to change  ☂59 missed by 1\n")
  expect screen.contains("Ada now stands in the rain for 59 min.")
}

// Level 3's own timetable, but for Red's run out.
fn following_elsa(departs: Minute, wait: Minute) -> Player {
  var player = Player.on_level(2)
  player.change_to(timed(2, [[departs, wait], [50, 0], [15, 2], [45, 4]]))
  _ = player.press("\t\t")
  player
}

test "someone who's changing gets on a bus that's held, and the news says so" {
  var player = following_elsa(15, 2)
  screen = player.press("{right}20").text()
  expect screen.contains("›08:15-08:35  14 late       +18 ")
  expect screen.contains("\nRed   Market 08:43 ▸ Bridge 08:49  2 to change  18 held aboard\n")
  expect screen.contains("\nElsa now sits in a held bus for 18 min.\n")
}

test "the rain lasts until the bus comes, and a miss is counted from when the last one left" {
  var player = following_elsa(25, 10)
  screen = player.press("").text()
  expect screen.contains("\nRed   Market 08:43 ▸ Bridge 08:49  2 to change  ☂8  10 held aboard\n")
  expect screen.contains("›08:15-08:35  14 late   ☂8 ")

  player = following_elsa(6, 10)
  expect player.press("")
    .text()
    .contains("\nRed   Market 09:24 ▸ Bridge 09:30  2 to change  ☂49 missed by 1  10 held aboard\n")
}

test "someone who's setting off gets on a held bus too" {
  screen = screen_after(3, "{down}0{right}2\t\t")
  expect screen.contains("Hana the cheesemaker: at Market from 07:10")
  expect screen.contains("\nRed   Market 07:11 ▸ Farm   07:28  1 held aboard\n")
  expect screen.contains("›07:10-07:30  2 early       -58 ")
}

test "Tab and Shift-Tab go around the trips" {
  expect screen_after(2, "\t").contains("Dev the fishmonger: at Quay from 16:45")
  expect screen_after(2, "\t\t").contains("›08:15-08:35")
  expect screen_after(2, "15{right}3{back_tab}")
    .contains("Mill   16:15 ▸ Bridge 16:32  3 held aboard")
}

test "each level keeps its own followed trip, news, cursor and undo" {
  to_third = "{escape}{down}{down}\r\r"
  flo = "Flo the miller: at Mill from 16:15"
  var player = Player {}
  expect player.press("\r{down}{down}10\t{to_third}{back_tab}").text().contains(flo)
  first = player.press("{escape}{up}{up}\r\r")
  expect first.text().contains("Ada the baker: at Quay from 17:30")
  expect news_in(first) == "Ada gets to work 50 min sooner."
  for (key, departs) in [("+", ":11"), ("u", ":10"), ("u", ":00")] {
    expect player.press(key).text().contains("Blue  Market {departs}")
  }

  expect player.press(to_third).text().contains(flo)
}

test "the game opens on the first briefing, which keeps keys from the timetable" {
  var player = Player {}
  expect player.press("45").text().contains("on time, with 2 buses.")
  expect not player.press("\r").text().contains("on time, with 2 buses.")
  expect player.app.game.editor().value() == 0
}

test "Enter goes on to the next level only after a win" {
  expect screen_after(0, "\r").contains("1. The 8 O'Clock")
  expect screen_after(0, "{first_level_won}\r").contains("Bo and Cyd travel")
}

test "the list of levels shows awards, and opens any level" {
  expect screen_after(0, "{first_level_won}-{escape}").contains("★ 1. The 8 O'Clock")
  expect screen_after(0, "{escape}{down}{down}\r").contains("Dev and Elsa each need")
}

test "the list of levels keeps the best award, whichever came first" {
  expect screen_after(0, "{down}{down}10{up}43{escape}").contains("✓ 1. The 8 O'Clock")
  expect screen_after(0, "{down}{down}10{up}43--{escape}").contains("★ 1. The 8 O'Clock")
  expect screen_after(0, "{first_level_won}+{escape}").contains("★ 1. The 8 O'Clock")
  expect screen_after(0, "{first_level_won}{escape}").contains("  2. Top of the Hour")
}

// The words on each level's row of the list, which has to be open.
fn listed(frame: Frame) -> List<Text> {
  frame.text()
    .lines()
    .filter(line => line.contains(" routes, "))
    .map(line => words_of(line.split_text("│").list()[1]))
}

test "the list of levels has the minutes of each best, and none for a level that wasn't won" {
  (keys, row) = each(
    ("", "1. The 8 O'Clock 2 routes, 1 resident"),
    ("{down}{down}10{up}43+", "✓ 1. The 8 O'Clock 2 routes, 1 resident 40 min"),
    (
      "{first_level_won}{each("", "+", "u", "r")}",
      "★ 1. The 8 O'Clock 2 routes, 1 resident 38 min",
    ),
  )
  rows = listed(frame_after(0, "{keys}{escape}"))
  expect rows[0] == row and not rows[1..].any(other => other.contains("min"))
  expect listed(frame_after(7, "{solution_keys(7)}{escape}"))[7]
    == "★ 8. Everyone 4 routes, 6 residents 362 min"
}

test "? shows how to play" {
  expect screen_after(0, "?").contains("Buses repeat every hour")
  expect words_of(screen_after(0, "?")).contains(" b bring back your best timetable")
}

test "quitting asks first, if there's anything to lose" {
  var player = Player.on_level(0)
  expect player.press("+q").text().contains("aren't saved")
  expect not player.press("n").text().contains("aren't saved") and not player.session.has_quit()
  _ = player.press("qy")
  expect player.session.has_quit()
}

test "the whole game can be won from the keyboard" {
  var player = Player {}
  for level in 0..levels.all.size {
    expect player.press("\r{solution_keys(level)}").text().contains("★ Everyone makes it")
    _ = player.press("\r")
  }

  expect player.press("").text().contains("★ 8. Everyone")
  expect player.app.game.attempts.map(attempt => attempt.best)
    == levels.all.map(level => some(level.solution))
  expect listed(player.press("")).count(row => row.starts_with("★ ")) == 8
}

test "the map is on the screen if there's room, and otherwise a key away" {
  var player = Player.on_level(7)
  expect not player.press("").text().contains("Market(2)")
  expect player.press("m").text().contains("Market(2)")
  player.session.resize((80, 40))
  expect player.press("\r").text().contains("Market(2)")
}

test "spare rows go to the map first, and then to blank rows between the board's parts" {
  var player = Player {}
  _ = player.press("\r{escape}{down.repeat(7)}\r\r")
  for rows in 24..=50 {
    player.session.resize((80, rows))
    screen = player.press("").text()
    (has_map, gaps) = match rows {
      24..=27 => (false, 0)
      28..=30 => (false, 3)
      31..=34 => (true, 0)
      else => (true, 4)
    }

    expect screen.contains("8. Everyone") and screen.contains("Market(2)") == has_map

    // The followed trip is the last part, and any rows below it are just left over.
    (above_trip, _) = screen.cut_text(", due at ")
    expect above_trip.lines().count(row => row.is_blank()) == gaps
  }
}

test "it says so if the terminal is too small" {
  var player = Player.on_level(0)
  player.session.resize((79, 24))
  expect player.press("").text().contains("at least 80 columns by 24 rows")
}

test "the first briefing doesn't hide that the terminal is too small" {
  var player = Player { session: ui.Session.new((60, 12)) }
  expect player.press("").text().contains("at least 80 columns by 24 rows")
}

test "keys don't edit a timetable that can't be seen" {
  var player = Player.on_level(0)
  _ = player.press(first_level_won)
  player.session.resize((80, 23))
  _ = player.press("r")
  player.session.resize((80, 24))
  expect player.press("").text().contains("★ Everyone makes it")
}

test "every level fits the smallest terminal" {
  level = each(0..levels.all.size)
  screen = screen_after(level, each("", solution_keys(level), "l59l59j59l59l59"))
  expect not screen.contains("…") and screen.contains("q quit")
}

test "s gives away one number at a time, and they add up to a win" {
  expect screen_after(0, "js").contains("Market :41 ▸ Mill   :49")
  expect screen_after(7, "hhslslsj".repeat(8)).contains("★ Everyone makes it")
}

test "r starts the level again, and can be undone" {
  expect screen_after(0, "{first_level_won}r").contains("On time: 0 of 2")
  expect screen_after(0, "{first_level_won}ru").contains("★ Everyone makes it")
}

test "b brings the best back, as one edit with its own news and undo" {
  var player = Player.on_level(0)
  _ = player.press("{first_level_won}r")
  screen = player.press("b").text()
  expect player.state().timetable == timed(0, [[0], [41], [10], [30]])
  expect screen.contains("★ Everyone makes it, in a record 38 min!")
  expect screen.contains("\nAda gets to work 50 min sooner.\n")
  _ = player.press("u")
  expect player.state().timetable == levels.all[0].first_timetable()
  expect listed(player.press(escape))[0] == "★ 1. The 8 O'Clock 2 routes, 1 resident 38 min"
}

test "of two wins that tie, b brings back the earlier" {
  var player = Player.on_level(0)
  expect player.press("{down}{down}12{up}41").text().contains("40 min in all")
  expect player.press("43").text().contains("42 min in all")
  expect player.press("{down}10").text().contains("40 min in all")
  _ = player.press("b")
  expect player.state().timetable == timed(0, [[0], [41], [12], [30]])
}

test "b changes nothing on the screen of a level that was never won" {
  var player = Player.on_level(0)
  _ = player.press(first_level_won)
  player.app.game.open_level(7)
  before = player.press(each("", "+")).text()
  expect player.press("b").text() == before
}

// These keep a timetable near its level's solution, so that it often wins, loses and ties.
const keys_near_a_win: List<Text> = [up, down, right, "+", "+", "-", "u", "r", "s", "b", "1", "4"]

type KeyNearAWin = Size where it < keys_near_a_win.size

test "whatever is pressed, b and the list give the first of the quickest wins on the screen" (
  level: EarlyLevel,
  keys: [KeyNearAWin; 30],
) {
  set_time_limit(120s)
  var player = Player.on_level(level), start = levels.all[level].solution
  for edit service in start { service.back.departs += 1 }
  player.change_to(start)

  // The mark and minutes in the title bar at each win, and the timetable that it was about.
  var wins = List<(Text, Int, Timetable)>()
  for key in [Text()] + keys.map(key => keys_near_a_win[key]) {
    screen = player.press(key).text()
    title = screen.lines()[0].words().list()
    at = title.find_where(word => word == "✓" or word == "★") else continue
    minutes = title[at..].filter_map(word => word.to_int())[0]
    wins.push((title[at], minutes, player.state().timetable))
  }

  fewest = wins.map(win => win.1).min() else panic("it begins with a win")
  (mark, _, best) = wins.filter(win => win.1 == fewest)[0]
  row = listed(player.press(escape))[level]
  expect row.starts_with(mark) and row.ends_with(" {fewest} min")
  _ = player.press("{escape}b")
  expect player.state().timetable == best
}

test "whatever is pressed, the screen tells the truth about the timetable" (
  level: LevelIndex,
  choices: List<u8>,
) {
  var player = Player.on_level(level)
  _ = player.press("")
  for choice in choices.first_items(60) {
    // `q` is intercepted, so the session doesn't list it.
    events = player.session.active_events() + [:key(:char('q'), :plain)]
    player.session.send_event(events[choice % events.size])
    frame = player.press("")
    screen = frame.text()
    if player.session.has_quit() { return }
    if player.app.dialog is not none { continue }

    game = player.app.game
    expect_true_screen(game, frame)
    trips = game.level().trips(game.editor().timetable)
    var late_trips = 0
    for at, resident in game.level().residents {
      row = screen.lines().first_where(line => line.starts_with(resident.name.pad_end(5)))
        else panic("each resident has a row")
      late = trips[at].filter(trip => trip.journey.end.time > trip.window.due)
      late_trips += late.size
      expect row.count(" late") == late.size
      for trip in late {
        expect row.contains(" {trip.journey.end.time - trip.window.due} late")
      }
    }

    buses = fleet.buses_needed(game.editor().timetable)
    is_won = late_trips == 0 and buses <= game.level().buses
    expect screen.contains("Everyone makes it") == is_won
    expect screen.contains("\nEnter ") == is_won
  }
}

test "after any other key, a number is as typed, and after a pause it's an edit of its own" (
  level: LevelIndex,
  earlier: Minute,
  between: List<OtherKey>,
  is_too_small_between: Bool,
  has_paused: Bool,
  minutes: Minute,
) {
  set_time_limit(120s)
  var player = Player.on_level(level)
  _ = player.press("{earlier}")
  if is_too_small_between { player.session.resize((60, 12)) }
  _ = player.press(each(other_keys))
  for key in between.first_items(3) { _ = player.press(other_keys[key]) }
  player.session.resize((80, 24))
  if player.app.dialog is not none { _ = player.press(escape) }

  if has_paused { _ = player.pause(1500ms) }
  before = copy player.app.game.editor()
  _ = player.press("{minutes}")
  expect player.app.game.editor().value() == minutes
  if not has_paused { return }
  expect player.app.game.editor().previous == before.timetable
  if minutes != before.value() { _ = player.press("u") }
  expect player.app.game.editor().timetable == before.timetable
}

// Two of the short ones add up to more than the limit, and the others are at its edge or far past
// it.
const pauses = [0s, 800ms, 1499ms, 1500ms, 3s, 24h]

type PauseIndex = Size where it < pauses.size
type Digit = Int where 0 <= it <= 9

test "however digits are timed, each number is as typed, and a pause gives it its own news and undo" (
  level: LevelIndex,
  typed: [(PauseIndex, Bool, Digit); 8],
) {
  set_time_limit(120s)
  var player = Player.on_level(level)
  var screen = player.press(each("", right)).text()

  // What has stood under the cursor between runs, and what's there now, which may be one digit.
  var numbers: List<Int> = [0], is_one_digit = false
  for at, (pause, is_suspended, digit) in typed {
    expect player.pause(pauses[pause], is_suspended).text() == screen

    if at == 0 or pauses[pause] >= 1500ms { numbers.push(digit) }
    last = numbers.size - 1
    joins = is_one_digit and pauses[pause] < 1500ms and numbers[last] < 6
    numbers[last] = if joins { numbers[last] * 10 + digit } else { digit }
    is_one_digit = not joins

    frame = player.press("{digit}")
    editor = player.app.game.editor()
    expect editor.value() == numbers[numbers.size - 1]
    expect editor.previous.map(before => before[0].setting(:out, editor.cursor.stop))
      == numbers[numbers.size - 2]
    expect_true_screen(player.app.game, frame)
    screen = frame.text()
  }

  numbers.dedup()  // Typing the number that's already there leaves nothing to undo.
  for number in reverse numbers {
    expect player.app.game.editor().value() == number
    _ = player.press("u")
  }
}

// `away` opens a level and ends on this one, and `look` opens and closes a dialog or follows a
// trip.
type Act = tap | digit | arrow | whole_edit | undo | away | look

table keys_for(act: Act) -> List<Text> {
  :tap        => ["+", "=", "-", "]", "["]
  :digit      => ["0", "1", "5", "7"]
  :arrow      => [up, down, left, right]
  :whole_edit => ["r", "b", "s"]
  :undo       => ["u"]
  :away       => ["{escape}\r\r", "{escape}{down}\r\r{escape}{up}\r\r"]
  :look       => ["\t", back_tab, "m\r", "?\r", "{escape}{escape}", "qn"]
}

// Changes come up most often, so that runs get long.
const acts: List<Act> = Act.all.list() + [:tap, :tap, :tap, :tap, :digit]

test "whatever is pressed and whenever, each run has the news and the undo of one edit" (
  level: EarlyLevel,
  seed: u64,
) {
  set_time_limit(120s)
  var player = Player.on_level(level), rng = random.new(seed)
  player.change_to(levels.all[level].solution)

  // Each edit, as the timetables before and after it, and what the screen has to compare with.
  var edits: List<(Timetable, Timetable)> = [
    (levels.all[level].first_timetable(), levels.all[level].solution),
  ]
  var compared = edits[0].0, is_in_run = false, since_change = 0s
  for _ in 0..30 {
    pause = if rng.below(3) == 0 { pauses[rng.below(pauses.size)] } else { 0s }
    _ = player.pause(pause, is_suspended: rng.below(2) == 0)
    since_change += pause

    act = acts[rng.below(acts.size)]
    keys = keys_for(act)
    before = player.state()
    frame = player.press(keys[rng.below(keys.size)])
    after = player.state()
    match act {
      :tap | :digit => {
        if not is_in_run or (act is :digit and since_change >= 1500ms) {
          edits.push((before.timetable, after.timetable))
        }

        edits[edits.size - 1].1 = after.timetable
        (compared, is_in_run, since_change) = (edits[edits.size - 1].0, true, 0s)
      }
      :whole_edit => {
        edits.push((before.timetable, after.timetable))
        (compared, is_in_run) = (before.timetable, false)
      }
      :undo => {
        edits.retain(((from, to)) => from != to)
        undone = edits.pop()
        expect after.timetable == (undone.map(((from, _)) => from) else before.timetable)
        if undone is not none { compared = before.timetable }
        is_in_run = false
      }
      :arrow => if after != before { is_in_run = false }
      :away => is_in_run = false
      :look => {}
    }

    expect player.app.game.editor().previous == compared
    expect_true_screen(player.app.game, frame)
  }

  for (from, to) in reverse edits {
    if from != to { _ = player.press("u") }
    expect player.state().timetable == from
  }
}

// These leave room for the request to make the terminal larger.
type TooFewColumns = Int where 20 <= it < 80
type TooFewRows = Int where 4 <= it < 24

test "a terminal that's too small just says so, and the game waits as it was" (
  level: LevelIndex,
  small: (TooFewColumns, TooFewRows),
  large: (Columns, Rows),
  keys: List<OtherKey>,
  minutes: Minute,
) {
  set_time_limit(120s)
  var player = Player.on_level(level)
  before = player.press("{solution_keys(level)}{each("", "m", "?", escape)}").text()
  player.session.resize(each(small, (small.0, large.1), (large.0, small.1)))
  pressed = keys.first_items(9).map(key => other_keys[key]).filter(key => key != "q")
  for key in pressed + ["{minutes}"] {
    expect words_of(player.press(key).text())
      == "Please make the terminal at least 80 columns by 24 rows."
  }

  player.session.resize((80, 24))
  expect player.press("").text() == before
}

test "q works in a terminal that's too small, and still asks first" {
  var player = Player.on_level(0)
  _ = player.press("+{each("", "m")}")
  player.session.resize((60, 12))
  expect player.press("q").text().contains("aren't saved")
  expect player.press("n").text().contains("at least 80 columns") and not player.session.has_quit()
  _ = player.press("qy")
  expect player.session.has_quit()
}

test "being on time with too many buses isn't shown as a win" {
  var player = Player.on_level(3)
  player.change_to(timed(3, [[31, 0, 0], [0, 2, 0], [1, 2, 0], [31, 0, 5]]))
  expect player.press("\r").text().contains("On time: 8 of 8   TOO MANY BUSES: 3 of 2")
  expect player.app.game.level_index == 3 and player.app.game.attempts[3].best is none
}

test "the title bar is highlighted all the way across" {
  expect ui.highlighted_text(frame_after(0, "")).starts_with("1. The 8 O'Clock   ")
}

test "with too many buses, the routes that need a second are marked" {
  marked = frame_after(2, "15").runs().flat_map(row => row.filter(run => run.style == styles.bad))
  expect marked.any(run => run.text.contains("2 buses"))
  expect not marked.any(run => run.text.contains("1 bus"))
}

fn Player.follow_every_trip(edit self) {
  for _ in 0..@app.game.level().residents.size * 2 {
    frame = @press("\t")
    expect_true_screen(@app.game, frame)
  }
}

type Columns = Int where 80 <= it <= 120
type Rows = Int where 24 <= it <= 50

test "after any edit and at any size, the screen says what a model does of every trip" (
  level: LevelIndex,
  size: (Columns, Rows),
  seed: u64,
) {
  var player = Player.on_level(level), rng = random.new(seed)
  player.session.resize(size)
  before = scrambled(levels.all[level].solution, [0, 2, 50][rng.below(3)], edit rng)
  player.change_to(before)
  player.change_to(scrambled(before, [1, 50][rng.below(2)], edit rng))
  player.follow_every_trip()
}

// Ada goes right around the town, to catch the Red bus that's held at Quay.
const six_legs: List<List<Minute>> = [
  [38, 59, 59],
  [59, 41, 0],
  [46, 59, 0],
  [50, 4, 59],
  [30, 0, 59],
  [33, 0, 0],
  [9, 59, 0],
  [5, 59, 59],
]

// Bea's way to work.
const five_legs: List<List<Minute>> = [
  [38, 59, 59],
  [13, 41, 59],
  [46, 59, 0],
  [50, 4, 59],
  [30, 0, 59],
  [31, 0, 59],
  [9, 17, 0],
  [5, 51, 59],
]

test "the longest journeys fit at every height" {
  (rows, resident, legs) = each((six_legs, 3, 6), (five_legs, 4, 5))
  expect levels.all[7].trips(timed(7, rows))[resident][0].journey.legs.size == legs
  var player = Player.on_level(7)
  player.change_to(timed(7, rows))
  player.follow_every_trip_at_every_height()
}

fn Player.follow_every_trip_at_every_height(edit self) {
  for rows in 24..=45 {
    @session.resize((80, rows))
    @follow_every_trip()
  }
}

test "every level fits at every height, with the map and without it" {
  var player = Player.on_level(each(0..levels.all.size))
  _ = player.press("+")
  player.follow_every_trip_at_every_height()
}

test "legs that don't have a row each go two to a row" {
  var player = Player.on_level(7)
  player.change_to(timed(7, six_legs))
  screen = player.press("\t".repeat(6)).text()
  expect screen.lines()[18..21] == [
    "Blue  Mill   06:46 ▸ Market 06:54  ☂56  Red   Market 07:00 ▸ Church 07:08  ☂4",
    "Gold  Church 07:17 ▸ School 07:24       Green School 07:30 ▸ Ferry  07:48  ☂4",
    "Walk  Ferry  07:48 ▸ Quay   07:53       Red   Quay   07:53 ▸ Depot  08:04",
  ]
}

test "the widest row of a journey fits" {
  var player = Player.on_level(3)
  player.change_to(timed(3, [[16, 9, 0], [53, 0, 0], [38, 5, 59], [35, 17, 44]]))
  frame = player.press("")
  expect_true_screen(player.app.game, frame)
  expect frame.text().lines().any(line => line.ends_with("held aboard") and line.char_count() == 80)
}

test "every dialog fits the smallest terminal" {
  screen = screen_after(each(0..levels.all.size), each("m", "?", escape, "+q"))
  expect not screen.contains("…") and screen.contains("╰")
}

fn fail_a_write() { Autosave.end_write(io.error("game", :full)) }

test "Not saved shows on every screen, and hides nothing"
    with Autosave = Outbox(Game().progress()) {
  level = each(0..levels.all.size)
  var player = Player.on_level(level)
  edits = each("", solution_keys(level), "{solution_keys(level)}-", "l59l59j59l59l59")
  before = player.press("{edits}{each("", "m", "?", escape)}").text().lines().map(row => Text(row))
  fail_a_write()
  after = player.press("").text().lines().map(row => Text(row))
  expect after[0].contains(" Not saved ") and not before[0].contains("Not saved")
  expect words_of(after[0].replace("Not saved", "")) == words_of(before[0])
  expect after[1..] == before[1..]
}

test "Not saved leaves room for the longest title that there could be" {
  longest = "★ Everyone makes it, in a new record of 100 min!"
  title = each(levels.all).title
  expect " 8. {title}  Not saved {longest} ".char_count() <= min_columns
}

test "a terminal that's too small says Not saved too" with Autosave = Outbox(Game().progress()) {
  var player = Player { session: ui.Session.new((60, 12)) }
  fail_a_write()
  expect words_of(player.press("").text().replace("\n", " "))
    == "Please make the terminal at least 80 columns by 24 rows. Not saved"
}
