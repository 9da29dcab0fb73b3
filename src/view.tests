// What the board says about a timetable. The tests named `view_*` have the view's other subjects.
import random
import ./autosave { Outbox }
import ./clock { Minute }
import ./keyboard { down, right, up }
import ./levels
import ./player { Columns, LevelIndex, Player, Rows, frame_after, screen_after }
import ./sample_timetables { scrambled, timed }
import ./screen_check { expect_true_screen }
import ./styles

with Autosave = Outbox(none)  // as with --no-save

test "the table has each direction's times at each stop" {
  screen = screen_after(2, "50{right}3")
  expect screen.contains("Red   Mill   :50 ▸ Market :58 +3 :01 ▸ Bridge :07")
  expect screen.contains("      Bridge :30 ▸ Market :36 +0 :36 ▸ Mill   :44")
}

test "a round trip that grows too long shows another bus" {
  before = screen_after(2, "{down}{right}13")
  expect before.contains("60 min") and before.contains("Buses: 2 of 2")
  after = screen_after(2, "{down}{right}14")
  expect after.contains("61 min") and after.contains("2 buses")
  expect after.contains("TOO MANY BUSES: 3 of 2")
}

test "being on time with too many buses isn't shown as a win" {
  var player = Player.on_level(3)
  player.change_to(timed(3, [[31, 0, 0], [0, 2, 0], [1, 2, 0], [31, 0, 5]]))
  expect player.press("\r").text().contains("On time: 8 of 8   TOO MANY BUSES: 3 of 2")
  expect player.app.game.level_index == 3 and player.app.game.attempts[3].best is none
}

test "with too many buses, the routes that need a second are marked" {
  marked = frame_after(2, "15").runs().flat_map(row => row.filter(span => span.style == styles.bad))
  expect marked.any(span => span.text.contains("2 buses"))
  expect not marked.any(span => span.text.contains("1 bus"))
}

test "each edit shows who's sooner, who's later and who's in the rain" {
  expect screen_after(0, "").contains("08:00-08:25  44 late  ☂50      17:30-17:55  43 late  ☂49")
  expect screen_after(0, "{down}{down}10").contains("08:00-08:25  6 early       -50 17:30")
  expect screen_after(0, "jj10kj-").contains("08:00-08:25  53 late  ☂59  +59 17:30")
  expect screen_after(0, "jj10kj-u").contains("08:00-08:25  6 early       -59 17:30")
  expect screen_after(0, "{down}{down}16").contains("08:00-08:25  on time   ☂6  -44 17:30")
}

test "the title bar says when the level is won" {
  expect screen_after(0, "{down}{down}10").contains("On time: 1 of 2   Buses: 2 of 2")
  expect screen_after(0, "{down}{down}10{up}43")
    .contains("✓ Everyone makes it! 40 min in all, ★ at 38")
  expect screen_after(0, "{down}{down}10{up}41")
    .contains("★ Everyone makes it, in a record 38 min!")
}

test "the followed trip shows how narrowly a bus was missed" {
  screen = screen_after(0, "{down}{down}9")
  expect screen.contains("Ada the baker: at Mill from 08:00, due at Quay by 08:25")
  expect screen.contains("Red   Mill   08:00 ▸ Market 08:08\n")
  expect screen.contains("Blue  Market 09:09 ▸ Quay   09:18  2 to change  ☂59 missed by 1\n")
  expect screen.contains("Ada now stands in the rain for 59 min.")
}

// Level 3's own timetable, but for Red's run out.
fn following_elsa(departs: Minute, wait: Minute) -> Player {
  var player = Player.on_level(2)
  player.change_to(timed(2, [[departs, wait], [50, 0], [15, 2], [45, 4]]))
  _ = player.press("\t\t")
  player
}

test "someone who's changing gets on a bus that's held, and the news says so" {
  var player = following_elsa(15, 2)
  screen = player.press("{right}20").text()
  expect screen.contains("›08:15-08:35  14 late       +18 ")
  expect screen.contains("\nRed   Market 08:43 ▸ Bridge 08:49  2 to change  18 held aboard\n")
  expect screen.contains("\nElsa now sits in a held bus for 18 min.\n")
}

test "the rain lasts until the bus comes, and a miss is counted from when the last one left" {
  var player = following_elsa(25, 10)
  screen = player.press("").text()
  expect screen.contains("\nRed   Market 08:43 ▸ Bridge 08:49  2 to change  ☂8  10 held aboard\n")
  expect screen.contains("›08:15-08:35  14 late   ☂8 ")

  player = following_elsa(6, 10)
  expect player.press("")
    .text()
    .contains("\nRed   Market 09:24 ▸ Bridge 09:30  2 to change  ☂49 missed by 1  10 held aboard\n")
}

test "someone who's setting off gets on a held bus too" {
  screen = screen_after(3, "{down}0{right}2\t\t")
  expect screen.contains("Hana the cheesemaker: at Market from 07:10")
  expect screen.contains("\nRed   Market 07:11 ▸ Farm   07:28  1 held aboard\n")
  expect screen.contains("›07:10-07:30  2 early       -58 ")
}

test "whatever is pressed, the screen tells the truth, and offers Enter only after a win" (
  level: LevelIndex,
  choices: List<u8>,
) {
  var player = Player.on_level(level)
  _ = player.press("")
  for choice in choices.first_items(60) {
    // `q` is intercepted, so the session doesn't list it.
    events = player.session.active_events() + [:key(:char('q'), :plain)]
    player.session.send_event(events[choice % events.size])
    frame = player.press("")
    if player.session.has_quit() { return }
    if player.app.dialog is not none { continue }

    expect_true_screen(player.app.game, frame)
    expect frame.text().contains("\nEnter ") == frame.text().contains("Everyone makes it")
  }
}

test "after any edit and at any size, the screen says what a model does of every trip" (
  level: LevelIndex,
  size: (Columns, Rows),
  seed: u64,
) {
  var player = Player.on_level(level), rng = random.new(seed)
  player.session.resize(size)
  before = scrambled(levels.all[level].solution, [0, 2, 50][rng.below(3)], edit rng)
  player.change_to(before)
  player.change_to(scrambled(before, [1, 50][rng.below(2)], edit rng))
  player.follow_every_trip()
}
