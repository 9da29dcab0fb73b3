// Typing numbers, and runs of changes: where each ends, its news and its undo.
import random
import ./autosave { Autosave, Outbox }
import ./clock { Minute }
import ./keyboard { back_tab, down, escape, left, right, up }
import ./levels
import ./player { EarlyLevel, LevelIndex, OtherKey, Player, news_in, other_keys, screen_after }
import ./screen_check { expect_true_screen }
import ./screen_model { words_of }
import ./timetable { Timetable }

with Autosave = Outbox(none)  // as with --no-save

test "a digit doesn't join one that was typed before another key, or on an earlier visit" {
  away_and_back = "{escape}{down}\r\r{escape}{up}\r\r"
  screen = screen_after(0, "{down}{down}5{each("\r", back_tab, away_and_back)}10")
  expect screen.contains("Blue  Market :10 ▸ Quay   :19")
}

test "a digit typed after a pause is a new number, and a quick one joins the first" {
  (pause, typed, undone) = each((2s, 3, 2), (1s, 23, 0))
  var player = Player.on_level(2)
  _ = player.press("{right}2")
  _ = player.pause(pause)
  expect words_of(player.press("3").text()).contains("Red Mill :00 ▸ Market :08 +{typed} ")
  expect words_of(player.press("u").text()).contains("Red Mill :00 ▸ Market :08 +{undone} ")
}

test "a number typed after a pause has its own news, which another pause leaves alone" {
  var player = Player.on_level(0)
  _ = player.press("{down}{down}5")
  _ = player.pause(2s)
  screen = player.press("10").text()
  expect screen.contains("Blue  Market :10 ▸ Quay   :19")
  expect screen.contains("\nAda gets to work 55 min sooner.\n")
  expect player.pause(10s).text() == screen
}

const no_news = "Nobody arrives any sooner or later."

// When Red leaves Market on level 1, and when Blue does.
fn Player.market_times(self) -> (Int, Int) {
  timetable = @app.game.editor().timetable
  (timetable[0].back.departs, timetable[1].out.departs)
}

// Presses u, which has to give these times.
fn Player.undo_to(edit self, red: Int, blue: Int) {
  _ = @press("u")
  expect @market_times() == (red, blue)
}

test "ten taps are one edit, with one piece of news and one undo" {
  var player = Player {}
  tapped = player.press("\r{down}{down}{each("+", "=").repeat(10)}")
  expect tapped.text().contains("Blue  Market :10") and tapped.text().contains(" -50 17:30")
  expect news_in(tapped) == "Ada gets to work 50 min sooner."
  undone = player.press("u")
  expect undone.text().contains("Blue  Market :00") and undone.text().contains(" +50 17:30")
  expect news_in(undone) == "Ada now stands in the rain for 50 min."
  expect player.press("u").text() == undone.text()
}

test "each number has a run of its own" {
  var player = Player {}
  frame = player.press("\r{down}{down}]]{up}]]+")
  expect frame.text().contains("★ Everyone makes it")
  expect news_in(frame) == "Ada gets home 49 min sooner."
  player.undo_to(red: 30, blue: 10)
  player.undo_to(red: 30, blue: 0)
}

test "digits and taps make one run" {
  var player = Player {}
  expect news_in(player.press("\r{down}]45----")) == "Ada gets home 49 min sooner."
  expect player.market_times() == (41, 0)
  player.undo_to(red: 30, blue: 0)
}

test "a run outlasts a pause, Tab, the help and an arrow that's stuck, but not a move and back" {
  (arrows, sooner, undone) = each<(Str, Int, Int)>((left, 50, 0), ("{down}{up}", 55, 5))
  var player = Player {}
  _ = player.press("\r{down}{down}]")
  _ = player.pause(3s)
  expect news_in(player.press("\t?\r{arrows}]")) == "Ada gets to work {sooner} min sooner."
  player.undo_to(red: 30, blue: undone)
}

test "a run that has come back to where it began leaves nothing to undo" {
  var player = Player {}
  expect news_in(player.press("\r{down}{down}10{up}{each("++--", "]".repeat(12))}")) == no_news
  expect player.market_times() == (30, 10)
  player.undo_to(red: 30, blue: 0)
}

test "a run goes on from where it began" {
  var player = Player {}
  expect news_in(player.press("\r{down}{down}10{up}+-]]+")) == "Ada gets home 49 min sooner."
  player.undo_to(red: 30, blue: 10)
  player.undo_to(red: 30, blue: 0)
}

test "s is an edit of its own between two runs" {
  var player = Player {}
  _ = player.press("\r{down}{down}++s++")
  expect player.market_times() == (30, 12)
  for blue in [10, 2, 0] { player.undo_to(red: 30, blue) }
}

test "opening any level ends a run, and so does b with no best to bring back" {
  var player = Player {}
  ender = each("{escape}\r\r", "{escape}{down}\r\r{escape}{up}\r\r", "b")
  expect news_in(player.press("\r{down}{down}]{ender}")) == "Ada now stands in the rain for 55 min."
  expect news_in(player.press("]")) == "Ada gets to work 55 min sooner."
  player.undo_to(red: 30, blue: 5)
  player.undo_to(red: 30, blue: 0)
}

test "going on to the next level ends a run, but closing the list after the last doesn't" {
  (level, back, undone) = each<(Size, Str, Int)>((0, "\r{escape}{up}\r\r", 0), (7, escape, -1))
  var player = Player.on_level(level), start = levels.all[level].solution
  start[0].out.departs = (start[0].out.departs + 59) % 60
  player.change_to(start)
  expect player.press("+").text().contains("★ Everyone makes it")
  _ = player.press("\r{back}+u")
  expect player.app.game.editor().value() == levels.all[level].solution[0].out.departs + undone
}

test "a win in the middle of a run is still the best" {
  var player = Player {}
  _ = player.press("\r{down}{down}10{up}]]+]]ub")
  expect player.market_times() == (41, 10)
}

test "a run on a wait tells who gained and who lost by all of it" {
  var player = Player {}
  frame = player.press("\r{escape}{down}{down}\r\r{right}+[[]++")
  rows = frame.text().lines().map(row => words_of(row))
  expect rows.any(row => row.starts_with("Red Mill :00 ▸ Market :08 +7 :15 ▸ Bridge"))
  expect rows.any(row => row.starts_with("Elsa ") and row.contains(" -53 17:50"))
  expect rows.any(row => row.starts_with("Flo ") and row.ends_with(" +7"))
  expect news_in(frame) == "Elsa gets to work 53 min sooner. Flo now sits in a held bus for 7 min."
  undone = player.press("u").text()
  expect undone.contains("Red   Mill   :00 ▸ Market :08 +0 :08")
  expect player.press("u").text() == undone
}

test "one undo takes back a number that's typed after a pause, even one that returns to the start" {
  (typed, blue) = each<(Str, Int)>(("10", 10), ("0", 0), ("10++", 12))
  var player = Player {}
  _ = player.press("\r{down}{down}{each("]", "5")}")
  _ = player.pause(2s)
  _ = player.press("{each("", "\t")}{typed}")
  expect player.market_times() == (30, blue)
  player.undo_to(red: 30, blue: 5)
  player.undo_to(red: 30, blue: 0)
}

test "after any other key, a number is as typed, and after a pause it's an edit of its own" (
  level: LevelIndex,
  earlier: Minute,
  between: List<OtherKey>,
  is_too_small_between: Bool,
  has_paused: Bool,
  minutes: Minute,
) {
  set_time_limit(120s)
  var player = Player.on_level(level)
  _ = player.press("{earlier}")
  if is_too_small_between { player.session.resize((60, 12)) }
  _ = player.press(each(other_keys))
  for key in between.first_items(3) { _ = player.press(other_keys[key]) }
  player.session.resize((80, 24))
  if player.app.dialog is not none { _ = player.press(escape) }

  if has_paused { _ = player.pause(1500ms) }
  before = copy player.app.game.editor()
  _ = player.press("{minutes}")
  expect player.app.game.editor().value() == minutes
  if not has_paused { return }
  expect player.app.game.editor().previous == before.timetable
  if minutes != before.value() { _ = player.press("u") }
  expect player.app.game.editor().timetable == before.timetable
}

// Two of the short ones add up to more than the limit, and the others are at its edge or far past
// it.
const pauses = [0s, 800ms, 1499ms, 1500ms, 3s, 24h]

type PauseIndex = Size where it < pauses.size
type Digit = Int where 0 <= it <= 9

test "however digits are timed, each number is as typed, and a pause gives it its own news and undo" (
  level: LevelIndex,
  typed: [(PauseIndex, Bool, Digit); 8],
) {
  set_time_limit(120s)
  var player = Player.on_level(level)
  var screen = player.press(each("", right)).text()

  // What has stood under the cursor between runs, and what's there now, which may be one digit.
  var numbers: List<Int> = [0], is_one_digit = false
  for at, (pause, is_suspended, digit) in typed {
    expect player.pause(pauses[pause], is_suspended).text() == screen

    if at == 0 or pauses[pause] >= 1500ms { numbers.push(digit) }
    last = numbers.size - 1
    joins = is_one_digit and pauses[pause] < 1500ms and numbers[last] < 6
    numbers[last] = if joins { numbers[last] * 10 + digit } else { digit }
    is_one_digit = not joins

    frame = player.press("{digit}")
    editor = player.app.game.editor()
    expect editor.value() == numbers[numbers.size - 1]
    expect editor.previous.map(before => before[0].setting(:out, editor.cursor.stop))
      == numbers[numbers.size - 2]
    expect_true_screen(player.app.game, frame)
    screen = frame.text()
  }

  numbers.dedup()  // Typing the number that's already there leaves nothing to undo.
  for number in reverse numbers {
    expect player.app.game.editor().value() == number
    _ = player.press("u")
  }
}

// `away` opens a level and ends on this one, and `look` opens and closes a dialog or follows a
// trip.
type Act = tap | digit | arrow | whole_edit | undo | away | look

table keys_for(act: Act) -> List<Text> {
  :tap        => ["+", "=", "-", "]", "["]
  :digit      => ["0", "1", "5", "7"]
  :arrow      => [up, down, left, right]
  :whole_edit => ["r", "b", "s"]
  :undo       => ["u"]
  :away       => ["{escape}\r\r", "{escape}{down}\r\r{escape}{up}\r\r"]
  :look       => ["\t", back_tab, "m\r", "?\r", "{escape}{escape}", "qn"]
}

// Changes come up most often, so that runs get long.
const acts: List<Act> = Act.all.list() + [:tap, :tap, :tap, :tap, :digit]

test "whatever is pressed and whenever, each run has the news and the undo of one edit" (
  level: EarlyLevel,
  seed: u64,
) {
  set_time_limit(120s)
  var player = Player.on_level(level), rng = random.new(seed)
  player.change_to(levels.all[level].solution)

  // Each edit, as the timetables before and after it, and what the screen has to compare with.
  var edits: List<(Timetable, Timetable)> = [
    (levels.all[level].first_timetable(), levels.all[level].solution),
  ]
  var compared = edits[0].0, is_in_run = false, since_change = 0s
  for _ in 0..30 {
    pause = if rng.below(3) == 0 { pauses[rng.below(pauses.size)] } else { 0s }
    _ = player.pause(pause, is_suspended: rng.below(2) == 0)
    since_change += pause

    act = acts[rng.below(acts.size)]
    keys = keys_for(act)
    before = player.state()
    frame = player.press(keys[rng.below(keys.size)])
    after = player.state()
    match act {
      :tap | :digit => {
        if not is_in_run or (act is :digit and since_change >= 1500ms) {
          edits.push((before.timetable, after.timetable))
        }

        edits[edits.size - 1].1 = after.timetable
        (compared, is_in_run, since_change) = (edits[edits.size - 1].0, true, 0s)
      }
      :whole_edit => {
        edits.push((before.timetable, after.timetable))
        (compared, is_in_run) = (before.timetable, false)
      }
      :undo => {
        edits.retain(((from, to)) => from != to)
        undone = edits.pop()
        expect after.timetable == (undone.map(((from, _)) => from) else before.timetable)
        if undone is not none { compared = before.timetable }
        is_in_run = false
      }
      :arrow => if after != before { is_in_run = false }
      :away => is_in_run = false
      :look => {}
    }

    expect player.app.game.editor().previous == compared
    expect_true_screen(player.app.game, frame)
  }

  for (from, to) in reverse edits {
    if from != to { _ = player.press("u") }
    expect player.state().timetable == from
  }
}
