// Plays the game for the view's tests, in a Session, which runs the view with no terminal.
import sim
import tasks
import extra/term_ui as ui
import extra/tui { Frame }
import ./dialog_view { Dialog }
import ./keyboard { back_tab, down, escape, left, right, up }
import ./level { TripId }
import ./levels
import ./screen_check { expect_true_screen }
import ./timetable { Timetable }
import ./view { App }

pub data Player { app: App = App {}, session: ui.Session = ui.Session.new((80, 24)) }

pub fn Player.on_level(level: Size) -> Player {
  var player = Player { app: App { dialog: none } }
  player.app.game.open_level(level)
  player
}

pub fn Player.press(edit self, keys: Str) -> Frame {
  @session.send_keys(keys, uses_alt: false)
  @session.render((edit provider) => with ui.View = edit provider { view.show(edit @app) })
}

// Lets time pass with no key pressed. A session's own clock stands still while it's suspended.
pub fn Player.pause(edit self, time: Duration, is_suspended: Bool = false) -> Frame {
  sim.set_max_delay(0ms)
  _ = tasks.sleep(time)
  if not is_suspended { @session.advance(time) }
  @press("")
}

pub fn Player.change_to(edit self, timetable: Timetable) {
  @app.game.change((edit editor, _) => editor.change_to(timetable))
}

pub fn Player.follow_every_trip(edit self) {
  for _ in 0..@app.game.level().residents.size * 2 {
    frame = @press("\t")
    expect_true_screen(@app.game, frame)
  }
}

// All that a key can change. `row` and `column` are the cursor's place in the table.
pub data State {
  level: Int,
  timetable: Timetable,
  row: Int,
  column: Int,
  followed: TripId,
  dialog: Dialog?,
  has_quit: Bool,
}

pub fn Player.state(self) -> State {
  game = @app.game
  cursor = game.editor().cursor
  State {
    level: game.level_index,
    timetable: game.editor().timetable,
    row: cursor.service * 2 + Int(cursor.direction),
    column: cursor.stop,
    followed: game.followed(),
    dialog: @app.dialog,
    has_quit: @session.has_quit(),
  }
}

pub fn frame_after(level: Size, keys: Str) -> Frame {
  var player = Player.on_level(level)
  player.press(keys)
}

pub fn screen_after(level: Size, keys: Str) -> Text { frame_after(level, keys).text() }

pub fn news_in(frame: Frame) -> Text { frame.text().lines()[frame.rows - 2] }

pub const first_level_won = "{down}{down}10{up}41"

// The keys that type in a level's winning timetable.
pub fn solution_keys(level: Size) -> Text {
  var keys = ""
  for service in levels.all[level].solution {
    for timing in [service.out, service.back] {
      keys.add("hhh{timing.departs}")
      for wait in timing.waits { keys.add("l{wait}") }
      keys.add("j")
    }
  }

  keys
}

// The game's keys other than the digits, and some that it has no use for.
pub const other_keys: List<Text> = [up, down, left, right, back_tab, escape, "\x7f"].map(
  key => Text(key)
) + "hjkl+=-][urbsm?qn \t\rx".char_list().map(char => "{char}")

pub type OtherKey = Size where it < other_keys.size

pub type LevelIndex = Size where it < levels.all.size
pub type EarlyLevel = Size where it < 3

// Sizes of terminal that the game fits.
pub type Columns = Int where 80 <= it <= 120
pub type Rows = Int where 24 <= it <= 50
