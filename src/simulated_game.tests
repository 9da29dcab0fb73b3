// Runs the real main on a simulated machine, for the tests of saving.
import extra/tui
import server/scenarios {
  DiskFault, HostProcess, becomes_true, main_host, power_loss, set_disk_fault, start_command, wait,
}
import ./keyboard { ctrl_c, ctrl_z, down, up }
import ./main
import ./screen_model { words_of }

pub const usual_folder = "/home/ada/.local/state/connection"
pub const usual_save = "{usual_folder}/save.json"

pub fn at_home(scene: fn()) {
  scenarios.run(main.main, autostart: false, settings: ["HOME=/home/ada"], scene)
}

pub fn screen(game: HostProcess) -> Text {
  var pane = tui.Pane.new(80, 24, 0)
  _ = pane.push(game.terminal_output().bytes)
  pane.frame(0).text().lines().map(line => words_of(line)).join("\n")
}

// Types the keys, and gives the screen a second to show the text.
pub fn press(game: HostProcess, keys: Str, expected: Str) {
  game.type_text(keys)
  _ = becomes_true(1s, () => screen(game).contains(expected))
  expect screen(game).contains(expected)
}

// Starts a game, which has to open at this level's briefing.
pub fn start_at(level: Int, options: Str = "") -> HostProcess {
  game = start_command(options, has_terminal: true)
  press(game, "", "╭ {level}. ")
  game
}

pub fn expect_shown(game: HostProcess, texts: [Str]) {
  for text in texts { expect screen(game).contains(text) }
}

// Wins level 1 in 40 minutes, and quits at once without being asked.
pub fn win_first_level() {
  game = start_at(1)
  game.type_text("\r{down}{down}10{up}43q")
  expect game.wait_for_exit(1s) == 0
}

// Mends the disk, and checks when Red leaves Mill on level 1 at the next sitting.
pub fn expect_saved_departure(minute: Int) {
  set_disk_fault(:ok)
  press(start_at(1), "\r", "Red Mill :{minute.zero_pad(2)}")
}

pub fn changes_to_disk() -> Int { main_host().edit_disk(disk => disk.changes_tried) }

// `slow` delays just the syncs, and `stalled` holds up every call until the disk changes.
pub const disks: List<DiskFault> = [
  :ok,
  :ok,
  :slow(150ms),
  :slow(400ms),
  :slow(2s),
  :stalled(usual_folder),
  :full,
  :error,
]

pub type DiskIndex = Size where it < disks.size
pub type Tenths = Int where 1 <= it <= 12

// Presses + twice, and returns 0.2 seconds after the first.
pub fn two_slow_changes(sync: Duration) -> HostProcess {
  game = start_at(1)
  press(game, "\r", "Red Mill :00")
  set_disk_fault(:slow(sync))
  for _ in 0..2 {
    game.type_text("+")
    wait(100ms)
  }

  game
}

// Each way to leave a game. `y` does so only if the game is asking, or is about to.
pub type Exit =
  | q
  | y
  | ctrl_c
  | ctrl_z
  | sigterm
  | sigint
  | hangup
  | end_of_input
  | kill
  | power_cut

pub fn leave(game: HostProcess, exit: Exit) {
  match exit {
    :q => game.type_text("q")
    :y => game.type_text("y")
    :ctrl_c => game.type_text(ctrl_c)
    :ctrl_z => game.type_text(ctrl_z)
    :sigterm => game.signal(:term)
    :sigint => game.signal(:int)
    :hangup => game.signal(:hup)
    :end_of_input => game.close_input()
    :kill => game.signal(:kill)
    :power_cut => power_loss()
  }
}

// Some are before the notice is due, and some are after the game has stopped waiting.
pub const delays = [100ms, 300ms, 800ms, 2s, 4s, 6s]

pub type DelayIndex = Size where it < delays.size

// That's all that Ctrl-Z does here, since a simulated game goes on as if `fg` came soon after.
pub fn has_left_board(game: HostProcess) -> Bool { game.terminal_output().contains("\x1b[?1049l") }

// The lines on standard error, which a real terminal shows only once the board is gone.
pub fn lines_left(game: HostProcess) -> List<Text> {
  if has_left_board(game) { game.stderr().lines().map(line => Text(line)) } else { [] }
}

pub const waiting_line = "connection: Not saved yet, since the disk is slow."
pub const given_up_line = "connection: Not saved: the disk took too long."
pub const saved_line = "connection: Everything is saved now."
