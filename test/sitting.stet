// Runs a command on a terminal of its own, for the scripts in this folder.
import exec
import net
import settings
import system { Setting }
import tasks
import extra/tui

// The built game.
pub fn program() -> Setting { settings.text("PROGRAM") else panic("PROGRAM isn't set") }

// `screen` is a terminal emulator.
pub data Sitting { child: exec.Child, terminal: net.ConnId, screen: tui.Pane }

pub fn Sitting.new(command: exec.Command) -> Sitting {
  options = exec.Start {
    input: :terminal,
    output: :terminal,
    error: :terminal,
    rows: 24,
    columns: 80,
    input_permit: exec.any_input(),
  }

  :started(child) = exec.start(command, options) else panic("it didn't start")
  terminal = Exec.stream(child, :input) else panic("it has no terminal")
  Sitting { child, terminal, screen: tui.Pane.new(80, 24, 0) }
}

// Starts a shell with job control, and has it run the command.
pub fn Sitting.in_shell(command: Str) -> Sitting {
  shell = Sitting("sh -i")
  shell.terminal.add("{command}\r".bytes)
  shell
}

pub fn Sitting.text(self) -> Text { @screen.frame(0).text() }

// Types the keys, and plays the program's output on the screen until that shows `text`.
pub fn Sitting.press(edit self, keys: Str, text: Str, limit: Duration = 10s) {
  @terminal.add(keys.bytes)
  tasks.limit_waits(
    limit,
    () => while not @text().contains(text) {
      output = @terminal.next() catch _ { none }
      _ = @screen.push(output else panic("it didn't show {text}, but {@text()}"))
    },
  )
}

// Reads to the end first, since it can't end while the terminal's buffer is full.
pub fn Sitting.wait_for_end(edit self) -> exec.StopResult {
  while tasks.limit_waits(20s, () => @terminal.next()) is some(output) { _ = @screen.push(output) }
  exec.wait_for_end(@child)
}

pub fn Sitting.expect_exit(edit self, code: Int) {
  if @wait_for_end() != :exited(code) { panic("it didn't exit with {code}") }
}
