// Plays the first level and the largest in the built program, PROGRAM, on a terminal of its own.
import exec
import net
import settings
import tasks
import extra/tui

// Plays the program's output on `screen`, which is a terminal emulator, until that shows `text`.
fn wait_for(terminal: net.Conn, edit screen: tui.Pane, text: Str) {
  while not screen.frame(0).text().contains(text) {
    output = tasks.limit_waits(10s, () => terminal.next()) catch _ { none }
    _ = screen.push(output else panic("it didn't show {text}, but {screen.frame(0).text()}"))
  }
}

fn main() {
  program = settings.program("PROGRAM") else panic("PROGRAM isn't set")
  options = exec.Start {
    input: :terminal,
    output: :terminal,
    rows: 24,
    columns: 80,
    input_permit: exec.any_input(),
  }

  :started(child) = exec.start(program, options) else panic("it didn't start")
  terminal = Exec.stream(child, :input) else panic("it has no terminal")
  var screen = tui.Pane.new(80, 24, 0)
  wait_for(terminal, edit screen, "Ada changes at Market")
  terminal.add("\rjj5".bytes)
  wait_for(terminal, edit screen, "Blue  Market :05")

  // A real pause ends that number, and the next two digits still make one.
  _ = tasks.sleep(2s)
  terminal.add("10".bytes)
  wait_for(terminal, edit screen, "Ada gets to work 55 min sooner.")
  terminal.add("k41".bytes)
  wait_for(terminal, edit screen, "★ Everyone makes it, in a record 38 min!")

  // Esc and End choose the last level, where s copies each number from its solution.
  terminal.add("\x1b".bytes)
  wait_for(terminal, edit screen, "8. Everyone")
  terminal.add("\x1b[F\r\r{"hhslslsj".repeat(8)}".bytes)
  wait_for(terminal, edit screen, "★ Everyone makes it, in a record 362 min!")
  terminal.add("qy".bytes)

  // Read to the end, since it can't end while the terminal's buffer is full.
  while tasks.limit_waits(10s, () => terminal.next()) is not none {}
  if not exec.wait_for_end(child) is :exited(0) { panic("it didn't end cleanly") }
}
