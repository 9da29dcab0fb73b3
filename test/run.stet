// Plays the first level and the largest in the built program, PROGRAM, on a terminal of its own,
// and ends the game in each way that it should be saved by. It suspends it too.
import exec
import tasks
import ./sitting { Sitting, program }

// The save goes in the folder that this script starts in, and not with the user's own.
fn start() -> Sitting { Sitting("{program()} --save game") }

fn win_first_and_last() {
  var game = start()
  game.press("", "Ada changes at Market")
  game.press("\rjj5", "Blue  Market :05")

  // A real pause ends that number, and the next two digits still make one.
  _ = tasks.sleep(2s)
  game.press("10", "Ada gets to work 55 min sooner.")

  // Taps are one edit, even with a real pause between them.
  game.press("k]]", "Market :40 ▸ Mill")
  _ = tasks.sleep(2s)
  game.press("+", "Ada gets home 49 min sooner.")
  game.press("u", "Market :30 ▸ Mill")
  game.press("41", "★ Everyone makes it, in a record 38 min!")

  var second = start()
  second.press("", "is in use by another game")
  second.expect_exit(1)

  // Esc and End choose the last level, where s copies each number from its solution.
  game.press("\x1b", "8. Everyone")
  game.press("\x1b[F\r\r{"hhslslsj".repeat(8)}", "★ Everyone makes it, in a record 362 min!")
  game.terminal.add("q".bytes)
  game.expect_exit(0)
}

// Checks when Red leaves Church on the last level.
fn resume(departs: Int) -> Sitting {
  var game = start()
  game.press("", "Four routes, five buses")
  game.press("\r", "Red   Church :{departs}")
  game
}

// Types 5 for Blue at Market, and suspends the game.
fn suspend_after_5(options: Str) -> Sitting {
  var game = Sitting.in_shell("{program()} {options}")
  game.press("", "Ada changes at Market")
  game.press("\rjj5", "Blue  Market :05")
  game.press("\x1a", "Stopped")
  game
}

fn resume_or_kill_suspended() {
  var resumed = suspend_after_5("--no-save")
  resumed.press("fg\r10", "Blue  Market :10")

  var killed = suspend_after_5("--no-save")
  killed.press("kill %1; kill -CONT %1; sleep 1; echo gone $((1 + 1))\r", "gone 2")
  if killed.text().contains("Timetable") { panic("it drew over the shell: {killed.text()}") }
}

fn main() {
  win_first_and_last()
  resume_or_kill_suspended()

  var interrupted = resume(53)
  interrupted.terminal.add("11\x03".bytes)
  interrupted.expect_exit(130)

  var terminated = resume(11)
  terminated.press("12", "Red   Church :12")
  _ = exec.stop(terminated.child, :term, 10s)

  var closed = resume(12)
  closed.press("13", "Red   Church :13")
  _ = closed.terminal.into_owner()  // Dropping this closes the terminal.
  _ = exec.wait_for_end(closed.child)

  var killed = resume(13)
  killed.press("14", "Red   Church :14")
  _ = tasks.sleep(2s)
  _ = exec.stop(killed.child, :kill, 10s)

  var last = resume(14)
  last.press("b", "★ Everyone makes it, in a record 362 min!")
  last.press("\x1b", "38 min")
  last.terminal.add("q".bytes)
  last.expect_exit(0)
}
