// Plays the first level and the largest in the built program, PROGRAM, on a terminal of its own,
// and ends the game in each way that it should be saved by. It suspends it too.
import exec
import tasks
import ./sitting { Sitting, program }

// The save goes in the folder that this script starts in, and not with the user's own.
fn start() -> Sitting { Sitting("{program()} --save game") }

fn win_first_and_last() {
  var game = start()
  game.press("", "Ada changes at Market")
  game.press("\rjj5", "Blue  Market :05")

  // A real pause ends that number, and the next two digits still make one.
  _ = tasks.sleep(2s)
  game.press("10", "Ada gets to work 55 min sooner.")

  // Taps are one edit, even with a real pause between them.
  game.press("k]]", "Market :40 ▸ Mill")
  _ = tasks.sleep(2s)
  game.press("+", "Ada gets home 49 min sooner.")
  game.press("u", "Market :30 ▸ Mill")
  game.press("41", "★ Everyone makes it, in a record 38 min!")

  var second = start()
  second.press("", "is in use by another game")
  second.expect_exit(1)

  // Esc and End choose the last level, where s copies each number from its solution.
  game.press("\x1b", "8. Everyone")
  game.press("\x1b[F\r\r{"hhslslsj".repeat(8)}", "★ Everyone makes it, in a record 362 min!")
  game.terminal.add("q".bytes)
  game.expect_exit(0)
}

// Checks when Red leaves Church on the last level.
fn resume(departs: Int) -> Sitting {
  var game = start()
  game.press("", "Four routes, five buses")
  game.press("\r", "Red   Church :{departs}")
  game
}

// Changes when Blue leaves Market to :05 with this key, and suspends the game.
fn suspend_after(key: Str, options: Str) -> Sitting {
  var game = Sitting.in_shell("{program()} {options}")
  game.press("", "Ada changes at Market")
  game.press("\rjj{key}", "Blue  Market :05")
  game.press("\x1a", "Stopped")
  game
}

fn type_after_suspending(options: Str) {
  var game = suspend_after("5", options)
  _ = tasks.sleep(4s)
  game.press("fg\r10", "Blue  Market :10")
  game.press("", "Ada gets to work 55 min sooner.")
  game.press("u", "Blue  Market :05")
  game.press("u", "Blue  Market :00")
}

fn tap_after_suspending() {
  var game = suspend_after("]", "--save tapped")
  _ = tasks.sleep(4s)
  game.press("fg\r]", "Ada gets to work 50 min sooner.")
  game.press("u", "Blue  Market :00")
}

fn kill_while_suspended() {
  var game = suspend_after("5", "--no-save")
  game.press("kill %1; kill -CONT %1; sleep 1; echo gone $((1 + 1))\r", "gone 2")
  if game.text().contains("Timetable") { panic("it drew over the shell: {game.text()}") }
}

fn suspend_while_asked() {
  var game = Sitting.in_shell("{program()} --no-save")
  game.press("", "Ada changes at Market")
  game.press("\r+q", "Quit?")
  game.press("\x1a", "Stopped")
  if game.text().contains("connection:") { panic("it left {game.text()}") }
  game.press("fg\r", "Your timetables and stars aren't saved.")
  game.press("n", "Blue  Market :00 ▸ Quay   :09")
  game.press("", "Red   Mill   :01")
}

fn end_by_sigquit() {
  var game = Sitting("{program()} --save quit")
  game.press("", "Ada changes at Market")
  game.press("\r+", "Red   Mill   :01")
  _ = Exec.signal(game.child, :quit, false)
  if game.wait_for_end() != :killed(3) { panic("it didn't end by SIGQUIT") }
  if not game.text().is_blank() { panic("it left {game.text()}") }

  var next = Sitting("{program()} --save quit")
  next.press("", "Ada changes at Market")
  next.press("\r", "Red   Mill   :01")
}

fn main() {
  win_first_and_last()
  _ = tasks.all(
    () => type_after_suspending("--save typed"),
    () => type_after_suspending("--no-save"),
    tap_after_suspending,
    kill_while_suspended,
    suspend_while_asked,
    end_by_sigquit,
  )

  var interrupted = resume(53)
  interrupted.terminal.add("11\x03".bytes)
  interrupted.expect_exit(130)

  var terminated = resume(11)
  terminated.press("12", "Red   Church :12")
  _ = Exec.signal(terminated.child, :term, false)
  if terminated.wait_for_end() != :killed(15) { panic("it didn't end by SIGTERM") }

  var closed = resume(12)
  closed.press("13", "Red   Church :13")
  _ = closed.terminal.into_owner()  // Dropping this closes the terminal.
  _ = exec.wait_for_end(closed.child)

  var killed = resume(13)
  killed.press("14", "Red   Church :14")
  _ = tasks.sleep(2s)
  _ = exec.stop(killed.child, :kill, 10s)

  var last = resume(14)
  last.press("b", "★ Everyone makes it, in a record 362 min!")
  last.press("\x1b", "38 min")
  last.terminal.add("q".bytes)
  last.expect_exit(0)
}
