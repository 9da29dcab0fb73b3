// Plays the built program, PROGRAM, while strace delays its system calls as a slow disk would. The
// limits here leave room for a busy machine, and src/saving_*.tests have the exact ones.
import exec
import io
import settings
import tasks
import ./sitting { Sitting, program }

// The words that start a game whose calls are slow, where `calls` is how their names begin.
fn slowed(save: Str, calls: Str, delay: Duration) -> List<Text> {
  strace = "strace -D -f -o /dev/null -e inject=/^{calls}:delay_enter={delay}"
  strace.words().map(word => Text(word)) + ["{program()}", "--save", Text(save)]
}

// Starts a game, and closes its briefing.
fn start(words: [Text]) -> Sitting {
  var game = Sitting(exec.any_command(words))
  game.press("", "Ada changes at Market")
  game.press("\r", "Red   Mill   :0")
  game
}

fn resume(save: Str) -> Sitting { start(["{program()}", "--save", Text(save)]) }

// "Not saved" comes straight after the level's title, so blanks there mean that it has gone.
fn wait_for_notice_to_go(edit game: Sitting) { game.press("", "O'Clock           ") }

fn type_while_slow(calls: Str) {
  var game = start(slowed(calls, calls, 2s))
  for (keys, shown) in [
    ("jj1", "Blue  Market :01"),
    ("0", "Blue  Market :10"),
    ("k4", "Market :04 ▸ Mill"),
    ("1", "Market :41 ▸ Mill"),
  ] {
    game.press(keys, shown, limit: 1s)
    _ = tasks.sleep(200ms)
  }

  game.press("", "Ada gets home 49 min sooner.")
  game.press("", "Not saved")
  wait_for_notice_to_go(edit game)
  game.terminal.add("q".bytes)
  game.expect_exit(0)

  var next = resume(calls)
  next.press("", "★ Everyone makes it, in a record 38 min!")
}

fn kill_during_rename() {
  var game = start(slowed("killed", "rename", 3s))
  game.press("+", "Not saved", limit: 2s)
  _ = exec.stop(game.child, :kill, 10s)

  next = resume("killed")
  if not ["Mill   :00", "Mill   :01"].any(text => next.text().contains(text)) {
    panic("it came back with {next.text()}")
  }
}

fn change_twice(edit game: Sitting) {
  game.press("+", "Red   Mill   :01")
  game.press("+", "Red   Mill   :02")
}

fn expect_both_changes(save: Str) {
  var next = resume(save)
  next.press("", "Red   Mill   :02")
}

fn suspend_while_slow() {
  var game = Sitting.in_shell(slowed("suspended", "fsync", 3s).join(" "))
  game.press("", "Ada changes at Market")
  game.press("\r", "Red   Mill   :00")
  change_twice(edit game)
  game.press("\x1a", "O'Clock  Not saved", limit: 2s)
  game.press("", "Stopped")
  game.press("", "connection: Not saved yet")
  game.press("fg; exit\r", "O'Clock  Not saved")
  wait_for_notice_to_go(edit game)
  game.press("q", "connection: Everything is saved now.")
  game.expect_exit(0)
  expect_both_changes("suspended")
}

fn terminate_while_slow() {
  var game = start(slowed("terminated", "fsync", 3s))
  change_twice(edit game)
  _ = Exec.signal(game.child, :term, false)
  game.press("", "Not saved", limit: 2s)

  // While it's traced, the runtime can swallow the SIGTERM that it sends itself, and then exits
  // with 143. run.stet checks that it's the signal itself when it isn't traced.
  ending = game.wait_for_end()
  if ending is not :killed(15) | :exited(143) { panic("it ended as {ending}") }

  // strace has a complaint of its own when a process ends in a call that it's delaying.
  left = game.text()
    .lines()
    .filter(line => not line.is_blank() and not line.starts_with("strace:"))
    .map(line => Text(line))
  if left.is_empty() or not left.all(line => line.starts_with("connection: Not saved")) {
    panic("it left {left}")
  }
}

fn interrupt_while_slow() {
  var game = start(slowed("interrupted", "fsync", 3s))
  change_twice(edit game)
  game.press("\x03", "connection: Not saved yet", limit: 2s)
  game.press("\x03", "connection: Everything is saved now.", limit: 20s)
  game.expect_exit(130)
  expect_both_changes("interrupted")
}

fn main() {
  if (exec.run("strace -o /dev/null true").output_if_ok() catch _ { none }) is none {
    skip_file = settings.path("SKIP_FILE") else panic("SKIP_FILE isn't set")
    return io.save(skip_file, "strace can't run here")
  }

  _ = tasks.all(
    () => type_while_slow("rename"),
    () => type_while_slow("fsync"),
    kill_during_rename,
    suspend_while_slow,
    terminate_while_slow,
    interrupt_while_slow,
  )
}
