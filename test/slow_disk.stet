// Plays the built program, PROGRAM, while strace delays its system calls as a slow disk would. The
// limits here leave room for a busy machine, and src/saving.tests has the exact ones.
import exec
import io
import settings
import tasks
import ./sitting { Sitting, program }

// The words that start a game whose calls are slow, where `calls` is how their names begin.
fn slowed(save: Str, calls: Str, delay: Duration) -> List<Text> {
  strace = "strace -D -f -o /dev/null -e inject=/^{calls}:delay_enter={delay}"
  strace.words().map(word => Text(word)) + ["{program()}", "--save", Text(save)]
}

// Starts a game, and closes its briefing.
fn start(words: [Text]) -> Sitting {
  var game = Sitting(exec.any_command(words))
  game.press("", "Ada changes at Market")
  game.press("\r", "Red   Mill   :0")
  game
}

fn resume(save: Str) -> Sitting { start(["{program()}", "--save", Text(save)]) }

fn type_while_slow(calls: Str) {
  var game = start(slowed(calls, calls, 2s))
  for (keys, shown) in [
    ("jj1", "Blue  Market :01"),
    ("0", "Blue  Market :10"),
    ("k4", "Market :04 ▸ Mill"),
    ("1", "Market :41 ▸ Mill"),
  ] {
    game.press(keys, shown, limit: 1s)
    _ = tasks.sleep(200ms)
  }

  game.press("", "Ada gets home 49 min sooner.")
  game.press("", "Not saved")
  game.press("", "O'Clock           ")
  game.terminal.add("q".bytes)
  game.expect_exit(0)

  var next = resume(calls)
  next.press("", "★ Everyone makes it, in a record 38 min!")
}

fn kill_during_rename() {
  var game = start(slowed("killed", "rename", 3s))
  game.press("+", "Not saved", limit: 2s)
  _ = exec.stop(game.child, :kill, 10s)

  next = resume("killed")
  if not ["Mill   :00", "Mill   :01"].any(text => next.text().contains(text)) {
    panic("it came back with {next.text()}")
  }
}

fn main() {
  if (exec.run("strace -o /dev/null true").output_if_ok() catch _ { none }) is none {
    skip_file = settings.path("SKIP_FILE") else panic("SKIP_FILE isn't set")
    return io.save(skip_file, "strace can't run here")
  }

  _ = tasks.all(() => type_while_slow("rename"), () => type_while_slow("fsync"), kill_during_rename)
}
