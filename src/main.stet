// connection
//
// Runs the game on the terminal until the player quits, and keeps it saved.
import cli
import io
import screen_io { ScreenIo }
import terminal
import extra/term_ui as ui
import ./autosave { Autosave, Outbox }
import ./game { Game }
import ./save_file
import ./view { App }

// Everyone Makes the Connection: time a small town's buses so that nobody is late.
data Options {
  save: cli.File?,  // keep the game in this file, and not in the usual one
  no_save: Bool,    // read and write no save
} where save is none or not no_save, "--save and --no-save can't be used together"

Options is cli.Cli { save as "--save FILE" }

// How long the program has to finish after a signal such as SIGTERM.
const time_to_stop = 5s

// Returns the exit code.
fn play(take game: Game) -> u8 {
  var app = App { game }
  (ending, received) = terminal.full_screen(time_to_stop, screen => with ScreenIo = screen.io() {
    ending = ui.run(edit app, (edit draft, edit provider) => with ui.View = edit provider {
      view.show(edit draft)
    })

    // Signals are still being caught here, so a second one doesn't cut this short.
    _ = as_cleanup(autosave.catch_up)
    ending
  }) catch e {
    return io.report(1, "connection: can't use the terminal: {e}")
  }

  // If a signal stopped the program, it exits by that signal once main has returned.
  if received is some(signal) { Signals.exit_with_signal(signal) }
  match ending {
    :quit => 0
    :interrupted => 130  // as a shell reports Ctrl-C
  }
}

fn main() -> u8 {
  options = cli.read<Options>("connection") catch e { return cli.report(e) }
  if options.no_save {
    return with Autosave = Outbox(none) { play(Game()) }
  }

  (file, saved) = (if options.save is some(chosen) {
    save_file.open(chosen.path())
  } else {
    save_file.open_usual()
  }) catch e {
    return io.report(1, "connection: {e}. To play without saving, use --no-save.")
  }

  game = if saved is some(progress) { Game.restore(progress) } else { Game() }
  with Autosave = Outbox(game.progress()) {
    exit_code = autosave.while_saving(file, () => play(game))
    if Autosave.last_failure() is some(e) { Log.line("connection: Not saved: {e}") }
    exit_code
  }
}
