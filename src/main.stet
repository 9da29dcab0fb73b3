// connection
//
// Runs the game on the terminal until the player quits, and keeps it saved.
import cli
import io
import screen_io { ScreenIo }
import sockets
import terminal
import unix { SignalKind }
import extra/term_ui as ui
import ./autosave { Autosave, Outbox }
import ./game { Game }
import ./save_file
import ./view { App }

// Everyone Makes the Connection: time a small town's buses so that nobody is late.
data Options {
  save: cli.File?,  // keep the game in this file, and not in the usual one
  no_save: Bool,    // read and write no save
} where save is none or not no_save, "--save and --no-save can't be used together"

Options is cli.Cli { save as "--save FILE" }

// How long the program has to finish after a signal such as SIGTERM.
const time_to_stop = autosave.patience + 1s

// Shows the board, and then gives the disk a few seconds. Returns the exit code, and any signal
// that came while the board was up.
fn play_on_screen(take game: Game) -> (u8, SignalKind?) {
  var app = App { game }, left_at = Clock.monotonic()
  outcome = terminal.full_screen(time_to_stop, screen => with ScreenIo = screen.io() {
    ending = ui.run(edit app, (edit draft, edit provider) => with ui.View = edit provider {
      view.show(edit draft)
    })

    // The keys are still ours here, so Ctrl-Z can't stop the game before it has warned. A second
    // SIGINT would end it at once.
    left_at = Clock.monotonic()
    sockets.ignore_signals([:int], autosave.wait_quietly)
    match ending {
      :quit => u8(0)
      :interrupted => 130  // as a shell reports Ctrl-C
    }
  }) catch e {
    (io.report(1, "connection: can't use the terminal: {e}"), none)
  }

  autosave.wait_with_warning(until: left_at + autosave.patience)
  outcome
}

// Returns the exit code. Signals are caught for longer than the board is up, since the disk may
// need longer.
fn play(take game: Game) -> u8 {
  ((exit_code, early), late) = sockets.until_signal(
    [:term, :int, :hup, :quit],
    time_to_stop,
    () => {
      // Ctrl-C becomes SIGINT the moment that the board is gone, so that's ignored from the start.
      // The board still gets it.
      outcome = sockets.ignore_signals([:int], () => play_on_screen(game))
      if outcome.1 is none { autosave.wait_to_the_end() }
      autosave.report()
      outcome
    },
  )

  // If a signal stopped the program, it exits by that signal once main has returned.
  if (late else early) is some(signal) { Signals.exit_with_signal(signal) }
  exit_code
}

fn main() -> u8 {
  options = cli.read<Options>("connection") catch e { return cli.report(e) }
  if options.no_save {
    return with Autosave = Outbox(none) { play(Game()) }
  }

  (file, saved) = (if options.save is some(chosen) {
    save_file.open(chosen.path())
  } else {
    save_file.open_usual()
  }) catch e {
    return io.report(1, "connection: {e}. To play without saving, use --no-save.")
  }

  game = if saved is some(progress) { Game.restore(progress) } else { Game() }
  with Autosave = Outbox(game.progress()) { autosave.while_saving(file, () => play(game)) }
}
