// connection
//
// Runs the game on the terminal until the player quits, and keeps it saved.
import cli
import io
import screen_io { ScreenIo }
import extra/term_ui as ui
import ./autosave { Autosave, Outbox }
import ./ending
import ./game { Game }
import ./save_file
import ./view { App }

// Everyone Makes the Connection: time a small town's buses so that nobody is late.
data Options {
  save: cli.File?,  // keep the game in this file, and not in the usual one
  no_save: Bool,    // read and write no save
} where save is none or not no_save, "--save and --no-save can't be used together"

Options is cli.Cli { save as "--save FILE" }

// Returns the exit code.
fn play(take game: Game) -> u8 {
  var app = App { game }
  ending.after(screen => with ScreenIo = screen.io() {
    ui.run(edit app, (edit draft, edit provider) => with ui.View = edit provider {
      view.show(edit draft)
    })
  })
}

fn main() -> u8 {
  options = cli.read<Options>("connection") catch e { return cli.report(e) }
  if options.no_save {
    return with Autosave = Outbox(none) { play(Game()) }
  }

  (file, saved) = (if options.save is some(chosen) {
    save_file.open(chosen.path())
  } else {
    save_file.open_usual()
  }) catch e {
    return io.report(1, "connection: {e}. To play without saving, use --no-save.")
  }

  game = if saved is some(progress) { Game.restore(progress) } else { Game() }
  with Autosave = Outbox(game.progress()) { autosave.while_saving(file, () => play(game)) }
}
