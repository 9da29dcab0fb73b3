// How the game ends, whether by `q`, Ctrl-C, a signal or a closed terminal. Once the view has
// stopped, it always takes these steps, in this order:
//
// 1. If the last write failed, try it again.
// 2. Keep the board up until the disk is done or a change is overdue, so that a game that's saved
//    in time ends without a word.
// 3. Put the terminal back. If the disk is still busy, warn, and wait until `autosave.patience`
//    after the view stopped. No signal cuts these three steps short.
// 4. Wait for as long as the disk takes, unless a signal has come, or until one does.
// 5. Say if a change is still unsaved.
// 6. Exit by the signal if there was one, and otherwise with an exit code.
import io
import sockets
import terminal { Screen }
import unix { SignalKind }
import extra/term_ui as ui
import ./autosave { Autosave }
import ./warnings { Warnings }

// The runtime kills the program this long after a signal. The disk may use all of `patience`, so
// the extra second leaves time for steps 5 and 6.
const time_to_stop = autosave.patience + 1s

// How and when the view stopped. `signal` is one that came while the board was up.
type Ending { exit_code: u8, stopped_at: MonotonicTime, signal: SignalKind? = none }

// Has `play` run the view on the whole screen, and then ends the game. Returns the exit code.
pub fn after(play: fn(Screen) -> ui.Ending) -> u8 {
  // The board catches signals only while it's up, so this catches those that come later.
  caught: List<SignalKind> = [:term, :int, :hup, :quit]
  (ending, later_signal) = sockets.until_signal(caught, time_to_stop, () => play_and_save(play))

  // Step 6. This takes effect once main has returned.
  if (later_signal else ending.signal) is some(signal) { Signals.exit_with_signal(signal) }
  ending.exit_code
}

fn play_and_save(play: fn(Screen) -> ui.Ending) -> Ending {
  // Another Ctrl-C does nothing during step 3. It becomes SIGINT the moment that the board is gone,
  // so that's ignored from the start. The board still gets it.
  ending = sockets.ignore_signals([:int], () => {
    closed = play_on_screen(play)

    // Step 3.
    if Autosave.is_busy() { Warnings.warn(:slow_disk, is_final: false) }
    autosave.wait_despite_signals(until: closed.stopped_at + autosave.patience)
    closed
  })

  // Steps 4 and 5.
  if ending.signal is none { autosave.wait_unless_canceled() }
  if Autosave.problem() is some(problem) { Warnings.warn(problem, is_final: true) }
  ending
}

fn play_on_screen(play: fn(Screen) -> ui.Ending) -> Ending {
  (ending, signal) = terminal.full_screen(time_to_stop, screen => {
    stopped = Ending { exit_code: exit_code(play(screen)), stopped_at: Clock.monotonic() }

    // Steps 1 and 2. The keys are still ours here, so Ctrl-Z can't stop the game before it has
    // warned. The board would take a second SIGINT as an order to end at once, so it gets none.
    sockets.ignore_signals([:int], () => {
      Autosave.retry()
      if Autosave.due() is some(due) { autosave.wait_despite_signals(until: due) }
    })

    stopped
  }) catch e {
    failed = io.report(1, "connection: can't use the terminal: {e}")
    return Ending { exit_code: failed, stopped_at: Clock.monotonic() }
  }

  Ending { ..ending, signal }
}

table exit_code(how: ui.Ending) -> u8 {
  :quit        => 0
  :interrupted => 130  // as a shell reports Ctrl-C
}
