// What `q` and Ctrl-Z do. Each waits for the disk first, with the board still being drawn.
import screen_io { ScreenIo }
import tasks
import extra/term_ui as ui
import extra/tui
import ./autosave { Autosave }
import ./view { App }
import ./warnings { Warnings }

pub type Request = quit | suspend
pub data Leaving { request: Request, deadline: MonotonicTime }

// Returns whether the rest of the view is to be kept from this key.
pub fn take_key(edit app: App, event: tui.Event) -> Bool {
  if event is :key(:char('c'), :ctrl) { return false }

  // After `q` in the box that asks, its other keys still work.
  if app.leaving?.request == :quit and app.dialog == :quitting { app.leaving = none }

  // With a fast disk the game would be gone by now, so these keys aren't meant for it, apart from
  // a `y` that's typed ahead of the question.
  if app.leaving is some(leaving) {
    if leaving.request is :quit and event is :key(:char('y'), :plain) { ui.quit() }
    return true
  }

  request: Request = match event {
    :key(:char('q'), :plain) => :quit
    :key(:char('z'), :ctrl) => :suspend
    else => return false
  }

  Autosave.retry()
  app.leaving = Leaving { request, deadline: Clock.monotonic() + autosave.patience }
  leave_if_ready(edit app)
  true
}

// While `q` or Ctrl-Z is waiting, this looks at the disk again on a timer.
pub fn keep_trying(edit app: App) {
  if app.leaving is not none and ui.every("leaving", 20ms) { leave_if_ready(edit app) }
}

fn leave_if_ready(edit app: App) {
  Leaving { request, deadline } = app.leaving else return
  if Autosave.is_busy() and Clock.monotonic() < deadline { return }
  app.leaving = none
  match request {
    :suspend => suspend()
    :quit => if would_lose_work(app) { app.dialog = :quitting } else { ui.quit() }
  }
}

// `ui.hand_over` won't do for this, since it drops the keys that are typed straight after `fg`.
fn suspend() {
  if Autosave.problem() is some(problem) { Warnings.warn(problem, is_final: false) }
  _ = ScreenIo.suspend()

  // If it was a signal such as `kill` that woke the game, the terminal is still the shell's.
  if tasks.is_canceled() { ui.quit() } else { ui.repaint() }
}

fn would_lose_work(app: App) -> Bool {
  match Autosave.status() {
    :off => app.game.attempts.any(attempt => attempt.editor.previous is not none)
    :saved => false
    :saving | :not_saved => true
  }
}
