// Saves the game from a task of its own, so that no key has to wait for the disk.
import io
import tasks
import ./progress { Progress }
import ./save_file { SaveFile }
import ./warnings { Problem, Warnings }

// How long `q`, Ctrl-Z and a signal wait for the disk.
pub const patience = 5s

// A change that has waited this long counts as not saved, so that the screen can say so before it's
// a second old.
const overdue = 800ms

const changed = tasks.Notify.new()

pub type Status = off | saved | saving | not_saved

pub shared port Autosave = Outbox

// What the game has handed over to be written. Changes that come during a write go together in the
// next one.
pub port type Outbox {
  // This is none in a game that isn't being saved.
  latest: Progress?,
  // When the oldest change was made, of those that are waiting and of those that are being written.
  waiting_since: MonotonicTime? = none,
  writing_since: MonotonicTime? = none,
  // Why the last write failed.
  failure: io.Error? = none,
}

// `start` is what the game opened with, which needn't be written.
pub fn Outbox.new(take start: Progress?) -> Outbox { Outbox { latest: start } }

// Has this written, unless it's no change.
pub fn Outbox.offer(edit self, progress: Progress) {
  if @latest is none or @latest == progress { return }
  @latest = progress
  @ask_for_write()
}

pub fn Outbox.status(self) -> Status {
  if @latest is none { return :off }
  if @failure is not none { return :not_saved }
  due = @due() else return :saved
  if Clock.monotonic() < due { :saving } else { :not_saved }
}

// When the oldest change that's on its way to the disk becomes overdue.
pub fn Outbox.due(self) -> MonotonicTime? {
  oldest = try (@writing_since else @waiting_since)
  oldest + overdue
}

pub fn Outbox.is_busy(self) -> Bool { @due() is not none }

// Why a change isn't on the disk, if one isn't.
pub fn Outbox.problem(self) -> Problem? {
  if @is_busy() { :slow_disk } else { :failed(try @failure) }
}

fn Outbox.ask_for_write(edit self) {
  @waiting_since = @waiting_since else Clock.monotonic()
  changed.wake_all()
}

// Tries again if the last write failed.
pub fn Outbox.retry(edit self) {
  if @failure is not none { @ask_for_write() }
}

internal fn Outbox.begin_write(edit self) -> Progress? {
  @writing_since = try @waiting_since.take()
  @latest
}

internal fn Outbox.end_write(edit self, take failure: io.Error?) {
  (@writing_since, @failure) = (none, failure)
  changed.wake_all()
}

// Returns when the disk has nothing left to write, or at `until`.
pub fn wait_despite_signals(until: MonotonicTime) {
  _ = tasks.uncanceled(forever, () => {
    changed.wait_until(until - Clock.monotonic(), () => not Autosave.is_busy())
  })
}

// Returns when the disk has nothing left to write, or when a signal cancels the task.
pub fn wait_unless_canceled() { _ = changed.wait_until(() => not Autosave.is_busy()) }

// Writes each change while `play` runs. A write that's under way when it returns is abandoned.
pub fn while_saving<R: Owned>(file: SaveFile, play: fn() -> R) -> R {
  tasks.cancel_when(
    play,
    () => while changed.wait_for_item(() => Autosave.begin_write()) is :ok(progress) {
      var failure: io.Error? = none
      file.write(progress) catch e { failure = e }
      Autosave.end_write(failure)
      if Autosave.status() is :saved { Warnings.all_saved() }
    },
  )
}
