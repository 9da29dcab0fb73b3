// Saves the game from a task of its own, so that no key has to wait for the disk.
import io
import tasks
import ./progress { Progress }
import ./save_file { SaveFile }

// How long quitting waits for the disk.
const patience = 5s

// A change that has waited this long counts as not saved, so that the screen can say so before it's
// a second old.
const overdue = 800ms

const changed = tasks.Notify.new()

pub type Status = off | saved | saving | not_saved

pub shared port Autosave = Outbox

// What the game has handed over to be written. Changes that come during a write go together in the
// next one.
pub port type Outbox {
  // This is none in a game that isn't being saved.
  latest: Progress?,
  // When the oldest change was made, of those that are waiting and of those that are being written.
  waiting_since: MonotonicTime? = none,
  writing_since: MonotonicTime? = none,
  // Why the last write failed.
  failure: io.Error? = none,
}

// `start` is what the game opened with, which needn't be written.
pub fn Outbox.new(take start: Progress?) -> Outbox { Outbox { latest: start } }

// Has this written, unless it's no change.
pub fn Outbox.offer(edit self, progress: Progress) {
  if @latest is none or @latest == progress { return }
  @latest = progress
  @ask_for_write()
}

pub fn Outbox.status(self) -> Status {
  if @latest is none { return :off }
  if @failure is not none { return :not_saved }
  oldest = @writing_since else @waiting_since else return :saved
  if Clock.monotonic() - oldest < overdue { :saving } else { :not_saved }
}

pub fn Outbox.last_failure(self) -> io.Error? { @failure }

pub fn Outbox.is_busy(self) -> Bool { @waiting_since is not none or @writing_since is not none }

fn Outbox.ask_for_write(edit self) {
  @waiting_since = @waiting_since else Clock.monotonic()
  changed.wake_all()
}

internal fn Outbox.retry(edit self) {
  if @failure is not none { @ask_for_write() }
}

internal fn Outbox.begin_write(edit self) -> Progress? {
  @writing_since = try @waiting_since.take()
  @latest
}

internal fn Outbox.end_write(edit self, take failure: io.Error?) {
  (@writing_since, @failure) = (none, failure)
  changed.wake_all()
}

// Tries again if the last write failed, waits for the disk, and says whether everything is saved.
pub fn catch_up() -> Bool {
  Autosave.retry()
  _ = changed.wait_until(patience, () => not Autosave.is_busy())
  Autosave.status() is :saved
}

// Writes each change while `play` runs, and then whatever is still waiting.
pub fn while_saving<R: Owned>(file: SaveFile, play: fn() -> R) -> R {
  tasks.cancel_when(
    () => {
      result = play()
      _ = changed.wait_until(() => not Autosave.is_busy())
      result
    },
    () => while changed.wait_for_item(() => Autosave.begin_write()) is :ok(progress) {
      var failure: io.Error? = none
      file.write(progress) catch e { failure = e }
      Autosave.end_write(failure)
    },
  )
}
