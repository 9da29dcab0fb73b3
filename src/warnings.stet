// The lines on standard error that say "Not saved", for when there's no title bar to say so.
import io

// Why a change isn't saved.
pub type Problem = slow_disk | failed(io.Error)

pub shared port Warnings = Warner

// `has_warned` is whether the last line on standard error says "Not saved".
pub port type Warner { has_warned: Bool = false }

default Warnings = Warner {}

// With `is_final`, the game is about to exit, so a slow write will never finish.
pub fn Warner.warn(edit self, problem: Problem, is_final: Bool) {
  match problem {
    :slow_disk if is_final => Log.line("connection: Not saved: the disk took too long.")
    :slow_disk => Log.line("connection: Not saved yet, since the disk is slow.")
    :failed(failure) => Log.line("connection: Not saved: {failure}")
  }

  @has_warned = true
}

// Takes back the last warning, if there was one.
pub fn Warner.all_saved(edit self) {
  if @has_warned { Log.line("connection: Everything is saved now.") }
  @has_warned = false
}
