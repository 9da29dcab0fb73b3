// The file that holds a player's progress. Only one game at a time may use it.
import cores
import file_details
import io
import json
import settings
import system
import ./progress { Progress }

// Why the game can't start.
pub type Refusal =
  | no_home
  | relative_home
  | unreadable(path: Text, system.FsError)
  | cannot_make(path: Text, system.FsError)
  | damaged(path: Text)
  | in_use(path: Text)

pub Refusal is Shown {
  fn text(self) -> LogLine {
    match self {
      :no_home => "the save can't be made, since HOME isn't set"
      :relative_home => "the save can't be made, since HOME doesn't begin with /"
      :unreadable(path, reason) => "the save {path} can't be read: {reason}"
      :cannot_make(path, reason) => "the save {path} can't be made: {reason}"
      :damaged(path) => "the file {path} isn't a whole and valid save"
      :in_use(path) => "the save {path} is in use by another game"
    }
  }
}

// Other games are kept out until this is dropped or the process ends, however it ends.
pub type SaveFile { pub readonly path: Path, lock: io.Lock }

// Opens the save in the usual place for a program's state.
pub fn open_usual() -> (SaveFile, Progress?) {
  state = usual_folder() catch settings.Invalid(_) { fail Refusal.no_home }
  path: Path = "{state}/save.json"
  io.make_private_folders(state) catch e { fail Refusal.cannot_make(path.display(), e.reason) }
  open(path)
}

// A relative path would give each folder that the game starts in a save of its own.
fn usual_folder() -> Path {
  if settings.path("XDG_STATE_HOME/connection") is some(state) and is_absolute(state) {
    return state
  }

  state = settings.path("HOME/.local/state/connection") else fail Refusal.no_home
  if not is_absolute(state) { fail Refusal.relative_home }
  state
}

fn is_absolute(path: Path) -> Bool { path.display().starts_with("/") }

// Also returns what's saved, which is none if the file is missing or empty.
pub fn open(path: Path) -> (SaveFile, Progress?) {
  name = path.display()

  // Look first, so that no lock is left beside a file that isn't a save.
  _ = read(path)
  lock = reserve(path) catch e {
    fail if e.reason is :busy { Refusal.in_use(name) } else { Refusal.cannot_make(name, e.reason) }
  }

  // Another game may have saved since that look.
  (SaveFile { path, lock }, read(path))
}

// A write replaces the file, so the lock is on one beside it, wherever a link leads.
fn reserve(path: Path) -> io.Lock {
  target = file_details.resolve_link(path)
  lock = io.lock("{target}.lock", wait: 0s)

  // The save isn't made until there's a change, so try now whether it can be.
  if not io.exists(target) {
    _ = io.create_new(target, replacing: none)
    io.remove(target)
  }

  lock
}

fn read(path: Path) -> Progress? {
  contents = file_details.open_regular_file(path).read_all() catch e {
    if e.reason is :missing { return none }
    fail Refusal.unreadable(path.display(), e.reason)
  }

  if contents.is_empty() { return none }
  json.decode_saved<Progress>(contents) catch _ { fail Refusal.damaged(path.display()) }
}

// Whatever goes wrong, the file is left with the old progress or the new.
pub fn SaveFile.write(self, progress: Progress) {
  // A plain call on a file holds up every task, including the one that reads the keys.
  cores.without_blocking(() => io.save(@path, json.encode(progress))) catch cores.Interrupted(_) {
    fail io.error(@path, :canceled)
  }
}
