import system { FakeDisk, FakeEnv }
import ./game { Game }

with Env = FakeEnv.new(), Fs, Disk, FileInfo, FileControl = FakeDisk.new()

fn on_level(level: Size) -> Progress {
  var game = Game()
  game.open_level(level)
  game.progress()
}

fn save(path: Path, progress: Progress) { open(path).0.write(progress) }

test "what's written is there for the next game" {
  save("game", on_level(3))
  expect open("game").1 == on_level(3)
}

test "a save that's missing or empty has no progress, and is left as it is" {
  expect open("game").1 is none and not Fs.files.has("game")
  Fs.files["game"] = []
  expect open("game").1 is none and Fs.files["game"].is_empty()
}

test "the usual save is among the player's state, in folders that are made for it" {
  expect open_usual() fails :no_home
  Env.vars["HOME"] = "/home/ada"
  expect open_usual().0.path.display() == "/home/ada/.local/state/connection/save.json"
  Env.vars["XDG_STATE_HOME"] = "/home/ada/state"
  expect open_usual().0.path.display() == "/home/ada/state/connection/save.json"
}

test "an XDG_STATE_HOME that doesn't begin with / is as good as none" {
  Env.vars["XDG_STATE_HOME"] = each("rel", "~/state")
  expect open_usual() fails :no_home
  Env.vars["HOME"] = "/home/ada"
  expect open_usual().0.path.display() == "/home/ada/.local/state/connection/save.json"
}

const beginnings: List<Text> = ["/", "//", "", "./", "../", "~", "~/", " /", "$HOME/"]
const names: List<Text> = ["", "a", "a/b/", "é"]

type Beginning = Size where it < beginnings.size
type Name = Size where it < names.size

test "whatever the variables are, the usual save doesn't depend on the working folder" (
  state: (Beginning, Name)?,
  home: (Beginning, Name)?,
) {
  for (variable, value) in [("XDG_STATE_HOME", state), ("HOME", home)] {
    if value is some((beginning, name)) { Env.vars[variable] = beginnings[beginning] + names[name] }
  }

  if Env.vars.any((_, value) => value.starts_with("/")) {
    expect open_usual().0.path.display().starts_with("/")
  } else {
    expect open_usual() fails :no_home | :relative_home
  }

  expect io.list_names(".").is_empty()
}

// This is how the first version to save wrote them, and it has to keep opening.
const first_format = `{"open_level":0,"levels":[{"timetable":[{"out":{"departs":0,"waits":[]},`
  + `"back":{"departs":43,"waits":[]}},{"out":{"departs":10,"waits":[]},`
  + `"back":{"departs":30,"waits":[]}}],"best":[{"out":{"departs":0,"waits":[]},`
  + `"back":{"departs":41,"waits":[]}},{"out":{"departs":10,"waits":[]},`
  + `"back":{"departs":30,"waits":[]}}]}]}`

test "a save from the first version opens" {
  Fs.files["game"] = copy first_format.bytes
  game = Game.restore(open("game").1 else panic("it has progress"))
  expect game.editor().timetable[0].back.departs == 43
  expect game.attempts[0].best == game.level().solution
}

fn expect_refused(contents: [u8]) {
  Fs.files["game"] = copy contents
  expect open("game") fails :damaged("game")
  expect Fs.files.keys() == ["game"] and Fs.files["game"] == contents
}

test "a file that isn't a valid save is refused, and nothing is touched" {
  expect_refused(
    each(
      "hello",
      "\n",
      `{}`,
      `{"open_level":0,"levels":[]}`,
      first_format + "hello",
      first_format.replace("43", "60"),
      first_format.replace("43", "-1"),
      first_format.replace(`"open_level":0`, `"open_level":1`),
      first_format.replace("best", "bext"),
    ).bytes
  )
}

test "a save that's cut short anywhere is refused" {
  whole = json.encode(on_level(3))
  for size in 1..whole.size { expect_refused(whole.bytes[..size]) }
}

test "a save that can't be read or made is refused" {
  save("game", on_level(3))
  Fs.denied = ["game"]
  expect open("game") fails :unreadable("game", :denied)
  io.make_folders("folder")
  expect open("folder") fails :unreadable("folder", :is_folder)
  expect open("/dev/null") fails :unreadable("/dev/null", :not_file)
  expect open("nowhere/game") fails :cannot_make("nowhere/game", :missing)
}

test "a lock that's left over doesn't hide that the save can't be made" {
  io.make_folders("folder")
  _ = open("folder/game")
  file_details.chmod("folder", 0o500)
  expect open("folder/game") fails :cannot_make("folder/game", :denied)
}

test "a save is in use until its game lets go, by any name and after any number of writes" {
  file_details.make_symlink("game", at: "link")
  (file, _) = open(each<Path>("game", "link"))
  for level in 0..each(0..3) { file.write(on_level(level)) }
  expect open(each<Path>("game", "./game", "link")) fails :in_use(_)
  expect open("other").1 is none
  file.write(on_level(7))
  _ = take file
  expect open("game").1 == on_level(7)
}

test "a power cut at any point of a write leaves the old progress or the new" {
  save("game", on_level(1))
  Disk.power_loss_after = each(0..10)
  is_written = {
    save("game", on_level(2))
    true
  } catch _ {
    false
  }

  Disk.restart(each(0..10))
  held = open("game")
  found = held.1
  expect found == on_level(2) or (found == on_level(1) and not is_written)
}
