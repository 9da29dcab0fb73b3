// Which save the game opens, and when it refuses to start.
import server/scenarios { CommandResult, main_host, read_file, run_command, write_file }
import ./keyboard { ctrl_c, down, escape, up }
import ./main
import ./simulated_game {
  at_home, changes_to_disk, expect_saved_departure, press, start_at, usual_save, win_first_level,
}

with scenarios

fn expect_refusal(options: Str, reason: Str) {
  result = run_command(options)
  expect result == CommandResult {
    exit_code: 1,
    stderr: "connection: {reason}. To play without saving, use --no-save.\n",
  }
}

test "a file that isn't a whole save stops the game from starting, and is left as it was" {
  at_home(() => {
    win_first_level()
    whole = read_file(usual_save) else panic("it was saved")
    contents = each("hello", whole[..whole.size / 2])
    write_file("other", contents)
    expect_refusal("--save other", "the file other isn't a whole and valid save")
    expect read_file("other") == contents
  })
}

test "the game says if its save can't be read or made" {
  at_home(() => {
    write_file("folder/file", "")
    expect_refusal("--save folder", "the save folder can't be read: it's a folder")
    expect_refusal("--save no/game", "the save no/game can't be made: no such file or folder")
  })
}

test "with a relative XDG_STATE_HOME, the stars are kept under HOME" {
  setting = each("XDG_STATE_HOME=rel", "XDG_STATE_HOME=~/state")
  scenarios.run(main.main, autostart: false, settings: ["HOME=/home/ada", setting], () => {
    game = start_at(1)
    game.type_text("\r{down}{down}10{up}41q")
    expect game.wait_for_exit(1s) == 0 and read_file(usual_save) is not none
    press(start_at(1), "\r{escape}", "★ 1. The 8 O'Clock 2 routes, 1 resident 38 min")
  })
}

test "the game won't start if its save could only be under the working folder" {
  (setting, reason) =
    each(("XDG_STATE_HOME=rel", "HOME isn't set"), ("HOME=rel", "HOME doesn't begin with /"))
  scenarios.run(main.main, autostart: false, settings: [setting], () => {
    expect_refusal("", "the save can't be made, since {reason}")
  })
}

test "--save needs no HOME, and leaves just the save and its lock" {
  scenarios.run(main.main, autostart: false, settings: [each("HOME=", "HOME=rel")], () => {
    game = start_at(1, "--save mine")
    game.type_text("\r{down}{down}10{up}41q")
    expect game.wait_for_exit(1s) == 0
    expect main_host().edit_disk(disk => disk.files.keys()).sorted() == ["mine", "mine.lock"]
    press(
      start_at(1, "--save mine"),
      "\r{escape}",
      "★ 1. The 8 O'Clock 2 routes, 1 resident 38 min",
    )
  })
}

test "--no-save reads and writes nothing, and q asks first" {
  at_home(() => {
    if each(false, true) { win_first_level() }
    before = changes_to_disk()
    game = start_at(1, "--no-save")
    press(game, "\r", "Blue Market :00 ▸")
    press(game, "+q", "Your timetables and stars aren't saved.")
    game.type_text("y")
    expect game.wait_for_exit(1s) == 0 and changes_to_disk() == before
  })
}

test "--save with --no-save is a usage error" {
  at_home(() => {
    result = run_command("--save game --no-save")
    expect result.exit_code == 2 and result.stderr.contains("can't be used together")
  })
}

test "a save has one game at a time, and other games play beside it" {
  at_home(() => {
    first = start_at(1)
    press(first, "\r5", "Red Mill :05")
    expect_refusal(
      each("", "--save {usual_save}"),
      "the save {usual_save} is in use by another game",
    )
    games = [first, start_at(1, "--save other"), start_at(1, "--no-save")]
    for at, game in games { game.type_text("\r1{at}{ctrl_c}") }
    for game in games { expect game.wait_for_exit(1s) == 130 }
    expect_saved_departure(10)
    press(start_at(1, "--save other"), "\r", "Red Mill :11")
  })
}
