// These tests run the real main from one sitting to the next, on a simulated machine.
import unix { SignalKind }
import server/scenarios {
  CommandResult, DiskFault, HostProcess, becomes_true, consistently, main_host, power_loss,
  read_file, run_command, set_disk_fault, wait, write_file,
}
import ./keyboard { ctrl_c, ctrl_z, down, escape, up }
import ./main
import ./simulated_game {
  DelayIndex, DiskIndex, Exit, Tenths, at_home, changes_to_disk, delays, disks,
  expect_saved_departure, expect_shown, given_up_line, has_left_board, leave, lines_left, press,
  saved_line, screen, start_at, two_slow_changes, usual_folder, usual_save, waiting_line,
  win_first_level,
}

with scenarios

test "a win is there at the next sitting, without its news or undo" {
  at_home(() => {
    win_first_level()
    expect read_file(usual_save) is not none
    game = start_at(1)
    press(game, "\r", "Blue Market :10 ▸ Quay :19")
    expect_shown(game, ["Market :43 ▸ Mill :51", "✓ Everyone makes it! 40 min in all, ★ at 38"])
    before = screen(game)
    expect not before.contains("sooner")
    game.type_text("u")
    expect consistently(1s, () => screen(game) == before)
    press(game, escape, "✓ 1. The 8 O'Clock 2 routes, 1 resident 40 min")
    expect screen(game).lines().count(row => row.contains(" routes, ") and row.contains(" min │"))
      == 1
  })
}

test "a best outlasts r, and then a kill or a power cut" {
  at_home(() => {
    win_first_level()
    killed = start_at(1)
    killed.type_text("\r{down}41r")
    wait(each(1s, 2s))
    leave(killed, each<Exit>(:kill, :power_cut))

    game = start_at(1)
    press(game, "\r", "Blue Market :00 ▸")
    expect_shown(game, ["Market :30 ▸ Mill", "On time: 0 of 2"])
    press(game, escape, "★ 1. The 8 O'Clock 2 routes, 1 resident 38 min")
    press(game, escape, "Blue Market :00 ▸")
    press(game, "b", "★ Everyone makes it, in a record 38 min!")
    expect_shown(game, [
      "Blue Market :10 ▸",
      "Market :41 ▸ Mill",
      "Ada gets to work 50 min sooner.",
    ])
    press(game, "u", "Blue Market :00 ▸")
    expect_shown(game, ["Market :30 ▸ Mill"])
    press(game, escape, "★ 1. The 8 O'Clock")
  })
}

test "the open level and the last edit are kept, however the game is ended" {
  at_home(() => {
    game = start_at(1)
    press(game, "\r{escape}", "8. Everyone 4 routes")
    press(game, "\x1b[F\r\r", "Red Church :00 ▸")
    before = screen(game)
    game.type_text("b")
    expect consistently(1s, () => screen(game) == before)

    // On a slow disk, the game ends during the write.
    if each(false, true) { set_disk_fault(:slow(200ms)) }
    (exit, exit_code) =
      each<(Exit, Int)>((:ctrl_c, 130), (:sigterm, 143), (:hangup, 129), (:end_of_input, 130))

    // Only a key is sure to come after the digits, so the others wait until those have been read.
    if exit is :ctrl_c {
      game.type_text("53{ctrl_c}")
    } else {
      press(game, "53", "Church :53")
      leave(game, exit)
    }

    expect game.wait_for_exit(2s) == exit_code
    set_disk_fault(:ok)
    press(start_at(8), "\r", "Red Church :53 ▸")
  })
}

fn expect_refusal(options: Str, reason: Str) {
  result = run_command(options)
  expect result == CommandResult {
    exit_code: 1,
    stderr: "connection: {reason}. To play without saving, use --no-save.\n",
  }
}

test "a file that isn't a whole save stops the game from starting, and is left as it was" {
  at_home(() => {
    win_first_level()
    whole = read_file(usual_save) else panic("it was saved")
    contents = each("hello", whole[..whole.size / 2])
    write_file("other", contents)
    expect_refusal("--save other", "the file other isn't a whole and valid save")
    expect read_file("other") == contents
  })
}

test "the game says if its save can't be read or made" {
  at_home(() => {
    write_file("folder/file", "")
    expect_refusal("--save folder", "the save folder can't be read: it's a folder")
    expect_refusal("--save no/game", "the save no/game can't be made: no such file or folder")
  })
}

test "with a relative XDG_STATE_HOME, the stars are kept under HOME" {
  setting = each("XDG_STATE_HOME=rel", "XDG_STATE_HOME=~/state")
  scenarios.run(main.main, autostart: false, settings: ["HOME=/home/ada", setting], () => {
    game = start_at(1)
    game.type_text("\r{down}{down}10{up}41q")
    expect game.wait_for_exit(1s) == 0 and read_file(usual_save) is not none
    press(start_at(1), "\r{escape}", "★ 1. The 8 O'Clock 2 routes, 1 resident 38 min")
  })
}

test "the game won't start if its save could only be under the working folder" {
  (setting, reason) =
    each(("XDG_STATE_HOME=rel", "HOME isn't set"), ("HOME=rel", "HOME doesn't begin with /"))
  scenarios.run(main.main, autostart: false, settings: [setting], () => {
    expect_refusal("", "the save can't be made, since {reason}")
  })
}

test "--save needs no HOME, and leaves just the save and its lock" {
  scenarios.run(main.main, autostart: false, settings: [each("HOME=", "HOME=rel")], () => {
    game = start_at(1, "--save mine")
    game.type_text("\r{down}{down}10{up}41q")
    expect game.wait_for_exit(1s) == 0
    expect main_host().edit_disk(disk => disk.files.keys()).sorted() == ["mine", "mine.lock"]
    press(
      start_at(1, "--save mine"),
      "\r{escape}",
      "★ 1. The 8 O'Clock 2 routes, 1 resident 38 min",
    )
  })
}

test "--no-save reads and writes nothing, and q asks first" {
  at_home(() => {
    if each(false, true) { win_first_level() }
    before = changes_to_disk()
    game = start_at(1, "--no-save")
    press(game, "\r", "Blue Market :00 ▸")
    press(game, "+q", "Your timetables and stars aren't saved.")
    game.type_text("y")
    expect game.wait_for_exit(1s) == 0 and changes_to_disk() == before
  })
}

test "--save with --no-save is a usage error" {
  at_home(() => {
    result = run_command("--save game --no-save")
    expect result.exit_code == 2 and result.stderr.contains("can't be used together")
  })
}

test "a save has one game at a time, and other games play beside it" {
  at_home(() => {
    first = start_at(1)
    press(first, "\r5", "Red Mill :05")
    expect_refusal(
      each("", "--save {usual_save}"),
      "the save {usual_save} is in use by another game",
    )
    games = [first, start_at(1, "--save other"), start_at(1, "--no-save")]
    for at, game in games { game.type_text("\r1{at}{ctrl_c}") }
    for game in games { expect game.wait_for_exit(1s) == 130 }
    expect_saved_departure(10)
    press(start_at(1, "--save other"), "\r", "Red Mill :11")
  })
}

test "a game that's left alone, or only looked at, writes nothing" {
  at_home(() => {
    win_first_level()
    game = start_at(1)
    if each(false, true) { press(game, "\r+", "Red Mill :01") }
    wait(1s)
    before = changes_to_disk()
    game.type_text("m\r{down}\t?")
    wait(1m)
    game.type_text(ctrl_c)
    expect game.wait_for_exit(1s) == 130 and changes_to_disk() == before
  })
}

test "q waits for a slow disk, and doesn't ask, even from a dialog" {
  at_home(() => {
    game = start_at(1)
    set_disk_fault(:slow(1s))
    game.type_text("\r53{each("", "m", "?")}q")
    expect game.wait_for_exit(10s) == 0
    expect_saved_departure(53)
  })
}

test "q tries a failed save again, and asks only if that fails too" {
  at_home(() => {
    game = start_at(1)
    set_disk_fault(:full)
    press(game, "\r53q", "Your latest changes aren't saved.")
    set_disk_fault(:ok)
    game.type_text(each("nq", "q", "y"))
    expect game.wait_for_exit(1s) == 0
    expect_saved_departure(53)
  })
}

// Earns level 1's star on a disk that has just filled, and asks to quit.
fn earn_unsaved_star() -> HostProcess {
  win_first_level()
  game = start_at(1)
  press(game, "\r", "✓ Everyone makes it!")
  set_disk_fault(:full)
  press(game, "{down}41", "Not saved ★ Everyone makes it, in a record 38 min!")
  press(game, "q", "Quit?")
  game
}

test "on a full disk the game says Not saved, and the last good save stays" {
  at_home(() => {
    game = earn_unsaved_star()
    game.type_text("y")
    expect game.wait_for_exit(1s) == 0
    expect game.terminal_output().contains("connection: Not saved: ")
    set_disk_fault(:ok)
    next = start_at(1)
    press(next, "\r", "Market :43 ▸ Mill")
    press(next, escape, "✓ 1. The 8 O'Clock")
  })
}

test "once there's room, the next change is saved with all that wasn't" {
  at_home(() => {
    game = earn_unsaved_star()
    press(game, "n", "Market :41 ▸ Mill")
    set_disk_fault(:ok)
    before = changes_to_disk()
    expect consistently(3s, () => screen(game).contains("Not saved"))
    expect changes_to_disk() == before
    press(game, "+", "O'Clock ✓ Everyone makes it! 39 min")
    game.signal(:kill)
    next = start_at(1)
    press(next, "\r", "Market :42 ▸ Mill")
    press(next, escape, "★ 1. The 8 O'Clock 2 routes, 1 resident 38 min")
  })
}

test "saving between two digits doesn't end the number" {
  at_home(() => {
    game = start_at(1)
    press(game, "\r5", "Red Mill :05")
    wait(1s)
    press(game, "3", "Red Mill :53")
  })
}

test "a slow disk holds up no key, and the game says Not saved until it has caught up" {
  at_home(() => {
    game = start_at(1)
    press(game, "\r", "Red Mill :00")
    set_disk_fault(:slow(2s))
    for minute in 1..=9 {
      game.type_text("+")
      wait(100ms)
      expect screen(game).contains("Red Mill :0{minute}")
      if minute < 5 { expect not screen(game).contains("Not saved") }
    }

    wait(100ms)
    expect screen(game).contains("Not saved")
    expect becomes_true(10s, () => not screen(game).contains("Not saved"))
    power_loss()
    expect_saved_departure(9)
  })
}

test "numbers are typed as usual while the disk is slow or hung, and are saved in the end" {
  at_home(() => {
    game = start_at(1)
    press(game, "\r{down}{down}", "Red Mill :00")
    set_disk_fault(each<DiskFault>(:slow(2s), :stalled(usual_folder)))
    for (key, shown) in [
      ("1", "Blue Market :01"),
      ("0", "Blue Market :10"),
      (up, "Blue Market :10"),
      ("4", "Market :04 ▸ Mill"),
      ("1", "Market :41 ▸ Mill"),
    ] {
      game.type_text(key)
      wait(200ms)
      expect screen(game).contains(shown)
    }

    expect_shown(game, [
      "Not saved ★ Everyone makes it, in a record 38 min!",
      "Ada gets home 49 min sooner.",
    ])
    set_disk_fault(:ok)
    expect becomes_true(5s, () => not screen(game).contains("Not saved"))
    game.type_text("q")
    expect game.wait_for_exit(1s) == 0
    next = start_at(1)
    press(next, "\r", "Blue Market :10")
    expect_shown(next, ["Market :41 ▸ Mill", "★ Everyone makes it, in a record 38 min!"])
  })
}

test "q asks if the disk keeps it waiting, and the game still finishes the write" {
  at_home(() => {
    game = start_at(1)
    set_disk_fault(:slow(10s))
    game.type_text("\r5q")
    wait(5s)
    press(game, "", "Your latest changes aren't saved.")
    game.type_text("y")
    expect game.wait_for_exit(1m) == 0
    expect_saved_departure(5)
  })
}

const playing_keys: List<Text> = [up, down, "+", "]", "0", "1", "4", "u", "r", "s", "b", "\t", "m"]

type PlayingKey = Size where it < playing_keys.size

test "whatever the disk does, each key at once shows what it does in a game with no disk" (
  steps: [(DiskIndex, PlayingKey, Tenths); 8],
) {
  set_time_limit(120s)
  at_home(() => {
    (game, twin) = (start_at(1), start_at(1, "--no-save"))
    for player in [game, twin] { press(player, "\r", "Red Mill :00") }
    for (disk, key, tenths) in steps {
      set_disk_fault(disks[disk], optional: true)
      for player in [game, twin] { player.type_text(playing_keys[key]) }
      wait(100ms)
      expect screen(game).replace(" Not saved", "") == screen(twin)
      wait(200ms * tenths)
    }
  })
}

type SuddenExit = Exit where it is :kill | :power_cut | :ctrl_c | :sigterm

test "however the disk does and the game ends, only the last second is lost without a warning" (
  steps: [(DiskIndex, Tenths); 5],
  exit: SuddenExit,
) {
  set_time_limit(120s)
  at_home(() => {
    game = start_at(1)
    press(game, "\r", "Red Mill :00")

    // Each step adds a minute to Red's departure, and then lets some tenths of a second pass.
    for (disk, tenths) in steps {
      set_disk_fault(disks[disk], optional: true)
      game.type_text("+")
      wait(100ms * tenths)
    }

    is_warned = screen(game).contains("Not saved")
    leave(game, exit)

    // After Ctrl-C, the game waits for as long as the disk is hung.
    _ = game.wait_for_exit(1m)
    set_disk_fault(:ok)
    expect game.wait_for_exit(1s) is not none
    next = start_at(1)
    press(next, "\r", "Red Mill :0")
    kept = List
        .filled_by(6, minute => minute)
        .first_where(minute => screen(next).contains("Red Mill :0{minute}"))
      else panic("Red never left at that minute")
    if not is_warned { expect steps[kept..].sum(step => step.1) <= 10 }
    if exit is :ctrl_c | :sigterm and not game.terminal_output().contains("Not saved") {
      expect kept == steps.size
    }
  })
}

test "a change is saved before Ctrl-Z suspends the game" {
  at_home(() => {
    game = start_at(1)
    set_disk_fault(:slow(200ms))
    game.type_text("\r5{ctrl_z}")
    expect becomes_true(2s, () => has_left_board(game))
    power_loss()
    expect_saved_departure(5)
  })
}

test "Ctrl-Z says Not saved while it waits for the disk, and as it suspends the game" {
  at_home(() => {
    game = two_slow_changes(3s)
    game.type_text(ctrl_z)
    wait(750ms)
    expect screen(game).starts_with("1. The 8 O'Clock Not saved")
    wait(4s)
    expect not has_left_board(game)
    wait(500ms)
    expect lines_left(game) == [waiting_line]
    press(game, "", "1. The 8 O'Clock Not saved")
    expect becomes_true(8s, () => not screen(game).contains("Not saved"))
    game.type_text("q")
    expect game.wait_for_exit(1s) == 0 and lines_left(game) == [waiting_line, saved_line]
    expect_saved_departure(2)
  })
}

test "a signal waits five seconds for the disk, and says Not saved and nothing else" {
  at_home(() => {
    game = two_slow_changes(3s)
    signal = each<SignalKind>(:term, :int, :hup)
    game.signal(signal)
    wait(750ms)
    expect lines_left(game) == [waiting_line]
    expect game.wait_for_exit(4s) is none and game.wait_for_exit(500ms) == Int(signal.exit_code())
    expect lines_left(game) == [waiting_line, given_up_line]
  })
}

test "Ctrl-C says Not saved while it waits for the disk, and then takes that back" {
  at_home(() => {
    game = two_slow_changes(3s)
    game.type_text(ctrl_c)
    wait(750ms)
    expect lines_left(game) == [waiting_line]
    expect game.wait_for_exit(12s) == 130 and lines_left(game) == [waiting_line, saved_line]
    expect_saved_departure(2)
  })
}

test "a signal ends Ctrl-C's wait, but not until five seconds after the Ctrl-C" {
  at_home(() => {
    game = start_at(1)
    press(game, "\r", "Red Mill :00")
    set_disk_fault(:slow(10s))
    game.type_text("+{ctrl_c}")
    delay = each(2s, 7s)
    expect game.wait_for_exit(delay) is none
    game.signal(:term)
    if delay == 2s { expect game.wait_for_exit(2800ms) is none }
    expect game.wait_for_exit(400ms) == 143
    expect lines_left(game) == [waiting_line, given_up_line]
  })
}

test "SIGQUIT puts the terminal back, and saves without a word" {
  at_home(() => {
    game = start_at(1)
    press(game, "\r+", "Red Mill :01")
    game.signal(:quit)
    expect game.wait_for_exit(1s) == 131 and has_left_board(game) and game.stderr() == ""
    expect_saved_departure(1)
  })
}

test "with --no-save, Ctrl-Z warns of nothing, and the question on quitting outlasts it" {
  at_home(() => {
    game = start_at(1, "--no-save")
    press(game, "\r+q", "Quit?")
    game.type_text(ctrl_z)
    expect becomes_true(1s, () => has_left_board(game))
    press(game, "", "Your timetables and stars aren't saved.")
    press(game, "n", "Blue Market :00 ▸ Quay :09")
    expect screen(game).contains("Red Mill :01") and not screen(game).contains("Quit?")
    expect game.stderr() == ""
  })
}

test "q says Not saved while it waits for the disk" {
  at_home(() => {
    game = two_slow_changes(1s)
    game.type_text("q")
    wait(750ms)
    expect screen(game).starts_with("1. The 8 O'Clock Not saved")
    expect game.wait_for_exit(4s) == 0 and lines_left(game).is_empty()
    expect_saved_departure(2)
  })
}

test "keys that come while q or Ctrl-Z waits for the disk change nothing" {
  at_home(() => {
    game = two_slow_changes(1s)
    exit = each<Exit>(:q, :ctrl_z)
    leave(game, exit)
    for key in ["n", "+", "ls 41\r", "q", ctrl_z] {
      game.type_text(key)
      wait(200ms)
      expect screen(game).contains("Red Mill :02")
    }

    expect becomes_true(4s, () => has_left_board(game))
    if exit is :ctrl_z {
      press(game, "", "Red Mill :02")
      game.type_text("q")
    }

    expect game.wait_for_exit(1s) == 0
    expect_saved_departure(2)
  })
}

test "y may be typed ahead of the question, and Ctrl-C needn't wait for it" {
  at_home(() => {
    game = two_slow_changes(3s)
    (key, exit_code) = each(("y", 0), (ctrl_c, 130))
    press(game, "q{key}", waiting_line)
    expect game.wait_for_exit(12s) == exit_code
    expect_saved_departure(2)
  })
}

test "n goes back to the board at once, even after another q" {
  at_home(() => {
    game = two_slow_changes(4s)
    game.type_text("q")
    wait(5s)
    press(game, "", "Quit?")
    press(game, "qn+", "Red Mill :03")
    expect game.wait_for_exit(1m) is none and not screen(game).contains("Quit?")
  })
}

test "Ctrl-Z on a full disk leaves word that the game isn't saved" {
  at_home(() => {
    game = start_at(1)
    set_disk_fault(:full)
    game.type_text("\r5{ctrl_z}")
    expect becomes_true(1s, () => game.terminal_output().contains("connection: Not saved: "))
  })
}

test "the question on quitting says so once everything is saved, and stays open" {
  at_home(() => {
    game = start_at(1)
    press(game, "\r", "Red Mill :00")
    set_disk_fault(:slow(4s))
    game.type_text("+q")
    wait(950ms)
    expect screen(game).starts_with("1. The 8 O'Clock Not saved")
    expect consistently(3s, () => not screen(game).contains("Quit?"))
    wait(1500ms)
    expect_shown(game, ["Not saved", "Your latest changes aren't saved."])
    expect becomes_true(4s, () => not screen(game).contains("Not saved"))
    expect consistently(3s, () => screen(game).contains("Everything is saved now."))
    if each(false, true) {
      press(game, "n", "Blue Market :00 ▸ Quay :09")
      expect not screen(game).contains("Quit?") and game.exit_code() is none
    } else {
      game.type_text("y")
      expect game.wait_for_exit(1s) == 0 and lines_left(game).is_empty()
      expect_saved_departure(1)
    }
  })
}

// These give the game a chance to warn.
type GentleExit = Exit where it is not :kill | :power_cut

test "however a game is left, and left again, it warns of what it may lose and of nothing else" (
  disk: DiskIndex,
  steps: [(GentleExit, DelayIndex); 3],
) {
  set_time_limit(120s)
  at_home(() => {
    game = start_at(1)
    press(game, "\r", "Red Mill :00")
    set_disk_fault(disks[disk], optional: true)
    game.type_text("+")
    wait(100ms)

    var age = 100ms
    for (exit, delay) in steps[..each(1..=3)] {
      if game.exit_code() is none { leave(game, exit) }
      wait(delays[delay])
      age += delays[delay]
    }

    (exit_code, lines) = (game.exit_code(), lines_left(game))
    ends_with_warning = lines.last() is some(line) and line.contains("Not saved")
    is_warned = ends_with_warning or screen(game).contains("Not saved")
    if exit_code is none { game.signal(:kill) }
    set_disk_fault(:ok)
    next = start_at(1)
    press(next, "\r", "Red Mill :0")
    is_lost = not screen(next).contains("Red Mill :01")
    if exit_code is none {
      if is_lost and age >= 1s { expect is_warned }
      return
    }

    expect lines.all(line => line.starts_with("connection: "))
    if is_lost { expect ends_with_warning }

    // None of these disks takes five seconds over one write.
    if disks[disk] is :ok | :slow(_) { expect not is_lost and not ends_with_warning }
    if disks[disk] is :ok { expect lines.is_empty() }
  })
}

test "whatever the disk does meanwhile, the question on quitting is true" (
  steps: [(DiskIndex, Bool, DelayIndex); 3],
) {
  set_time_limit(120s)
  at_home(() => {
    game = start_at(1)
    set_disk_fault(each<DiskFault>(:stalled(usual_folder), :full))
    game.type_text("\r+q")
    wait(6s)
    for (disk, presses_q, delay) in steps {
      set_disk_fault(disks[disk], optional: true)
      if presses_q { game.type_text("q") }

      // The title bar has a second in which to warn of a write that has just been asked for.
      wait(1s + delays[delay])
      if game.exit_code() is not none { return }
      shown = screen(game)
      expect shown.contains("Your latest changes aren't saved.") == shown.contains("Not saved")
      expect shown.contains("Everything is saved now.") != shown.contains("Not saved")
    }

    if screen(game).contains("Everything is saved now.") {
      power_loss()
      expect_saved_departure(1)
    }
  })
}
