// These tests run the real main from one sitting to the next, on a simulated machine.
import unix { SignalKind }
import server/scenarios {
  DiskFault, becomes_true, consistently, power_loss, read_file, set_disk_fault, wait,
}
import ./keyboard { ctrl_c, ctrl_z, down, escape }
import ./simulated_game {
  DelayIndex, DiskIndex, Exit, at_home, changes_to_disk, delays, disks, expect_saved_departure,
  expect_shown, given_up_line, has_left_board, leave, lines_left, press, saved_line, screen,
  start_at, two_slow_changes, usual_folder, usual_save, waiting_line, win_first_level,
}

with scenarios

test "a win is there at the next sitting, without its news or undo" {
  at_home(() => {
    win_first_level()
    expect read_file(usual_save) is not none
    game = start_at(1)
    press(game, "\r", "Blue Market :10 ▸ Quay :19")
    expect_shown(game, ["Market :43 ▸ Mill :51", "✓ Everyone makes it! 40 min in all, ★ at 38"])
    before = screen(game)
    expect not before.contains("sooner")
    game.type_text("u")
    expect consistently(1s, () => screen(game) == before)
    press(game, escape, "✓ 1. The 8 O'Clock 2 routes, 1 resident 40 min")
    expect screen(game).lines().count(row => row.contains(" routes, ") and row.contains(" min │"))
      == 1
  })
}

test "a best outlasts r, and then a kill or a power cut" {
  at_home(() => {
    win_first_level()
    killed = start_at(1)
    killed.type_text("\r{down}41r")
    wait(each(1s, 2s))
    leave(killed, each<Exit>(:kill, :power_cut))

    game = start_at(1)
    press(game, "\r", "Blue Market :00 ▸")
    expect_shown(game, ["Market :30 ▸ Mill", "On time: 0 of 2"])
    press(game, escape, "★ 1. The 8 O'Clock 2 routes, 1 resident 38 min")
    press(game, escape, "Blue Market :00 ▸")
    press(game, "b", "★ Everyone makes it, in a record 38 min!")
    expect_shown(game, [
      "Blue Market :10 ▸",
      "Market :41 ▸ Mill",
      "Ada gets to work 50 min sooner.",
    ])
    press(game, "u", "Blue Market :00 ▸")
    expect_shown(game, ["Market :30 ▸ Mill"])
    press(game, escape, "★ 1. The 8 O'Clock")
  })
}

test "the open level and the last edit are kept, however the game is ended" {
  at_home(() => {
    game = start_at(1)
    press(game, "\r{escape}", "8. Everyone 4 routes")
    press(game, "\x1b[F\r\r", "Red Church :00 ▸")
    before = screen(game)
    game.type_text("b")
    expect consistently(1s, () => screen(game) == before)

    // On a slow disk, the game ends during the write.
    if each(false, true) { set_disk_fault(:slow(200ms)) }
    (exit, exit_code) =
      each<(Exit, Int)>((:ctrl_c, 130), (:sigterm, 143), (:hangup, 129), (:end_of_input, 130))

    // Only a key is sure to come after the digits, so the others wait until those have been read.
    if exit is :ctrl_c {
      game.type_text("53{ctrl_c}")
    } else {
      press(game, "53", "Church :53")
      leave(game, exit)
    }

    expect game.wait_for_exit(2s) == exit_code
    set_disk_fault(:ok)
    press(start_at(8), "\r", "Red Church :53 ▸")
  })
}

test "a game that's left alone, or only looked at, writes nothing" {
  at_home(() => {
    win_first_level()
    game = start_at(1)
    if each(false, true) { press(game, "\r+", "Red Mill :01") }
    wait(1s)
    before = changes_to_disk()
    game.type_text("m\r{down}\t?")
    wait(1m)
    game.type_text(ctrl_c)
    expect game.wait_for_exit(1s) == 130 and changes_to_disk() == before
  })
}

test "q waits for a slow disk, and doesn't ask, even from a dialog" {
  at_home(() => {
    game = start_at(1)
    set_disk_fault(:slow(1s))
    game.type_text("\r53{each("", "m", "?")}q")
    expect game.wait_for_exit(10s) == 0
    expect_saved_departure(53)
  })
}

test "q tries a failed save again, and asks only if that fails too" {
  at_home(() => {
    game = start_at(1)
    set_disk_fault(:full)
    press(game, "\r53q", "Your latest changes aren't saved.")
    set_disk_fault(:ok)
    game.type_text(each("nq", "q", "y"))
    expect game.wait_for_exit(1s) == 0
    expect_saved_departure(53)
  })
}

test "saving between two digits doesn't end the number" {
  at_home(() => {
    game = start_at(1)
    press(game, "\r5", "Red Mill :05")
    wait(1s)
    press(game, "3", "Red Mill :53")
  })
}

test "q asks if the disk keeps it waiting, and the game still finishes the write" {
  at_home(() => {
    game = start_at(1)
    set_disk_fault(:slow(10s))
    game.type_text("\r5q")
    wait(5s)
    press(game, "", "Your latest changes aren't saved.")
    game.type_text("y")
    expect game.wait_for_exit(1m) == 0
    expect_saved_departure(5)
  })
}

test "a change is saved before Ctrl-Z suspends the game" {
  at_home(() => {
    game = start_at(1)
    set_disk_fault(:slow(200ms))
    game.type_text("\r5{ctrl_z}")
    expect becomes_true(2s, () => has_left_board(game))
    power_loss()
    expect_saved_departure(5)
  })
}

test "Ctrl-Z says Not saved while it waits for the disk, and as it suspends the game" {
  at_home(() => {
    game = two_slow_changes(3s)
    game.type_text(ctrl_z)
    wait(750ms)
    expect screen(game).starts_with("1. The 8 O'Clock Not saved")
    wait(4s)
    expect not has_left_board(game)
    wait(500ms)
    expect lines_left(game) == [waiting_line]
    press(game, "", "1. The 8 O'Clock Not saved")
    expect becomes_true(8s, () => not screen(game).contains("Not saved"))
    game.type_text("q")
    expect game.wait_for_exit(1s) == 0 and lines_left(game) == [waiting_line, saved_line]
    expect_saved_departure(2)
  })
}

test "a signal waits five seconds for the disk, and says Not saved and nothing else" {
  at_home(() => {
    game = two_slow_changes(3s)
    signal = each<SignalKind>(:term, :int, :hup)
    game.signal(signal)
    wait(750ms)
    expect lines_left(game) == [waiting_line]
    expect game.wait_for_exit(4s) is none and game.wait_for_exit(500ms) == Int(signal.exit_code())
    expect lines_left(game) == [waiting_line, given_up_line]
  })
}

test "Ctrl-C says Not saved while it waits for the disk, and then takes that back" {
  at_home(() => {
    game = two_slow_changes(3s)
    game.type_text(ctrl_c)
    wait(750ms)
    expect lines_left(game) == [waiting_line]
    expect game.wait_for_exit(12s) == 130 and lines_left(game) == [waiting_line, saved_line]
    expect_saved_departure(2)
  })
}

test "a signal ends Ctrl-C's wait, but not until five seconds after the Ctrl-C" {
  at_home(() => {
    game = start_at(1)
    press(game, "\r", "Red Mill :00")
    set_disk_fault(:slow(10s))
    game.type_text("+{ctrl_c}")
    delay = each(2s, 7s)
    expect game.wait_for_exit(delay) is none
    game.signal(:term)
    if delay == 2s { expect game.wait_for_exit(2800ms) is none }
    expect game.wait_for_exit(400ms) == 143
    expect lines_left(game) == [waiting_line, given_up_line]
  })
}

test "SIGQUIT puts the terminal back, and saves without a word" {
  at_home(() => {
    game = start_at(1)
    press(game, "\r+", "Red Mill :01")
    game.signal(:quit)
    expect game.wait_for_exit(1s) == 131 and has_left_board(game) and game.stderr() == ""
    expect_saved_departure(1)
  })
}

test "with --no-save, Ctrl-Z warns of nothing, and the question on quitting outlasts it" {
  at_home(() => {
    game = start_at(1, "--no-save")
    press(game, "\r+q", "Quit?")
    game.type_text(ctrl_z)
    expect becomes_true(1s, () => has_left_board(game))
    press(game, "", "Your timetables and stars aren't saved.")
    press(game, "n", "Blue Market :00 ▸ Quay :09")
    expect screen(game).contains("Red Mill :01") and not screen(game).contains("Quit?")
    expect game.stderr() == ""
  })
}

test "q says Not saved while it waits for the disk" {
  at_home(() => {
    game = two_slow_changes(1s)
    game.type_text("q")
    wait(750ms)
    expect screen(game).starts_with("1. The 8 O'Clock Not saved")
    expect game.wait_for_exit(4s) == 0 and lines_left(game).is_empty()
    expect_saved_departure(2)
  })
}

test "keys that come while q or Ctrl-Z waits for the disk change nothing" {
  at_home(() => {
    game = two_slow_changes(1s)
    exit = each<Exit>(:q, :ctrl_z)
    leave(game, exit)
    for key in ["n", "+", "ls 41\r", "q", ctrl_z] {
      game.type_text(key)
      wait(200ms)
      expect screen(game).contains("Red Mill :02")
    }

    expect becomes_true(4s, () => has_left_board(game))
    if exit is :ctrl_z {
      press(game, "", "Red Mill :02")
      game.type_text("q")
    }

    expect game.wait_for_exit(1s) == 0
    expect_saved_departure(2)
  })
}

test "y may be typed ahead of the question, and Ctrl-C needn't wait for it" {
  at_home(() => {
    game = two_slow_changes(3s)
    (key, exit_code) = each(("y", 0), (ctrl_c, 130))
    press(game, "q{key}", waiting_line)
    expect game.wait_for_exit(12s) == exit_code
    expect_saved_departure(2)
  })
}

test "n goes back to the board at once, even after another q" {
  at_home(() => {
    game = two_slow_changes(4s)
    game.type_text("q")
    wait(5s)
    press(game, "", "Quit?")
    press(game, "qn+", "Red Mill :03")
    expect game.wait_for_exit(1m) is none and not screen(game).contains("Quit?")
  })
}

test "Ctrl-Z on a full disk leaves word that the game isn't saved" {
  at_home(() => {
    game = start_at(1)
    set_disk_fault(:full)
    game.type_text("\r5{ctrl_z}")
    expect becomes_true(1s, () => game.terminal_output().contains("connection: Not saved: "))
  })
}

test "the question on quitting says so once everything is saved, and stays open" {
  at_home(() => {
    game = start_at(1)
    press(game, "\r", "Red Mill :00")
    set_disk_fault(:slow(4s))
    game.type_text("+q")
    wait(950ms)
    expect screen(game).starts_with("1. The 8 O'Clock Not saved")
    expect consistently(3s, () => not screen(game).contains("Quit?"))
    wait(1500ms)
    expect_shown(game, ["Not saved", "Your latest changes aren't saved."])
    expect becomes_true(4s, () => not screen(game).contains("Not saved"))
    expect consistently(3s, () => screen(game).contains("Everything is saved now."))
    if each(false, true) {
      press(game, "n", "Blue Market :00 ▸ Quay :09")
      expect not screen(game).contains("Quit?") and game.exit_code() is none
    } else {
      game.type_text("y")
      expect game.wait_for_exit(1s) == 0 and lines_left(game).is_empty()
      expect_saved_departure(1)
    }
  })
}

// These give the game a chance to warn.
type GentleExit = Exit where it is not :kill | :power_cut

test "however a game is left, and left again, it warns of what it may lose and of nothing else" (
  disk: DiskIndex,
  steps: [(GentleExit, DelayIndex); 3],
) {
  set_time_limit(120s)
  at_home(() => {
    game = start_at(1)
    press(game, "\r", "Red Mill :00")
    set_disk_fault(disks[disk], optional: true)
    game.type_text("+")
    wait(100ms)

    var age = 100ms
    for (exit, delay) in steps[..each(1..=3)] {
      if game.exit_code() is none { leave(game, exit) }
      wait(delays[delay])
      age += delays[delay]
    }

    (exit_code, lines) = (game.exit_code(), lines_left(game))
    ends_with_warning = lines.last() is some(line) and line.contains("Not saved")
    is_warned = ends_with_warning or screen(game).contains("Not saved")
    if exit_code is none { game.signal(:kill) }
    set_disk_fault(:ok)
    next = start_at(1)
    press(next, "\r", "Red Mill :0")
    is_lost = not screen(next).contains("Red Mill :01")
    if exit_code is none {
      if is_lost and age >= 1s { expect is_warned }
      return
    }

    expect lines.all(line => line.starts_with("connection: "))
    if is_lost { expect ends_with_warning }

    // None of these disks takes five seconds over one write.
    if disks[disk] is :ok | :slow(_) { expect not is_lost and not ends_with_warning }
    if disks[disk] is :ok { expect lines.is_empty() }
  })
}

test "whatever the disk does meanwhile, the question on quitting is true" (
  steps: [(DiskIndex, Bool, DelayIndex); 3],
) {
  set_time_limit(120s)
  at_home(() => {
    game = start_at(1)
    set_disk_fault(each<DiskFault>(:stalled(usual_folder), :full))
    game.type_text("\r+q")
    wait(6s)
    for (disk, presses_q, delay) in steps {
      set_disk_fault(disks[disk], optional: true)
      if presses_q { game.type_text("q") }

      // The title bar has a second in which to warn of a write that has just been asked for.
      wait(1s + delays[delay])
      if game.exit_code() is not none { return }
      shown = screen(game)
      expect shown.contains("Your latest changes aren't saved.") == shown.contains("Not saved")
      expect shown.contains("Everything is saved now.") != shown.contains("Not saved")
    }

    if screen(game).contains("Everything is saved now.") {
      power_loss()
      expect_saved_departure(1)
    }
  })
}
