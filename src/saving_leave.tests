// Ctrl-Z, Ctrl-C and signals: how long each waits for the disk, and what it says.
import unix { SignalKind }
import server/scenarios { becomes_true, power_loss, set_disk_fault, wait }
import ./keyboard { ctrl_c, ctrl_z }
import ./simulated_game {
  DelayIndex, DiskIndex, Exit, at_home, delays, disks, expect_saved_departure, given_up_line,
  has_left_board, leave, lines_left, press, saved_line, screen, start_at, two_slow_changes,
  waiting_line,
}

with scenarios

test "a change is saved before Ctrl-Z suspends the game" {
  at_home(() => {
    game = start_at(1)
    set_disk_fault(:slow(200ms))
    game.type_text("\r5{ctrl_z}")
    expect becomes_true(2s, () => has_left_board(game))
    power_loss()
    expect_saved_departure(5)
  })
}

test "Ctrl-Z says Not saved while it waits for the disk, and as it suspends the game" {
  at_home(() => {
    game = two_slow_changes(3s)
    game.type_text(ctrl_z)
    wait(750ms)
    expect screen(game).starts_with("1. The 8 O'Clock Not saved")
    wait(4s)
    expect not has_left_board(game)
    wait(500ms)
    expect lines_left(game) == [waiting_line]
    press(game, "", "1. The 8 O'Clock Not saved")
    expect becomes_true(8s, () => not screen(game).contains("Not saved"))
    game.type_text("q")
    expect game.wait_for_exit(1s) == 0 and lines_left(game) == [waiting_line, saved_line]
    expect_saved_departure(2)
  })
}

test "Ctrl-Z on a full disk leaves word that the game isn't saved" {
  at_home(() => {
    game = start_at(1)
    set_disk_fault(:full)
    game.type_text("\r5{ctrl_z}")
    expect becomes_true(1s, () => game.terminal_output().contains("connection: Not saved: "))
  })
}

test "with --no-save, Ctrl-Z warns of nothing, and the question on quitting outlasts it" {
  at_home(() => {
    game = start_at(1, "--no-save")
    press(game, "\r+q", "Quit?")
    game.type_text(ctrl_z)
    expect becomes_true(1s, () => has_left_board(game))
    press(game, "", "Your timetables and stars aren't saved.")
    press(game, "n", "Blue Market :00 ▸ Quay :09")
    expect screen(game).contains("Red Mill :01") and not screen(game).contains("Quit?")
    expect game.stderr() == ""
  })
}

test "keys that come while q or Ctrl-Z waits for the disk change nothing" {
  at_home(() => {
    game = two_slow_changes(1s)
    exit = each<Exit>(:q, :ctrl_z)
    leave(game, exit)
    for key in ["n", "+", "ls 41\r", "q", ctrl_z] {
      game.type_text(key)
      wait(200ms)
      expect screen(game).contains("Red Mill :02")
    }

    expect becomes_true(4s, () => has_left_board(game))
    if exit is :ctrl_z {
      press(game, "", "Red Mill :02")
      game.type_text("q")
    }

    expect game.wait_for_exit(1s) == 0
    expect_saved_departure(2)
  })
}

test "Ctrl-C says Not saved while it waits for the disk, and then takes that back" {
  at_home(() => {
    game = two_slow_changes(3s)
    game.type_text(ctrl_c)
    wait(750ms)
    expect lines_left(game) == [waiting_line]
    expect game.wait_for_exit(12s) == 130 and lines_left(game) == [waiting_line, saved_line]
    expect_saved_departure(2)
  })
}

test "a signal waits five seconds for the disk, and says Not saved and nothing else" {
  at_home(() => {
    game = two_slow_changes(3s)
    signal = each<SignalKind>(:term, :int, :hup)
    game.signal(signal)
    wait(750ms)
    expect lines_left(game) == [waiting_line]
    expect game.wait_for_exit(4s) is none and game.wait_for_exit(500ms) == Int(signal.exit_code())
    expect lines_left(game) == [waiting_line, given_up_line]
  })
}

test "a signal ends Ctrl-C's wait, but not until five seconds after the Ctrl-C" {
  at_home(() => {
    game = start_at(1)
    press(game, "\r", "Red Mill :00")
    set_disk_fault(:slow(10s))
    game.type_text("+{ctrl_c}")
    delay = each(2s, 7s)
    expect game.wait_for_exit(delay) is none
    game.signal(:term)
    if delay == 2s { expect game.wait_for_exit(2800ms) is none }
    expect game.wait_for_exit(400ms) == 143
    expect lines_left(game) == [waiting_line, given_up_line]
  })
}

test "SIGQUIT puts the terminal back, and saves without a word" {
  at_home(() => {
    game = start_at(1)
    press(game, "\r+", "Red Mill :01")
    game.signal(:quit)
    expect game.wait_for_exit(1s) == 131 and has_left_board(game) and game.stderr() == ""
    expect_saved_departure(1)
  })
}

// These give the game a chance to warn.
type GentleExit = Exit where it is not :kill | :power_cut

test "however a game is left, and left again, it warns of what it may lose and of nothing else" (
  disk: DiskIndex,
  steps: [(GentleExit, DelayIndex); 3],
) {
  set_time_limit(120s)
  at_home(() => {
    game = start_at(1)
    press(game, "\r", "Red Mill :00")
    set_disk_fault(disks[disk], optional: true)
    game.type_text("+")
    wait(100ms)

    var age = 100ms
    for (exit, delay) in steps[..each(1..=3)] {
      if game.exit_code() is none { leave(game, exit) }
      wait(delays[delay])
      age += delays[delay]
    }

    (exit_code, lines) = (game.exit_code(), lines_left(game))
    ends_with_warning = lines.last() is some(line) and line.contains("Not saved")
    is_warned = ends_with_warning or screen(game).contains("Not saved")
    if exit_code is none { game.signal(:kill) }
    set_disk_fault(:ok)
    next = start_at(1)
    press(next, "\r", "Red Mill :0")
    is_lost = not screen(next).contains("Red Mill :01")
    if exit_code is none {
      if is_lost and age >= 1s { expect is_warned }
      return
    }

    expect lines.all(line => line.starts_with("connection: "))
    if is_lost { expect ends_with_warning }

    // None of these disks takes five seconds over one write.
    if disks[disk] is :ok | :slow(_) { expect not is_lost and not ends_with_warning }
    if disks[disk] is :ok { expect lines.is_empty() }
  })
}
