// What `q` does while the disk is behind, and the question that it asks.
import server/scenarios { DiskFault, becomes_true, consistently, power_loss, set_disk_fault, wait }
import ./keyboard { ctrl_c }
import ./simulated_game {
  DelayIndex, DiskIndex, at_home, delays, disks, expect_saved_departure, expect_shown, lines_left,
  press, screen, start_at, two_slow_changes, usual_folder, waiting_line,
}

with scenarios

test "q waits for a slow disk, and doesn't ask, even from a dialog" {
  at_home(() => {
    game = start_at(1)
    set_disk_fault(:slow(1s))
    game.type_text("\r53{each("", "m", "?")}q")
    expect game.wait_for_exit(10s) == 0
    expect_saved_departure(53)
  })
}

test "q says Not saved while it waits for the disk" {
  at_home(() => {
    game = two_slow_changes(1s)
    game.type_text("q")
    wait(750ms)
    expect screen(game).starts_with("1. The 8 O'Clock Not saved")
    expect game.wait_for_exit(4s) == 0 and lines_left(game).is_empty()
    expect_saved_departure(2)
  })
}

test "q tries a failed save again, and asks only if that fails too" {
  at_home(() => {
    game = start_at(1)
    set_disk_fault(:full)
    press(game, "\r53q", "Your latest changes aren't saved.")
    set_disk_fault(:ok)
    game.type_text(each("nq", "q", "y"))
    expect game.wait_for_exit(1s) == 0
    expect_saved_departure(53)
  })
}

test "q asks if the disk keeps it waiting, and the game still finishes the write" {
  at_home(() => {
    game = start_at(1)
    set_disk_fault(:slow(10s))
    game.type_text("\r5q")
    wait(5s)
    press(game, "", "Your latest changes aren't saved.")
    game.type_text("y")
    expect game.wait_for_exit(1m) == 0
    expect_saved_departure(5)
  })
}

test "y may be typed ahead of the question, and Ctrl-C needn't wait for it" {
  at_home(() => {
    game = two_slow_changes(3s)
    (key, exit_code) = each(("y", 0), (ctrl_c, 130))
    press(game, "q{key}", waiting_line)
    expect game.wait_for_exit(12s) == exit_code
    expect_saved_departure(2)
  })
}

test "n goes back to the board at once, even after another q" {
  at_home(() => {
    game = two_slow_changes(4s)
    game.type_text("q")
    wait(5s)
    press(game, "", "Quit?")
    press(game, "qn+", "Red Mill :03")
    expect game.wait_for_exit(1m) is none and not screen(game).contains("Quit?")
  })
}

test "the question on quitting says so once everything is saved, and stays open" {
  at_home(() => {
    game = start_at(1)
    press(game, "\r", "Red Mill :00")
    set_disk_fault(:slow(4s))
    game.type_text("+q")
    wait(950ms)
    expect screen(game).starts_with("1. The 8 O'Clock Not saved")
    expect consistently(3s, () => not screen(game).contains("Quit?"))
    wait(1500ms)
    expect_shown(game, ["Not saved", "Your latest changes aren't saved."])
    expect becomes_true(4s, () => not screen(game).contains("Not saved"))
    expect consistently(3s, () => screen(game).contains("Everything is saved now."))
    if each(false, true) {
      press(game, "n", "Blue Market :00 ▸ Quay :09")
      expect not screen(game).contains("Quit?") and game.exit_code() is none
    } else {
      game.type_text("y")
      expect game.wait_for_exit(1s) == 0 and lines_left(game).is_empty()
      expect_saved_departure(1)
    }
  })
}

test "whatever the disk does meanwhile, the question on quitting is true" (
  steps: [(DiskIndex, Bool, DelayIndex); 3],
) {
  set_time_limit(120s)
  at_home(() => {
    game = start_at(1)
    set_disk_fault(each<DiskFault>(:stalled(usual_folder), :full))
    game.type_text("\r+q")
    wait(6s)
    for (disk, presses_q, delay) in steps {
      set_disk_fault(disks[disk], optional: true)
      if presses_q { game.type_text("q") }

      // The title bar has a second in which to warn of a write that has just been asked for.
      wait(1s + delays[delay])
      if game.exit_code() is not none { return }
      shown = screen(game)
      expect shown.contains("Your latest changes aren't saved.") == shown.contains("Not saved")
      expect shown.contains("Everything is saved now.") != shown.contains("Not saved")
    }

    if screen(game).contains("Everything is saved now.") {
      power_loss()
      expect_saved_departure(1)
    }
  })
}
