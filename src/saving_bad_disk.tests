// Playing on a disk that's full, slow or hung.
import server/scenarios {
  DiskFault, HostProcess, becomes_true, consistently, power_loss, set_disk_fault, wait,
}
import ./keyboard { down, escape, up }
import ./simulated_game {
  DiskIndex, Exit, Tenths, at_home, changes_to_disk, disks, expect_saved_departure, expect_shown,
  leave, press, screen, start_at, usual_folder, win_first_level,
}

with scenarios

// Earns level 1's star on a disk that has just filled, and asks to quit.
fn earn_unsaved_star() -> HostProcess {
  win_first_level()
  game = start_at(1)
  press(game, "\r", "✓ Everyone makes it!")
  set_disk_fault(:full)
  press(game, "{down}41", "Not saved ★ Everyone makes it, in a record 38 min!")
  press(game, "q", "Quit?")
  game
}

test "on a full disk the game says Not saved, and the last good save stays" {
  at_home(() => {
    game = earn_unsaved_star()
    game.type_text("y")
    expect game.wait_for_exit(1s) == 0
    expect game.terminal_output().contains("connection: Not saved: ")
    set_disk_fault(:ok)
    next = start_at(1)
    press(next, "\r", "Market :43 ▸ Mill")
    press(next, escape, "✓ 1. The 8 O'Clock")
  })
}

test "once there's room, the next change is saved with all that wasn't" {
  at_home(() => {
    game = earn_unsaved_star()
    press(game, "n", "Market :41 ▸ Mill")
    set_disk_fault(:ok)
    before = changes_to_disk()
    expect consistently(3s, () => screen(game).contains("Not saved"))
    expect changes_to_disk() == before
    press(game, "+", "O'Clock ✓ Everyone makes it! 39 min")
    game.signal(:kill)
    next = start_at(1)
    press(next, "\r", "Market :42 ▸ Mill")
    press(next, escape, "★ 1. The 8 O'Clock 2 routes, 1 resident 38 min")
  })
}

test "a slow disk holds up no key, and the game says Not saved until it has caught up" {
  at_home(() => {
    game = start_at(1)
    press(game, "\r", "Red Mill :00")
    set_disk_fault(:slow(2s))
    for minute in 1..=9 {
      game.type_text("+")
      wait(100ms)
      expect screen(game).contains("Red Mill :0{minute}")
      if minute < 5 { expect not screen(game).contains("Not saved") }
    }

    wait(100ms)
    expect screen(game).contains("Not saved")
    expect becomes_true(10s, () => not screen(game).contains("Not saved"))
    power_loss()
    expect_saved_departure(9)
  })
}

test "numbers are typed as usual while the disk is slow or hung, and are saved in the end" {
  at_home(() => {
    game = start_at(1)
    press(game, "\r{down}{down}", "Red Mill :00")
    set_disk_fault(each<DiskFault>(:slow(2s), :stalled(usual_folder)))
    for (key, shown) in [
      ("1", "Blue Market :01"),
      ("0", "Blue Market :10"),
      (up, "Blue Market :10"),
      ("4", "Market :04 ▸ Mill"),
      ("1", "Market :41 ▸ Mill"),
    ] {
      game.type_text(key)
      wait(200ms)
      expect screen(game).contains(shown)
    }

    expect_shown(game, [
      "Not saved ★ Everyone makes it, in a record 38 min!",
      "Ada gets home 49 min sooner.",
    ])
    set_disk_fault(:ok)
    expect becomes_true(5s, () => not screen(game).contains("Not saved"))
    game.type_text("q")
    expect game.wait_for_exit(1s) == 0
    next = start_at(1)
    press(next, "\r", "Blue Market :10")
    expect_shown(next, ["Market :41 ▸ Mill", "★ Everyone makes it, in a record 38 min!"])
  })
}

const playing_keys: List<Text> = [up, down, "+", "]", "0", "1", "4", "u", "r", "s", "b", "\t", "m"]

type PlayingKey = Size where it < playing_keys.size

test "whatever the disk does, each key at once shows what it does in a game with no disk" (
  steps: [(DiskIndex, PlayingKey, Tenths); 8],
) {
  set_time_limit(120s)
  at_home(() => {
    (game, twin) = (start_at(1), start_at(1, "--no-save"))
    for player in [game, twin] { press(player, "\r", "Red Mill :00") }
    for (disk, key, tenths) in steps {
      set_disk_fault(disks[disk], optional: true)
      for player in [game, twin] { player.type_text(playing_keys[key]) }
      wait(100ms)
      expect screen(game).replace(" Not saved", "") == screen(twin)
      wait(200ms * tenths)
    }
  })
}

type SuddenExit = Exit where it is :kill | :power_cut | :ctrl_c | :sigterm

test "however the disk does and the game ends, only the last second is lost without a warning" (
  steps: [(DiskIndex, Tenths); 5],
  exit: SuddenExit,
) {
  set_time_limit(120s)
  at_home(() => {
    game = start_at(1)
    press(game, "\r", "Red Mill :00")

    // Each step adds a minute to Red's departure, and then lets some tenths of a second pass.
    for (disk, tenths) in steps {
      set_disk_fault(disks[disk], optional: true)
      game.type_text("+")
      wait(100ms * tenths)
    }

    is_warned = screen(game).contains("Not saved")
    leave(game, exit)

    // After Ctrl-C, the game waits for as long as the disk is hung.
    _ = game.wait_for_exit(1m)
    set_disk_fault(:ok)
    expect game.wait_for_exit(1s) is not none
    next = start_at(1)
    press(next, "\r", "Red Mill :0")
    kept = List
        .filled_by(6, minute => minute)
        .first_where(minute => screen(next).contains("Red Mill :0{minute}"))
      else panic("Red never left at that minute")
    if not is_warned { expect steps[kept..].sum(step => step.1) <= 10 }
    if exit is :ctrl_c | :sigterm and not game.terminal_output().contains("Not saved") {
      expect kept == steps.size
    }
  })
}
