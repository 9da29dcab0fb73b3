// What's kept from one sitting to the next, and when it's written. The tests named `saving_*` have
// the other subjects of saving.
import server/scenarios { consistently, read_file, set_disk_fault, wait }
import ./keyboard { ctrl_c, down, escape }
import ./simulated_game {
  Exit, at_home, changes_to_disk, expect_shown, leave, press, screen, start_at, usual_save,
  win_first_level,
}

with scenarios

test "a win is there at the next sitting, without its news or undo" {
  at_home(() => {
    win_first_level()
    expect read_file(usual_save) is not none
    game = start_at(1)
    press(game, "\r", "Blue Market :10 ▸ Quay :19")
    expect_shown(game, ["Market :43 ▸ Mill :51", "✓ Everyone makes it! 40 min in all, ★ at 38"])
    before = screen(game)
    expect not before.contains("sooner")
    game.type_text("u")
    expect consistently(1s, () => screen(game) == before)
    press(game, escape, "✓ 1. The 8 O'Clock 2 routes, 1 resident 40 min")
    expect screen(game).lines().count(row => row.contains(" routes, ") and row.contains(" min │"))
      == 1
  })
}

test "a best outlasts r, and then a kill or a power cut" {
  at_home(() => {
    win_first_level()
    killed = start_at(1)
    killed.type_text("\r{down}41r")
    wait(each(1s, 2s))
    leave(killed, each<Exit>(:kill, :power_cut))

    game = start_at(1)
    press(game, "\r", "Blue Market :00 ▸")
    expect_shown(game, ["Market :30 ▸ Mill", "On time: 0 of 2"])
    press(game, escape, "★ 1. The 8 O'Clock 2 routes, 1 resident 38 min")
    press(game, escape, "Blue Market :00 ▸")
    press(game, "b", "★ Everyone makes it, in a record 38 min!")
    expect_shown(game, [
      "Blue Market :10 ▸",
      "Market :41 ▸ Mill",
      "Ada gets to work 50 min sooner.",
    ])
    press(game, "u", "Blue Market :00 ▸")
    expect_shown(game, ["Market :30 ▸ Mill"])
    press(game, escape, "★ 1. The 8 O'Clock")
  })
}

test "the open level and the last edit are kept, however the game is ended" {
  at_home(() => {
    game = start_at(1)
    press(game, "\r{escape}", "8. Everyone 4 routes")
    press(game, "\x1b[F\r\r", "Red Church :00 ▸")
    before = screen(game)
    game.type_text("b")
    expect consistently(1s, () => screen(game) == before)

    // On a slow disk, the game ends during the write.
    if each(false, true) { set_disk_fault(:slow(200ms)) }
    (exit, exit_code) =
      each<(Exit, Int)>((:ctrl_c, 130), (:sigterm, 143), (:hangup, 129), (:end_of_input, 130))

    // Only a key is sure to come after the digits, so the others wait until those have been read.
    if exit is :ctrl_c {
      game.type_text("53{ctrl_c}")
    } else {
      press(game, "53", "Church :53")
      leave(game, exit)
    }

    expect game.wait_for_exit(2s) == exit_code
    set_disk_fault(:ok)
    press(start_at(8), "\r", "Red Church :53 ▸")
  })
}

test "a game that's left alone, or only looked at, writes nothing" {
  at_home(() => {
    win_first_level()
    game = start_at(1)
    if each(false, true) { press(game, "\r+", "Red Mill :01") }
    wait(1s)
    before = changes_to_disk()
    game.type_text("m\r{down}\t?")
    wait(1m)
    game.type_text(ctrl_c)
    expect game.wait_for_exit(1s) == 130 and changes_to_disk() == before
  })
}

test "saving between two digits doesn't end the number" {
  at_home(() => {
    game = start_at(1)
    press(game, "\r5", "Red Mill :05")
    wait(1s)
    press(game, "3", "Red Mill :53")
  })
}
