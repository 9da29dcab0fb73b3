// What each key does, on the board and in the dialogs.
import extra/term_ui as ui
import ./autosave { Autosave, Outbox }
import ./clock { Minute }
import ./dialog_view { Dialog }
import ./keyboard { back_tab, down, escape, left, right, up }
import ./level { TripId }
import ./levels
import ./player { Player, State, first_level_won, frame_after, news_in, screen_after }
import ./screen_model { words_of }
import ./timetable { Direction }

with Autosave = Outbox(none)  // as with --no-save

test "the arrows choose a number, and other keys change it" {
  frame = frame_after(2, "{down}45{right}]++-")
  expect frame.text().contains("Bridge :45 ▸ Market :51 +6 :57 ▸ Mill   :05")
  expect ui.highlighted_text(frame).lines().any(line => line.trim() == "+6")
}

test "Left goes back to the departure, and [ takes 5 from it" {
  expect screen_after(2, "{right}{left}[").contains("Red   Mill   :55 ▸ Market :03 +0 :03")
}

fn State.with_number(self, minutes: Minute) -> State {
  var state = self
  state.timetable[@row / 2].set(Direction.all[@row % 2], @column, minutes)
  state
}

test "each key in README.md does what it says there, and nothing else" {
  // On level 7, Blue's run back is :08 +0 +2 in the winning timetable. Here one of those is 31, and
  // then 20.
  column = each(0..3)
  var player = Player.on_level(6)
  player.change_to(levels.all[6].solution)
  player.app.game.follow_next(5)
  player.app.game.change((edit editor, _) => {
    editor.move(rows: 3, stops: column)
    editor.set(31)
    editor.set(20)
  })

  start = player.state()
  effects: List<(List<Text>, State)> = [
    ([up, "k"], State { ..start, row: 2 }),
    ([down, "j"], State { ..start, row: 4 }),
    ([left, "h"], State { ..start, column: [0, 0, 1][column] }),
    ([right, "l"], State { ..start, column: [1, 2, 2][column] }),
    (["+", "="], start.with_number(21)),
    (["-"], start.with_number(19)),
    (["]"], start.with_number(25)),
    (["["], start.with_number(15)),
    (["\t"], State { ..start, followed: TripId { resident: 3, commute: :to_work } }),
    ([back_tab], State { ..start, followed: TripId { resident: 2, commute: :to_work } }),
    (["u"], start.with_number(31)),
    (["r"], State { ..start, timetable: levels.all[6].first_timetable() }),
    (["b"], State { ..start, timetable: levels.all[6].solution }),
    (["s"], start.with_number([8, 0, 2][column])),
    (["\r"], start),
    (["m"], State { ..start, dialog: :briefing }),
    (["?"], State { ..start, dialog: :help }),
    ([escape], State { ..start, dialog: :level_list(6) }),
    (["q"], State { ..start, dialog: :quitting }),
  ]
  digits: List<(List<Text>, State)> =
    List.filled_by(10, digit => (["{digit}"], start.with_number(digit)))
  (keys, expected) = each(effects + digits)
  _ = player.press(each(keys))
  expect player.state() == expected
}

test "s gives away one number at a time, and they add up to a win" {
  expect screen_after(0, "js").contains("Market :41 ▸ Mill   :49")
  expect screen_after(7, "hhslslsj".repeat(8)).contains("★ Everyone makes it")
}

test "r starts the level again, and can be undone" {
  expect screen_after(0, "{first_level_won}r").contains("On time: 0 of 2")
  expect screen_after(0, "{first_level_won}ru").contains("★ Everyone makes it")
}

test "Tab and Shift-Tab go around the trips" {
  expect screen_after(2, "\t").contains("Dev the fishmonger: at Quay from 16:45")
  expect screen_after(2, "\t\t").contains("›08:15-08:35")
  expect screen_after(2, "15{right}3{back_tab}")
    .contains("Mill   16:15 ▸ Bridge 16:32  3 held aboard")
}

test "each level keeps its own followed trip, news, cursor and undo" {
  to_third = "{escape}{down}{down}\r\r"
  flo = "Flo the miller: at Mill from 16:15"
  var player = Player {}
  expect player.press("\r{down}{down}10\t{to_third}{back_tab}").text().contains(flo)
  first = player.press("{escape}{up}{up}\r\r")
  expect first.text().contains("Ada the baker: at Quay from 17:30")
  expect news_in(first) == "Ada gets to work 50 min sooner."
  for (key, departs) in [("+", ":11"), ("u", ":10"), ("u", ":00")] {
    expect player.press(key).text().contains("Blue  Market {departs}")
  }

  expect player.press(to_third).text().contains(flo)
}

test "the game opens on the first briefing, which keeps keys from the timetable" {
  var player = Player {}
  expect player.press("45").text().contains("on time, with 2 buses.")
  expect not player.press("\r").text().contains("on time, with 2 buses.")
  expect player.app.game.editor().value() == 0
}

test "? shows how to play" {
  expect screen_after(0, "?").contains("Buses repeat every hour")
  expect words_of(screen_after(0, "?")).contains(" b bring back your best timetable")
}

test "Enter goes on to the next level only after a win" {
  expect screen_after(0, "\r").contains("1. The 8 O'Clock")
  expect screen_after(0, "{first_level_won}\r").contains("Bo and Cyd travel")
}

test "after a win, Enter opens the next level, or the list after the last" {
  level = each(0..levels.all.size)
  var player = Player.on_level(level)
  player.change_to(levels.all[level].solution)
  _ = player.press("\r")
  expect (player.state().level, player.state().dialog)
    == if level == 7 { (7, some(Dialog.level_list(7))) } else { (level + 1, some(Dialog.briefing)) }
}

test "Enter, Esc and q do their jobs in every dialog" {
  var player = Player.on_level(2)
  _ = player.press("+")
  start = player.state()
  dialogs: List<(Text, Dialog?)> = [("m", none), ("?", none), (escape, :briefing), ("q", :quitting)]
  (opener, after_enter) = each(dialogs)
  (key, dialog) = each<(Str, Dialog?)>(("\r", after_enter), (escape, none), ("q", :quitting))
  _ = player.press("{opener}{key}")
  expect player.state() == State { ..start, dialog }
}

test "q quits at once if nothing has been edited" {
  var player = Player.on_level(0)
  _ = player.press("{each("", "m", "?", escape)}q")
  expect player.session.has_quit()
}

test "quitting asks first, if there's anything to lose" {
  var player = Player.on_level(0)
  expect player.press("+q").text().contains("aren't saved")
  expect not player.press("n").text().contains("aren't saved") and not player.session.has_quit()
  _ = player.press("qy")
  expect player.session.has_quit()
}
