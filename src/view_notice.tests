// Where the screen says "Not saved". The tests named `saving_*` have when it does.
import io
import extra/term_ui as ui
import ./autosave { Autosave, Outbox }
import ./game { Game }
import ./keyboard { escape }
import ./levels
import ./player { Player, solution_keys }
import ./screen_model { words_of }

with Autosave = Outbox(Game().progress())

fn fail_a_write() { Autosave.end_write(io.error("game", :full)) }

test "Not saved shows on every screen, and hides nothing" {
  level = each(0..levels.all.size)
  var player = Player.on_level(level)
  edits = each("", solution_keys(level), "{solution_keys(level)}-", "l59l59j59l59l59")
  before = player.press("{edits}{each("", "m", "?", escape)}").text().lines().map(row => Text(row))
  fail_a_write()
  after = player.press("").text().lines().map(row => Text(row))
  expect after[0].contains(" Not saved ") and not before[0].contains("Not saved")
  expect words_of(after[0].replace("Not saved", "")) == words_of(before[0])
  expect after[1..] == before[1..]
}

test "Not saved leaves room for the longest title that there could be" {
  longest = "★ Everyone makes it, in a new record of 100 min!"
  title = each(levels.all).title
  expect " 8. {title}  Not saved {longest} ".char_count() <= 80
}

test "a terminal that's too small says Not saved too" {
  var player = Player { session: ui.Session.new((60, 12)) }
  fail_a_write()
  expect words_of(player.press("").text().replace("\n", " "))
    == "Please make the terminal at least 80 columns by 24 rows. Not saved"
}
