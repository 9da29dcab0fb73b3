// A Session runs the view with no terminal.
import extra/tui { Frame }
import ./timetable { Service, Timing }
import ./town { Route }

const red = Service {
  route: Route { line: :red, stops: [:farm, :market, :quay], drives: [9, 8] },
  out: Timing { departs: 50, waits: [3] },
  back: Timing { departs: 20, waits: [0] },
}

const down = "\x1b[B"
const right = "\x1b[C"

fn frame_after(keys: Str) -> Frame {
  var editor = Editor([red]), session = ui.Session.new((80, 24))
  session.send_keys(keys)
  session.render((edit provider) => with ui.View = edit provider { show(edit editor) })
}

test "the table has each direction's times at each stop" {
  screen = frame_after("").text()
  expect screen.contains("Red   Farm   :50 ▸ Market :59 +3 :02 ▸ Quay   :10")
  expect screen.contains("      Quay   :20 ▸ Market :28 +0 :28 ▸ Farm   :37")
}

test "the arrows choose a number, and other keys change it" {
  frame = frame_after("{down}45{right}]++-")
  expect frame.text().contains("Quay   :45 ▸ Market :53 +6 :59 ▸ Farm   :08")
  expect ui.highlighted_text(frame).trim() == "+6"
}

test "a round trip that grows too long shows another bus" {
  before = frame_after("").text()
  expect before.contains("50 min") and before.contains("1 bus")
  after = frame_after("{down}{right}11").text()
  expect after.contains("61 min") and after.contains("2 buses")
}
