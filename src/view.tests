// A Session runs the view with no terminal.
import ./timetable { Service, Timing }
import ./town { Route }

const red = Service {
  route: Route { line: :red, stops: [:farm, :market, :quay], drives: [9, 8] },
  out: Timing { departs: 50, waits: [3] },
  back: Timing { departs: 20, waits: [0] },
}

test "the table has each direction's times at each stop" {
  var session = ui.Session.new((80, 24))
  screen = session.render((edit provider) => with ui.View = edit provider { show([red]) }).text()
  expect screen.contains("Red   Farm   :50 ▸ Market :59 +3 :02 ▸ Quay   :10")
  expect screen.contains("      Quay   :20 ▸ Market :28 +0 :28 ▸ Farm   :37")
}
