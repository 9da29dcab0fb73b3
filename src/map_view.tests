import ./levels

fn drawn(level: Level) -> List<Text> {
  var session = ui.Session.new((70, height(level)))
  frame = session.render((edit provider) => with ui.View = edit provider { show(level) })
  frame.text().lines().map(line => Text(line))
}

test "the map shows just the part of town that a level uses" {
  expect drawn(levels.all[4]) == [
    "                                  School",
    "                                    ┃8",
    "Mill ━━━━━8━━━━━ Market(2) ━━6━━━ Bridge(3)",
    "                   ┃9               ┃10",
    "Depot ━━━━11━━━━ Quay ·····5····· Ferry ━━━━8━━━━━ Beach",
  ]
}

test "every road joins neighbors on the grid, and has only one route to draw" {
  level = each(levels.all)
  var roads = Set<(Int, Int)>()
  for service in level.solution {
    stops = service.route.stops
    for at in 1..stops.size {
      (a, b) = (stops[at - 1], stops[at])
      step = ((column_of(a) - column_of(b)).abs(), (row_of(a) - row_of(b)).abs())
      expect step == (column_width, 0) or step == (0, 2)
      expect roads.add((min(Int(a), Int(b)), max(Int(a), Int(b))))
    }
  }
}
