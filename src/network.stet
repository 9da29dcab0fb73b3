// Turns a timetable and the town's footpaths into the links that the planner searches.
import ./clock { minute_of }
import ./planner { Bus, Link }
import ./timetable { Direction, Run, Timetable }
import ./town { Footpath }

pub fn links(timetable: Timetable, footpaths: [Footpath]) -> List<Link> {
  var all = List<Link>()
  for service in timetable {
    for direction in Direction.all { all.append(rides(service.run(direction))) }
  }

  for Footpath { from, to, minutes } in footpaths {
    all.push(Link { from, to, minutes })
    all.push(Link { from: to, to: from, minutes })
  }

  all
}

// There's a ride from each stop to every later one, so that staying aboard isn't a change.
fn rides(run: Run) -> List<Link> {
  var all = List<Link>()
  for on in 0..run.last() {
    for off in on + 1..=run.last() {
      held = run.timing.waits[on..off - 1].sum()
      all.push(Link {
        from: run.stops[on],
        to: run.stops[off],
        minutes: run.arrives(off) - run.leaves(on),
        bus: Bus { line: run.line, leaves: minute_of(run.leaves(on)), held },
      })
    }
  }

  all
}
