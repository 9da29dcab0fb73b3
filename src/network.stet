// Turns a timetable and the town's footpaths into the links that the planner searches.
import ./clock { Minute, minute_of }
import ./planner { Bus, Link }
import ./timetable { Run, Service, Timetable }
import ./town { Footpath }

pub fn links(timetable: Timetable, footpaths: [Footpath]) -> List<Link> {
  // These are all of the town's rides and walks, and nothing else.
  claim every link: Link { result.has(link) == is_in_town(link, timetable, footpaths) }

  var all = List<Link>()
  for done, service in timetable {
    invariant every link: Link { all.has(link) == is_in_timetable(link, timetable[..done]) }

    all.append(rides(service.run(:out)))
    all.append(rides(service.run(:back)))
  }

  for Footpath { from, to, minutes } in footpaths {
    all.push(Link { from, to, minutes })
    all.push(Link { from: to, to: from, minutes })
  }

  all
}

// There's a ride from each stop to every later one, so that staying aboard isn't a change.
fn rides(run: Run) -> List<Link> {
  // No ride is made up, and none is left out.
  claim every link: Link { result.has(link) == is_offered(link, run) }

  var all = List<Link>()
  for on in 0..run.last() {
    invariant every link in all { is_offered(link, run) }
    invariant every earlier in 0..on { has_rides(all, run, earlier, run.stops.size) }

    for off in on + 1..run.stops.size {
      invariant every link in all { is_offered(link, run) }
      invariant every earlier in 0..on { has_rides(all, run, earlier, run.stops.size) }
      invariant has_rides(all, run, on, off)

      stands: Minute = if on == 0 { 0 } else { run.timing.waits[on - 1] }
      held = run.timing.waits[on..off - 1].sum()
      all.push(Link {
        from: run.stops[on],
        to: run.stops[off],
        minutes: run.arrives(off) - run.leaves(on),
        bus: Bus { line: run.line, leaves: minute_of(run.leaves(on)), stands, held },
      })
    }
  }

  all
}

pub spec fn is_in_town(link: Link, timetable: [Service], footpaths: [Footpath]) -> Bool {
  is_in_timetable(link, timetable) or any path in footpaths { is_walk(link, path) }
}

spec fn is_in_timetable(link: Link, timetable: [Service]) -> Bool {
  any service in timetable {
    is_offered(link, service.run(:out)) or is_offered(link, service.run(:back))
  }
}

spec fn is_walk(link: Link, path: Footpath) -> Bool {
  ends = (link.from, link.to)
  link.bus is none
    and link.minutes == path.minutes
    and (ends == (path.from, path.to) or ends == (path.to, path.from))
}

// Says whether `link` is the ride between these two of a run's stops. Whatever part of it isn't
// driving is spent held at a stop. The bus stands at `on` from when it comes in, and at the start
// of its run it comes only as it leaves.
spec fn is_ride(link: Link, run: Run, on: Int, off: Int) -> Bool {
  if not 0 <= on < off < run.stops.size { return false }
  comes = run.timing.departs + run.drives[..on].sum() + run.timing.waits[..max(on - 1, 0)].sum()
  leaves = run.timing.departs + run.drives[..on].sum() + run.timing.waits[..on].sum()
  arrives = run.timing.departs + run.drives[..off].sum() + run.timing.waits[..off - 1].sum()
  link.from == run.stops[on]
    and link.to == run.stops[off]
    and link.minutes == arrives - leaves
    and link.bus is some(bus)
    and bus.line == run.line
    and bus.leaves == leaves.floor_mod(60)
    and bus.stands == leaves - comes
    and bus.held == link.minutes - run.drives[on..off].sum()
}

spec fn is_offered(link: Link, run: Run) -> Bool {
  any on in 0..run.stops.size {
    any off in 0..run.stops.size { is_ride(link, run, on, off) }
  }
}

// Says whether there's a ride from `on` to each later stop that comes before `end`.
spec fn has_rides(found: [Link], run: Run, on: Int, end: Int) -> Bool {
  every off in on + 1..end {
    any link in found { is_ride(link, run, on, off) }
  }
}
