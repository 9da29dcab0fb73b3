import ./clock { Minute }
import ./timetable { Timing }
import ./town { Route }

// Each direction takes 25 minutes and its wait.
fn service(out: Minute, back: Minute, out_wait: Minute = 0, back_wait: Minute = 0) -> Service {
  Service {
    route: Route { line: :red, stops: [:farm, :market, :quay], drives: [15, 10] },
    out: Timing { departs: out, waits: [out_wait] },
    back: Timing { departs: back, waits: [back_wait] },
  }
}

test "one bus can do a round trip of exactly an hour, and not a minute more" {
  expect round_trip(service(0, 28)) == 56
  expect round_trip(service(0, 28, back_wait: 4)) == 60
  expect buses_for(service(0, 28, back_wait: 4)) == 1
  expect buses_for(service(0, 28, back_wait: 5)) == 2
}

test "a bus that can't turn around in time waits for the next hour's run back" {
  expect round_trip(service(0, 28, out_wait: 1)) == 116
  expect buses_for(service(0, 27)) == 2
}

test "a round trip may cross the top of the hour" { expect buses_for(service(50, 18)) == 1 }

test "each route has its own buses" { expect buses_needed([service(0, 28), service(0, 27)]) == 3 }

test "it's as many as a depot sends out in a day" (
  out: Minute,
  back: Minute,
  out_wait: Minute,
  back_wait: Minute,
) {
  // The times at which each bus will be ready, at the start of the route and at its end.
  var at_start = List<Int>(), at_end = List<Int>(), sent_out = 0
  for now in 0..24 * 60 {
    if now % 60 == out {
      if at_start.first() is some(ready) and ready <= now {
        _ = at_start.remove(0)
      } else {
        sent_out += 1
      }

      at_end.push(now + 25 + out_wait + 3)
    }

    if now % 60 == back and at_end.first() is some(ready) and ready <= now {
      _ = at_end.remove(0)
      at_start.push(now + 25 + back_wait + 3)
    }
  }

  expect buses_for(service(out, back, out_wait, back_wait)) == sent_out
}
