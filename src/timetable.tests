const red = Service {
  route: Route { line: :red, stops: [:farm, :church, :market, :quay], drives: [9, 6, 8] },
  out: Timing { departs: 50, waits: [0, 3] },
  back: Timing { departs: 20, waits: [2, 0] },
}

test "a run's times add up its drives and waits, past the top of the hour" {
  out = red.run(:out)
  expect [out.leaves(0), out.leaves(1), out.leaves(2)] == [50, 59, 68]
  expect [out.arrives(1), out.arrives(2), out.arrives(3)] == [59, 65, 76]
}

test "the run back takes the same roads in reverse" {
  back = red.run(:back)
  expect back.stops == [:quay, :market, :church, :farm]
  expect [back.leaves(0), back.leaves(1), back.leaves(2)] == [20, 30, 36]
  expect [back.arrives(1), back.arrives(2), back.arrives(3)] == [28, 36, 45]
}
