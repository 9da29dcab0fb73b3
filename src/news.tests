import ./levels

test "it tells of a connection that's made, and one that's lost" {
  level = levels.all[0]
  var missed = level.solution
  missed[0].back.departs = 40
  expect describe(level, missed, level.solution) == "Ada gets home 59 min sooner."
  expect describe(level, level.solution, missed) == "Ada now stands in the rain for 59 min."
  expect describe(level, missed, missed) == "Nobody arrives any sooner or later."
}

test "a hold helps one resident, and delays another who's aboard" {
  level = levels.all[2]
  var too_short = level.solution
  too_short[0].out.waits[0] = 1
  expect describe(level, too_short, level.solution)
    == "Elsa gets to work 59 min sooner. Flo now sits in a held bus for 2 min."
}

test "the last resident of a large town is news too" {
  level = levels.all[6]
  var later = level.solution
  later[2].back.waits[1] += 1  // Green is already at Bridge when she has changed.
  expect describe(level, level.solution, later) == "Yara now sits in a held bus for 1 min."
}

test "time in a held bus adds up over a trip's rides" {
  level = Level { ..levels.all[7], residents: levels.all[7].residents[4..5] }
  var held = copy level.solution
  held[3].out.waits[1] = 59  // Bea is held for 2 minutes on Red already, and now on Gold too.
  expect describe(level, level.solution, held) == "Bea now sits in a held bus for 61 min."
}
