fn ride(from: Stop, to: Stop, leaves: Minute, minutes: TravelMinutes) -> Link {
  Link { from, to, minutes, bus: Bus { line: :red, leaves } }
}

fn from_farm(links: [Link], time: Time, destination: Stop) -> Journey? {
  earliest_journey(links, Position { stop: :farm, time }, destination)
}

fn arrival(links: [Link], time: Time, destination: Stop) -> Time? {
  from_farm(links, time, destination)?.end.time
}

test "a bus that leaves as you reach the stop can be caught, and a minute later it's gone" {
  links = [ride(:farm, :market, 10, 12)]
  expect arrival(links, 10, :market) == 22
  expect arrival(links, 11, :market) == 82
}

test "a change takes the stop's whole walking time" {
  expect Stop.market.change_minutes == 2
  expect arrival([ride(:farm, :market, 10, 12), ride(:market, :quay, 24, 5)], 0, :quay) == 29
  expect arrival([ride(:farm, :market, 10, 12), ride(:market, :quay, 23, 5)], 0, :quay) == 88
}

test "a change works across the top of the hour" {
  expect arrival([ride(:farm, :market, 47, 12), ride(:market, :quay, 1, 5)], 0, :quay) == 66
  expect arrival([ride(:farm, :market, 47, 12), ride(:market, :quay, 0, 5)], 0, :quay) == 125
}

test "a walk to another stop takes its own time, and no more" {
  walk = Link { from: :quay, to: :ferry, minutes: 5 }
  expect arrival([ride(:farm, :quay, 0, 10), walk, ride(:ferry, :beach, 15, 5)], 0, :beach) == 20
  expect arrival([ride(:farm, :quay, 0, 10), walk, ride(:ferry, :beach, 14, 5)], 0, :beach) == 79
}

test "walking there later beats a bus that leaves too little time to change" {
  links = [
    ride(:farm, :quay, 0, 10),
    Link { from: :farm, to: :quay, minutes: 12 },
    ride(:quay, :beach, 12, 5),
  ]
  expect arrival(links, 0, :beach) == 17
}

test "a change beats a slower direct bus, and loses a tie" {
  changing = [ride(:farm, :market, 0, 5), ride(:market, :quay, 10, 10)]
  expect from_farm(changing + [ride(:farm, :quay, 0, 21)], 0, :quay)?.legs.size == 2
  expect from_farm(changing + [ride(:farm, :quay, 0, 20)], 0, :quay)?.legs.size == 1
}

test "there's no journey to a stop that nothing reaches, and an empty one to where you are" {
  expect arrival([ride(:market, :farm, 0, 5)], 0, :market) is none
  expect arrival([], 7, :farm) == 7
}

test "a tie goes to the fewest legs, even if the longer journey ends on foot" {
  longer = [ride(:farm, :quay, 0, 15), Link { from: :quay, to: :ferry, minutes: 5 }]
  direct = [ride(:farm, :ferry, 0, 20)]
  expect from_farm(each(longer[..] + direct, direct[..] + longer), 0, :ferry)?.legs.size == 1
}
