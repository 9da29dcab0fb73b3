// The town's stops, bus routes and footpaths, which the player can't change.

// `change_minutes` is the walk from one bus to another at that stop.
pub table Stop | title: Str | change_minutes: Size {
  farm         | "Farm"     | 1
  church       | "Church"   | 2
  school       | "School"   | 2
  abbey        | "Abbey"    | 1
  mill         | "Mill"     | 2
  market       | "Market"   | 2
  bridge       | "Bridge"   | 3
  clinic       | "Clinic"   | 2
  depot        | "Depot"    | 1
  quay         | "Quay"     | 4
  ferry        | "Ferry"    | 2
  beach        | "Beach"    | 1
}

pub table Line | title: Str {
  red          | "Red"
  blue         | "Blue"
  green        | "Green"
  gold         | "Gold"
}

// The minutes from one stop to another.
pub type TravelMinutes = Int where it >= 1

// A bus drives out along `stops` and back the same way. `drives` has the time between each stop and
// the next.
pub data Route { line: Line, stops: List<Stop>, drives: List<TravelMinutes> }
  where drives.size >= 1 and stops.size == drives.size + 1

// A walk between two stops, which takes as long in either direction.
pub data Footpath { from: Stop, to: Stop, minutes: TravelMinutes }
