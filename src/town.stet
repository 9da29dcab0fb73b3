// The town's stops and bus routes, which the player can't change.

pub table Stop | title: Str {
  farm         | "Farm"
  church       | "Church"
  school       | "School"
  abbey        | "Abbey"
  mill         | "Mill"
  market       | "Market"
  bridge       | "Bridge"
  clinic       | "Clinic"
  depot        | "Depot"
  quay         | "Quay"
  ferry        | "Ferry"
  beach        | "Beach"
}

pub table Line | title: Str {
  red          | "Red"
  blue         | "Blue"
  green        | "Green"
  gold         | "Gold"
}

// The minutes from one stop to another.
pub type TravelMinutes = Int where it >= 1

// A bus drives out along `stops` and back the same way. `drives` has the time between each stop and
// the next.
pub data Route { line: Line, stops: List<Stop>, drives: List<TravelMinutes> }
  where drives.size >= 1 and stops.size == drives.size + 1
