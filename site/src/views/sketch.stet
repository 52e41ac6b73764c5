// Turns the station's geometry into SVG. The plan's units are centimeters.
import ../rules/geometry { Pose, PlanSpot, Station }
import ../rules/motion { Motion }

pub fn cm(millimeters: F64) -> F64 { (millimeters / 10.0).round_to(1) }
pub fn pair(spot: PlanSpot) -> Text { "{cm(spot.x)} {cm(spot.y)}" }

// The spot that's this far outside the rail.
pub fn beside(station: Station, place: Int, outward: Int) -> PlanSpot {
  station.pose_at(place).offset(0.0, F64(outward))
}

// A line that follows the rail, at a distance outside it.
pub fn along(station: Station, from: Int, to: Int, outward: Int) -> Text {
  var path = "M {pair(beside(station, from, outward))}"
  for place in from + 125..to by 125 { path.add(" L {pair(beside(station, place, outward))}") }
  path + " L {pair(beside(station, to, outward))}"
}

// A line at right angles to the rail.
pub fn across(station: Station, place: Int, inner: Int, outer: Int) -> Text {
  "M {pair(beside(station, place, inner))} L {pair(beside(station, place, outer))}"
}

// A tick across the rail for each second of the journey, so they crowd where the cabins do.
pub fn second_ticks(station: Station, motion: Motion) -> Text {
  var path = ""
  for age in 0..=motion.duration by 1000 {
    path.add(across(station, motion.place_at(age), -170, 170))
  }

  path
}

pub fn heading(pose: Pose) -> F64 { pose.ahead_y.atan2(pose.ahead_x).to_degrees().round_to(2) }
