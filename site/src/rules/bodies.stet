// The gap between two cabins' bodies, which are rectangles. In the bend their inner corners swing
// toward each other, so the gap there is much less than the distance along the rail suggests.
import ./geometry { Pose, PlanSpot, Station }
import ./models { Body }

// The shortest line from one body to another.
pub data Span { from: PlanSpot, to: PlanSpot, length: F64 }

// The inner corners come first, so that they're the ones drawn when there's a tie.
const corners: List<(F64, F64)> = [(0.5, -0.5), (-0.5, -0.5), (0.5, 0.5), (-0.5, 0.5)]

// The gap between cabins at two places on the rail, to the nearest millimeter. If they overlap it's
// negative, and says how far they'd have to be moved to part them.
pub fn gap_between(station: Station, first: Int, second: Int) -> Int {
  claim result == gap_for_claims(station, first, second)

  unrounded_gap(station, first, second).round().to_int() else panic("a gap is a finite number")
}

// A claim can't rely on a function that might panic, so this is the one that claims name.
pub spec fn gap_for_claims(station: Station, first: Int, second: Int) -> Int {
  opaque

  unrounded_gap(station, first, second).round().to_int() else 0
}

fn unrounded_gap(station: Station, first: Int, second: Int) -> F64 {
  claim never panics

  (a, b) = (station.pose_at(first), station.pose_at(second))
  apart = max(distance_beyond_sides(station.body, a, b), distance_beyond_sides(station.body, b, a))
  if apart <= 0.0 { apart } else { shortest_span(station.body, a, b).length }
}

// The gap between two cabins that pass each other in opposite directions.
pub fn passing_gap(station: Station) -> Int { 2 * station.radius - station.body.width }

// If two rectangles don't overlap, the shortest line between them ends at a corner of one of them.
pub fn shortest_span(body: Body, a: Pose, b: Pose) -> Span {
  (from_a, from_b) = (span_from_corners(body, a, b), span_from_corners(body, b, a))
  if from_a.length <= from_b.length { from_a } else { from_b }
}

fn span_from_corners(body: Body, cabin: Pose, other: Pose) -> Span {
  (length, width) = (F64(body.length), F64(body.width))
  var best = Span {
    from: PlanSpot { x: 0.0, y: 0.0 },
    to: PlanSpot { x: 0.0, y: 0.0 },
    length: F64.infinity(),
  }

  for (forward, sideways) in corners {
    from = cabin.offset(forward * length, sideways * width)
    (ahead, outward) = other.locate(from)
    to = other.offset(
      ahead.clamp(-length / 2.0, length / 2.0),
      outward.clamp(-width / 2.0, width / 2.0),
    )
    distance = from.distance_to(to)
    if distance < best.length { best = Span { from, to, length: distance } }
  }

  best
}

// How far all of `other` is beyond one of `cabin`'s four sides. Two rectangles overlap just when
// this is negative both ways round.
fn distance_beyond_sides(body: Body, cabin: Pose, other: Pose) -> F64 {
  (half_length, half_width) = (F64(body.length) / 2.0, F64(body.width) / 2.0)
  cosine = (cabin.ahead_x * other.ahead_x + cabin.ahead_y * other.ahead_y).abs()
  sine = (cabin.ahead_x * other.ahead_y - cabin.ahead_y * other.ahead_x).abs()
  (ahead, outward) = cabin.locate(PlanSpot { x: other.x, y: other.y })
  max(
    ahead.abs() - half_length - (half_length * cosine + half_width * sine),
    outward.abs() - half_width - (half_length * sine + half_width * cosine),
  )
}
