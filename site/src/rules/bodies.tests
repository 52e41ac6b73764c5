import math { pi }
import ./geometry { Radius }
import ./models { Model, odd_models }
import ./track { Place }

const usual = Station { rail_length: 44_000, radius: 3000, body: Model.medium.body() }

test "on a straight, the gap is the spacing less a cabin's length" {
  expect gap_between(usual, 5000, 8000) == 900
  expect gap_between(usual, 35_000, 37_100) == 0
  expect gap_between(usual, 5000, 7000) == -100
}

test "in the bend, the gap is between the inner corners" {
  // At 4 m apart each is turned 2/3 of a radian from the middle: 2 × (2 sin ⅔ - 1.05 cos ⅔).
  expect gap_between(usual, 20_000, 24_000) == 823

  // The spacing that leaves 0.7 m on a straight isn't enough here.
  expect gap_between(usual, 5000, 7800) == 700
  expect gap_between(usual, 20_600, 23_400) < 0
}

// The sizes are written out here, so that this doesn't share them with the code.
test "every size of cabin has the gaps that the formulas give, in any bend" (
  radius: Radius,
  spacing: InBend,
  own: Body,
) {
  (model, length, width) = each<(Model, Int, Int)>(
    (:small, 1700, 1700),
    (:medium, 2100, 2000),
    (:large, 2700, 2300),
    (:own(own), own.length, own.width),
  )
  station = Station { rail_length: 44_000, radius, body: model.body() }

  // Cabins that overlap by more than their width are parted sideways.
  expect gap_between(station, 1000, 1000 + spacing) == max(spacing - length, -width)
  expect passing_gap(station) == 2 * radius - width

  // A spacing that's longer than the bend puts them side by side on the straights.
  turn = min(F64(spacing) / F64(2 * radius), pi / 2.0)
  corners = F64(2 * radius - width) * turn.sin() - F64(length) * turn.cos()
  gap = gap_between(station, 22_000 - spacing / 2, 22_000 - spacing / 2 + spacing)
  expect if corners < 0.0 { gap <= 0 } else { F64(gap).is_near(corners, 0.501) }
}

type InBend = Int where 2000 <= it <= 7000

test "cabins that pass each other are apart by the lanes' spacing less their width" {
  expect passing_gap(usual) == 4000
  expect gap_between(usual, 5000, 39_000) == 4000
}

// Spots all round a body's edge, with the corners among them and less than 30 mm between.
fn edge_of(station: Station, place: Int) -> List<PlanSpot> {
  pose = station.pose_at(place)
  (length, width) = (F64(station.body.length), F64(station.body.width))
  var spots = List<PlanSpot>()
  for step in 0..=100 {
    share = F64(step) / 100.0 - 0.5
    for side in [-0.5, 0.5] {
      spots.push(pose.offset(share * length, side * width))
      spots.push(pose.offset(side * length, share * width))
    }
  }

  spots
}

// These count from the middle of the bend.
type NearBend = Int where -10_000 <= it <= 6000
type Spacing = Int where 0 <= it <= 9000

test "the gap is what a ruler finds between the two outlines" (
  station: Station,
  offset: NearBend,
  spacing: Spacing,
) {
  place = station.rail_length / 2 + offset
  var nearest = F64.infinity()
  other_edge = edge_of(station, place + spacing)
  for spot in edge_of(station, place) {
    for other in other_edge { nearest = min(nearest, spot.distance_to(other)) }
  }

  // Outlines that cross are no distance apart. The ruler reads up to 20 mm long, between its spots.
  gap = F64(max(gap_between(station, place, place + spacing), 0))
  expect gap - 0.5 <= nearest <= gap + 20.0
}

test "the gap is the same from either cabin" (station: Station, first: Place, second: Place) {
  expect gap_between(station, first, second) == gap_between(station, second, first)
}

// This is why it's enough to measure from each cabin to the next, and why a longer interval is
// never worse than a shorter one. It takes any overlap as 0, since one further on can be deeper.
test "a cabin that's further ahead is no nearer, until it's as far as one that passes" {
  station = Station {
    rail_length: 44_000,
    radius: each(2000, 2500, 3000, 3700, 4500, 6000),
    body: each(odd_models()).body(),
  }

  for place in 5000..30_000 by 250 {
    var widest = 0
    for ahead in place..50_000 by 100 {
      gap = gap_between(station, place, ahead).clamp(0, passing_gap(station))
      expect gap >= widest
      widest = gap
    }
  }
}
