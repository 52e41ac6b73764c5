// The station and its cabins as they're seen from above, in millimeters. The origin is the center
// of the bend, and y points down. Cabins come in along the bottom, turn round the right-hand end,
// and leave along the top.
import math { pi }
import ./models { Body, Model }
import ./track { RailLength }

pub const tightest_radius = 2000
pub const widest_radius = 6000

pub type Radius = Int where tightest_radius <= it <= widest_radius

// The rail is equally long at any radius, so a wider bend has shorter straights, and everything
// that's been placed on the rail stays where it was.
pub data Layout { radius: Radius, model: Model }

// A layout on a rail, which is all that it takes to draw a cabin at any place.
pub data Station { rail_length: RailLength, radius: Radius, body: Body }

pub fn Layout.on_rail(self, rail_length: RailLength) -> Station {
  Station { rail_length, radius: @radius, body: @model.body() }
}

// A place, and a direction of length 1.
pub data Pose { x: F64, y: F64, ahead_x: F64, ahead_y: F64 }

// In millimeters from the center of the bend.
pub data PlanSpot { x: F64, y: F64 }

pub fn Station.bend_start(self) -> F64 { (F64(@rail_length) - pi * F64(@radius)) / 2.0 }
pub fn Station.bend_end(self) -> F64 { F64(@rail_length) - @bend_start() }

// Whether a place is in the bend, or less than a millimeter from it. The bend is π × radius long,
// and 355 / 113 is a hair more than π.
pub spec fn Station.touches_bend(self, place: Int) -> Bool {
  113 * ((2 * place - @rail_length).abs() - 2) < 355 * @radius
}

// The ends of the bend, rounded outward to the millimeter.
pub fn Station.bend_stretch(self) -> (Int, Int) {
  claim every place: Int { (result.0 <= place <= result.1) == @touches_bend(place) }

  half = (355 * @radius).ceil_div(2 * 113)
  (@rail_length / 2 - half, @rail_length / 2 + half)
}

// A cabin hangs from its middle, and points along the rail.
pub fn Station.pose_at(self, place: Int) -> Pose {
  (along, radius) = (F64(place), F64(@radius))
  if along <= @bend_start() {
    return Pose { x: along - @bend_start(), y: radius, ahead_x: 1.0, ahead_y: 0.0 }
  }

  if along >= @bend_end() {
    return Pose { x: @bend_end() - along, y: -radius, ahead_x: -1.0, ahead_y: 0.0 }
  }

  turned = (along - @bend_start()) / radius
  (sine, cosine) = (turned.sin(), turned.cos())
  Pose { x: radius * sine, y: radius * cosine, ahead_x: cosine, ahead_y: -sine }
}

// The spot that's this far ahead of a pose, and this far toward the outside of the station.
pub fn Pose.offset(self, ahead: F64, outward: F64) -> PlanSpot {
  PlanSpot {
    x: @x + ahead * @ahead_x - outward * @ahead_y,
    y: @y + ahead * @ahead_y + outward * @ahead_x,
  }
}

// The reverse of `offset`.
pub fn Pose.locate(self, spot: PlanSpot) -> (F64, F64) {
  (x, y) = (spot.x - @x, spot.y - @y)
  (x * @ahead_x + y * @ahead_y, y * @ahead_x - x * @ahead_y)
}

pub fn PlanSpot.halfway_to(self, other: PlanSpot) -> PlanSpot {
  PlanSpot { x: (@x + other.x) / 2.0, y: (@y + other.y) / 2.0 }
}

pub fn PlanSpot.distance_to(self, other: PlanSpot) -> F64 {
  (x, y) = (other.x - @x, other.y - @y)
  (x * x + y * y).sqrt()
}
