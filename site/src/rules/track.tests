// It brakes from 5 m/s over 12 m, creeps at 0.4 m/s for 20 m, and speeds up over the last 12 m.
pub fn plain_track() -> Track {
  Track(5000, [Point { place: 12_000, speed: 400 }, Point { place: 32_000, speed: 400 }])
}

fn places(track: Track) -> List<Int> { track.points.map(point => Int(point.place)) }

test "the square of the speed changes evenly between two points" {
  track = Track(5000, [Point { place: 12_000, speed: 1000 }])
  expect track.speed_at(0) == 5000.0 and track.speed_at(12_000) == 1000.0

  // Three quarters of the way from 25 to 1 is 7.
  expect track.speed_at(9000).is_near(7.0.sqrt() * 1000.0, 1e-6)
}

test "beyond either end, a cabin moves with the cable" (place: Int) {
  if 0 < place < 44_000 { return }
  expect plain_track().speed_at(place) == 5000.0
}

test "a point is added in order, unless it crowds another or an end" {
  var track = plain_track()
  expect track.add(Point { place: 12_499, speed: 300 }) is none
  expect track.add(Point { place: 499, speed: 300 }) is none
  expect track.add(Point { place: 43_501, speed: 300 }) is none
  expect track.add(Point { place: 12_500, speed: 300 }) == 1
  expect track.add(Point { place: 500, speed: 300 }) == 0
  expect track.add(Point { place: 43_500, speed: 300 }) == 4
  expect places(track) == [500, 12_000, 12_500, 32_000, 43_500]
}

test "a point stops short of its neighbors and the ends" {
  var track = plain_track()
  track.move(0, 40_000, 400)
  expect places(track) == [31_500, 32_000]
  track.move(0, -7, 400)
  track.move(1, 99_000, 400)
  expect places(track) == [500, 43_500]
}

test "on another rail, the ends that a point stops short of are that rail's" {
  length = each(30_000, 80_000)
  var track = Track(5000, [Point { place: 12_000, speed: 400 }], length: length)
  expect track.add(Point { place: length - 499, speed: 300 }) is none
  track.move(0, 99_000, 400)
  expect places(track) == [length - 500] and track.speed_at(length) == 5000.0
}

test "the roomiest place is in the middle of the longest stretch" {
  var track = plain_track()
  expect track.roomiest_place() == 22_000
  track.remove(1)
  expect track.roomiest_place() == 28_000
}

test "the top speed at one place is the curve's speed there, rounded up" (
  length: RailLength,
  cable: CableSpeed,
  points: List<Point>,
  place: Place,
) {
  track = Track(cable, points, length: length)
  on_rail = place % (length + 1)
  expect -1e-6 <= F64(track.top_speed(on_rail, on_rail)) - track.speed_at(on_rail) < 1.0
}
