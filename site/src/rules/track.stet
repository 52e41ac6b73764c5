// The speed track: how fast a cabin moves at each place on the station's rail.
//
// All the rules count in whole millimeters and milliseconds, so that they can be proved exactly.
import json { Json }

pub const shortest_rail = 30_000
pub const longest_rail = 80_000
pub const rail_step = 1000

// The examples have this much rail, and so does a saved design or a link that gives no length.
pub const usual_rail = 44_000

pub type RailLength = Int where shortest_rail <= it <= longest_rail and it % rail_step == 0

// The least distance between two points, which keeps each one easy to pick up.
pub const point_spacing = 500

// A cabin always creeps, since one that stopped would never leave.
pub const slowest = 100
pub const fastest = 6000
pub const slowest_cable = 2000

// Millimeters along the rail from where a cabin lets go of the cable.
pub type Place = Int where 0 <= it <= longest_rail

// Millimeters a second.
pub type Speed = Int where slowest <= it <= fastest
pub type CableSpeed = Int where slowest_cable <= it <= fastest

pub data Point { place: Place, speed: Speed }

// The two ends aren't among the points. They're always at the cable's speed, so no track can have
// a cabin grip a cable that's moving faster or slower than it is.
pub type Track {
  pub readonly length: RailLength = usual_rail,
  pub cable: CableSpeed,
  pub readonly points: List<Point>,
}
  claim every point in @points { point_spacing <= point.place <= @length - point_spacing }
  claim every i in 1..@points.size { @points[i - 1].place + point_spacing <= @points[i].place }

pub Track is Json

// Leaves out any point that's too near an end, or one that's listed before it.
pub fn Track.new(cable: CableSpeed, points: [Point], length: RailLength = usual_rail) -> Track {
  var track = Track { length, cable, points: [] }
  for point in points { _ = track.add(point) }
  track
}

// The corners of the curve that's drawn: the entrance, each of the points, and then the exit.
pub spec fn Track.corner(self, index: Int) -> Point {
  if index <= 0 { return Point { place: 0, speed: @cable } }
  if index > @points.size { return Point { place: @length, speed: @cable } }
  @points[index - 1]
}

// The points, with an end before and after them.
pub fn Track.outline(self) -> List<Point> {
  claim result.size == @points.size + 2
  claim result[0] == Point { place: 0, speed: @cable }
  claim result[result.size - 1] == Point { place: @length, speed: @cable }
  claim every i in 1..result.size { result[i - 1].place < result[i].place }
  claim every i, point in result { point == @corner(i) }

  var outline: List<Point> = [Point { place: 0, speed: @cable }]
  outline.extend(@points)
  outline.push(Point { place: @length, speed: @cable })
  outline
}

// A cabin speeds up or slows down steadily between two points, so it's the square of its speed that
// changes evenly with distance. Beyond either end, it's on the cable.
pub fn Track.speed_at(self, place: Int) -> F64 {
  outline = @outline()
  next = outline.partition_point(point => point.place <= place)
  if next == 0 or next == outline.size { return F64(@cable) }

  (from, to) = (outline[next - 1], outline[next])
  share = F64(place - from.place) / F64(to.place - from.place)
  (F64(from.speed).powi(2) * (1.0 - share) + F64(to.speed).powi(2) * share).sqrt()
}

// Whether the square of the speed at a place between two points is within a limit. This is
// `speed_at`'s formula, multiplied out so that it's exact.
spec fn is_within(from: Point, to: Point, place: Int, limit: Int) -> Bool {
  from.speed * from.speed * (to.place - place) + to.speed * to.speed * (place - from.place)
    <= limit * (to.place - from.place)
}

spec fn piece_keeps_to(from: Point, to: Point, limit: Int, start: Int, end: Int) -> Bool {
  every place in max(start, from.place)..=min(end, to.place) { is_within(from, to, place, limit) }
}

// Whether the square of the drawn speed is within a limit, all the way from one place to another.
pub spec fn Track.square_keeps_to(self, limit: Int, start: Int, end: Int) -> Bool {
  every i in 0..=@points.size {
    piece_keeps_to(@corner(i), @corner(i + 1), limit, start, end)
  }
}

// Whether the track is drawn no faster than a limit, all the way from one place to another.
pub spec fn Track.keeps_to(self, limit: Int, start: Int, end: Int) -> Bool {
  @square_keeps_to(limit * limit, start, end)
}

// The square of the speed at a place between two points, rounded up.
fn square_between(from: Point, to: Point, place: Int) -> u32 {
  require from.place <= place <= to.place and from.place < to.place

  claim every limit: u32 { (limit >= result) == is_within(from, to, place, limit) }

  weighted =
    from.speed * from.speed * (to.place - place) + to.speed * to.speed * (place - from.place)
  u32(weighted.ceil_div(to.place - from.place))
}

// The square of the top speed on the rail from one place to another, rounded up. Between two points
// the speed only rises or only falls, so it's enough to look at the ends of each piece.
pub fn Track.top_square(self, start: Int, end: Int) -> u32 {
  claim every limit: u32 { (limit >= result) == @square_keeps_to(limit, start, end) }

  outline = @outline()
  var top: u32 = 0
  for i in 1..outline.size {
    invariant every limit: u32 {
      (limit >= top) == every k in 0..i - 1 {
        piece_keeps_to(@corner(k), @corner(k + 1), limit, start, end)
      }
    }

    top = max(top, top_square_between(outline[i - 1], outline[i], start, end))
  }

  top
}

fn top_square_between(from: Point, to: Point, start: Int, end: Int) -> u32 {
  require from.place < to.place

  claim every limit: u32 {
    (limit >= result) == piece_keeps_to(from, to, limit, start, end)
  }

  (first, last) = (max(start, from.place), min(end, to.place))
  if first > last { return 0 }
  max(square_between(from, to, first), square_between(from, to, last))
}

// The top speed on the rail from one place to another, rounded up.
pub fn Track.top_speed(self, start: Int, end: Int) -> Int {
  claim every limit: u16 { (limit >= result) == @keeps_to(limit, start, end) }

  square = Int(@top_square(start, end))
  root = square.isqrt()
  if root * root < square { root + 1 } else { root }
}

// The first and last places that a point could have between the points `before` and `after`. An
// index that's outside the list stands for an end of the rail.
fn Track.room_between(self, before: Int, after: Int) -> (Int, Int) {
  low = @points.get(before)?.place else 0
  high = @points.get(after)?.place else @length
  (low + point_spacing, high - point_spacing)
}

// Returns the new point's index, or none if it would be too near another point or an end.
pub fn Track.add(edit self, point: Point) -> Int? {
  spec has_room = point_spacing <= point.place <= old @length - point_spacing
    and every other in old @points { (other.place - point.place).abs() >= point_spacing }
  claim (result is not none) == has_room and @cable == old @cable and @length == old @length
  claim if result is none { identical(self, old self) }
  claim if result is some(index) {
    @points == (old @points)[..index] + [point] + (old @points)[index..]
  }

  index = @points.find_where(other => other.place > point.place) else @points.size
  (low, high) = @room_between(index - 1, index)
  if not (low <= point.place <= high) { return none }
  @points.insert(index, point)
  index
}

// Moves a point as near to `place` as it can go without passing its neighbors.
pub fn Track.move(edit self, index: Size, place: Int, speed: Speed) {
  require index < @points.size

  claim @points.size == old @points.size and @points[index].speed == speed
  claim every i in 0..@points.size { i == index or @points[i] == (old @points)[i] }
  claim @cable == old @cable and @length == old @length

  // It only stops short where it's as near to a neighbor, or an end, as it may be.
  claim if @points[index].place > place {
    @points[index].place == @corner(index).place + point_spacing
  }

  claim if @points[index].place < place {
    @points[index].place == @corner(index + 2).place - point_spacing
  }

  (low, high) = @room_between(index - 1, index + 1)
  @points[index] = Point { place: place.clamp(low, high), speed }
}

pub fn Track.remove(edit self, index: Size) {
  require index < @points.size

  claim @points == (old @points)[..index] + (old @points)[index + 1..]
    and @cable == old @cable
    and @length == old @length

  _ = @points.remove(index)
}

// How much of the rail could be cut from each end, with every point still far enough from it.
pub fn Track.spare_rail(self) -> Int {
  first = @points.first()?.place else @length
  last = @points.last()?.place else 0
  min(first, @length - last) - point_spacing
}

// The same points on another rail, each of them as far from its middle as it was.
pub fn Track.with_length(self, length: RailLength) -> Track {
  require @length - length <= 2 * @spare_rail()

  claim result.length == length and result.cable == @cable and result.points.size == @points.size
  claim every i, point in result.points {
    point.speed == @points[i].speed and 2 * point.place - length == 2 * @points[i].place - @length
  }

  shift = (length - @length) / 2
  points = @points.map(point => Point { ..point, place: point.place + shift })
  Track { length, cable: @cable, points }
}

// The middle of the longest stretch that has no point in it.
pub fn Track.roomiest_place(self) -> Place {
  outline = @outline()
  var best = 1
  for i in 2..outline.size {
    stretch = outline[i].place - outline[i - 1].place
    if stretch > outline[best].place - outline[best - 1].place { best = i }
  }

  (outline[best - 1].place + outline[best].place) / 2
}
