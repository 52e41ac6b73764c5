// Where a cabin is at each moment of its way through the station. A cabin's age is the number of
// milliseconds since it let go of the cable, and is negative before that.
import ./track { Place, Point, Speed, Track, longest_rail }

part proofs/motion

pub type Age = Int where -1_000_000_000 <= it <= 1_000_000_000

// The slowest track takes 800 seconds, and each leg is rounded up by less than a millisecond.
type Elapsed = Int where 0 <= it <= 900_000

// A place on the rail, or on the cable near it.
pub type NearPlace = Int where -100_000 <= it <= 100_000

// The age of a cabin that's at such a place. The cable adds under 200 seconds to the rail's 900.
pub const oldest_near_age = 1_100_000
pub type NearAge = Int where -200_000 <= it <= oldest_near_age

// The stretch between two points of the track, on which the acceleration is steady.
data Leg {
  begins_at: Elapsed,
  duration: Elapsed,
  length: Place,
  from_speed: Speed,
  to_speed: Speed,
} where duration > 0

fn Leg.new(begins_at: Elapsed, from: Point, to: Point) -> Leg {
  require from.place < to.place

  claim result.begins_at == begins_at and result.joins(from, to)

  length = to.place - from.place
  duration = (2000 * length).ceil_div(from.speed + to.speed)
  Leg { begins_at, duration, length, from_speed: from.speed, to_speed: to.speed }
}

spec fn Leg.ends_at(self) -> Int { @begins_at + @duration }

// This is u·t + a·t² / 2, in units that keep it whole.
fn Leg.progress(self, time: Elapsed) -> Int {
  require time <= @duration

  claim 0 <= result <= (@from_speed + @to_speed) * @duration

  (@from_speed * (time * (2 * @duration - time)) + @to_speed * (time * time)) / @duration
}

// How much of this leg is behind a cabin of that age. It's worked out as a share of the whole leg,
// so that it ends just at the next point, though the duration was rounded.
fn Leg.covered(self, age: Age) -> Place {
  claim never panics

  time = age - @begins_at
  if time <= 0 { return 0 }
  if time >= @duration { return @length }
  @length * @progress(time) / ((@from_speed + @to_speed) * @duration)
}

// The leg has the two points' speeds, and takes as long as it would at their mean, rounded up.
spec fn Leg.joins(self, from: Point, to: Point) -> Bool {
  @length == to.place - from.place
    and @from_speed == from.speed
    and @to_speed == to.speed
    and (@duration - 1) * (from.speed + to.speed) < 2000 * @length
    and 2000 * @length <= @duration * (from.speed + to.speed)
}

pub type Motion { pub readonly track: Track, legs: List<Leg>, pub readonly duration: Elapsed }
  // This shows that adding up the legs can't overflow.
  claim @legs.size <= longest_rail
  // There's a leg from each point of the track to the next, and each begins as the last one ends.
  claim @legs.size == @track.points.size + 1
  claim every i, leg in @legs { leg.joins(@track.corner(i), @track.corner(i + 1)) }
  claim @legs[0].begins_at == 0
  claim every i in 1..@legs.size { @legs[i].begins_at == @legs[i - 1].ends_at() }
  claim @duration == @legs[@legs.size - 1].ends_at()

pub fn Motion.new(track: Track) -> Motion {
  claim result.track == track
  claim never panics

  outline = track.outline()
  var legs = List<Leg>(), duration: Elapsed = 0
  for i in 1..outline.size {
    // No millimeter takes more than 10 ms, which is why the duration can't overflow.
    invariant duration <= 10 * outline[i - 1].place

    next = Leg(duration, outline[i - 1], outline[i])
    duration += next.duration
    legs.push(next)
  }

  Motion { track, legs, duration }
}

// How far a cabin is beyond the nearer end of the rail, which is negative before it arrives.
fn Motion.on_cable(self, age: Age) -> Int {
  (@track.cable * (min(age, 0) + max(age - @duration, 0))).floor_div(1000)
}

fn Motion.on_rail(self, age: Age) -> Int {
  claim result == @legs.sum(leg => Int(leg.covered(age)))

  var covered = 0
  for i, leg in @legs {
    if age <= leg.begins_at {
      // The cabin hasn't reached this leg, so it hasn't reached any later one.
      prove every later in i..@legs.size { @legs[later].covered(age) == 0 } by {
        legs_in_order(self, i, later)
      }

      proof sum_join(@legs[..i], @legs[i..], other => Int(other.covered(age)))
      break
    }

    covered += leg.covered(age)
  }

  covered
}

// This goes on along the cable, both before the rail and after it.
pub fn Motion.place_at(self, age: Age) -> Int { @on_cable(age) + @on_rail(age) }

// The first millisecond at which a cabin has reached a place.
pub fn Motion.age_at(self, place: NearPlace) -> NearAge {
  claim every age: Age { (age >= result) == (@place_at(age) >= place) }

  // The cable moves more than a millimeter each millisecond, so the answer is between these.
  var early = min(place, 0) - 1, late = @duration + max(place, 0)
  while late - early > 1 {
    invariant @place_at(early) < place <= @place_at(late)

    middle = early + (late - early) / 2
    if @place_at(middle) < place { early = middle } else { late = middle }
  }

  prove every age: Age { (age >= late) == (@place_at(age) >= place) } by {
    if age >= late { never_rolls_back(self, late, age) } else { never_rolls_back(self, age, early) }
  }

  late
}

// No cabin ever rolls back. So a cabin that arrived earlier is never behind one that came later.
pub proof fn never_rolls_back(motion: Motion, earlier: Age, later: Age) {
  require earlier <= later

  claim motion.place_at(earlier) <= motion.place_at(later)

  rail_never_rolls_back(motion, earlier, later)
}

// A cabin is on the rail from when it lets go of the cable until its journey's time is up.
pub proof fn on_the_rail_for_its_duration(motion: Motion, age: Age) {
  claim (motion.place_at(age) >= 0) == (age >= 0)
  claim (motion.place_at(age) >= motion.track.length) == (age >= motion.duration)

  last = motion.legs.size - 1
  on_leg(motion, last, motion.duration - 1)
  on_leg(motion, last, motion.duration)
  short_of_the_end(motion.legs[last], motion.duration - 1)
  if age >= motion.duration {
    never_rolls_back(motion, motion.duration, age)
  } else {
    never_rolls_back(motion, age, motion.duration - 1)
  }
}

// A cabin moves as the track was drawn. From each point to the next, it takes as long as a steady
// change of speed would, rounded up to the millisecond. All the way, it's where u·t + a·t² / 2 puts
// it, or less than 8 mm short of that, for the rounding.
pub proof fn moves_as_drawn(motion: Motion, index: Size, age: Age) {
  require index <= motion.track.points.size

  spec from = motion.track.corner(index)
  spec to = motion.track.corner(index + 1)
  spec begins = motion.age_at(from.place)
  spec duration = motion.age_at(to.place) - begins
  claim (duration - 1) * (from.speed + to.speed) < 2000 * (to.place - from.place)
  claim duration * (from.speed + to.speed) >= 2000 * (to.place - from.place)

  // `ideal` is the formula's millimeters, times 2000 × duration so that it's whole.
  spec time = age - begins
  spec gone = motion.place_at(age) - from.place
  spec ideal = 2 * duration * from.speed * time + (to.speed - from.speed) * time * time
  claim if 0 <= time <= duration {
    2000 * duration * gone <= ideal < 2000 * duration * (gone + 8)
  }

  leg = motion.legs[index]
  reaches_corner(motion, index)
  reaches_corner(motion, index + 1)
  prove begins == leg.begins_at and duration == leg.duration
  if 0 <= time <= duration {
    on_leg(motion, index, age)
    near_the_formula(leg, from, to, time)
  }
}
