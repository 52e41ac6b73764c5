// Where a cabin is at each moment of its way through the station. A cabin's age is the number of
// milliseconds since it let go of the cable, and is negative before that.
import ./track { CableSpeed, Place, Point, Speed, Track, rail_length }

pub type Age = Int where -1_000_000_000 <= it <= 1_000_000_000

// The slowest track takes 440 seconds, and each leg is rounded up by less than a millisecond.
type Elapsed = Int where 0 <= it <= 500_000

// A place on the rail, or on the cable near it.
pub type NearPlace = Int where -100_000 <= it <= 100_000

// The stretch between two points of the track, on which the acceleration is steady.
data Leg {
  begins_at: Elapsed,
  duration: Elapsed,
  length: Place,
  from_speed: Speed,
  to_speed: Speed,
} where duration > 0

fn Leg.new(begins_at: Elapsed, from: Point, to: Point) -> Leg {
  require from.place < to.place

  length = to.place - from.place
  duration = (2000 * length).ceil_div(from.speed + to.speed)
  Leg { begins_at, duration, length, from_speed: from.speed, to_speed: to.speed }
}

// This is u·t + a·t² / 2, in units that keep it whole.
fn Leg.progress(self, time: Elapsed) -> Int {
  require time <= @duration

  claim 0 <= result <= (@from_speed + @to_speed) * @duration

  (@from_speed * (time * (2 * @duration - time)) + @to_speed * (time * time)) / @duration
}

// How much of this leg is behind a cabin of that age. It's worked out as a share of the whole leg,
// so that it ends just at the next point, though the duration was rounded.
fn Leg.covered(self, age: Age) -> Place {
  claim never panics

  time = age - @begins_at
  if time <= 0 { return 0 }
  if time >= @duration { return @length }
  @length * @progress(time) / ((@from_speed + @to_speed) * @duration)
}

pub type Motion { cable: CableSpeed, legs: List<Leg>, pub readonly duration: Elapsed }
  // This shows that adding up the legs can't overflow.
  claim @legs.size <= rail_length

pub fn Motion.new(track: Track) -> Motion {
  outline = track.outline()
  var legs = List<Leg>(), duration: Elapsed = 0
  for i in 1..outline.size {
    next = Leg(duration, outline[i - 1], outline[i])
    duration += next.duration
    legs.push(next)
  }

  Motion { cable: track.cable, legs, duration }
}

// How far a cabin is beyond the nearer end of the rail, which is negative before it arrives.
fn Motion.on_cable(self, age: Age) -> Int {
  (@cable * (min(age, 0) + max(age - @duration, 0))).floor_div(1000)
}

fn Motion.on_rail(self, age: Age) -> Int {
  claim result == @legs.sum(leg => Int(leg.covered(age)))

  var covered = 0
  for leg in @legs { covered += leg.covered(age) }
  covered
}

// This goes on along the cable, both before the rail and after it.
pub fn Motion.place_at(self, age: Age) -> Int { @on_cable(age) + @on_rail(age) }

// The first millisecond at which a cabin has reached a place.
pub fn Motion.age_at(self, place: NearPlace) -> Age {
  claim every age: Age { (age >= result) == (@place_at(age) >= place) }
  claim -200_000 <= result <= 700_000

  // The cable moves more than a millimeter each millisecond, so the answer is between these.
  var early = min(place, 0) - 1, late = @duration + max(place, 0)
  while late - early > 1 {
    invariant -200_000 <= early < late <= 700_000
    invariant @place_at(early) < place <= @place_at(late)

    middle = early + (late - early) / 2
    if @place_at(middle) < place { early = middle } else { late = middle }
  }

  prove every age: Age { (age >= late) == (@place_at(age) >= place) } by {
    if age >= late { never_rolls_back(self, late, age) } else { never_rolls_back(self, age, early) }
  }

  late
}

// No cabin ever rolls back. So a cabin that arrived earlier is never behind one that came later.
pub proof fn never_rolls_back(motion: Motion, earlier: Age, later: Age) {
  require earlier <= later

  claim motion.place_at(earlier) <= motion.place_at(later)

  rail_never_rolls_back(motion, earlier, later)
}

proof fn rail_never_rolls_back(motion: Motion, earlier: Age, later: Age) {
  require earlier <= later

  claim motion.on_rail(earlier) <= motion.on_rail(later)

  prove every leg in motion.legs { leg.covered(earlier) <= leg.covered(later) } by {
    leg_never_rolls_back(leg, earlier, later)
  }
}

proof fn leg_never_rolls_back(leg: Leg, earlier: Age, later: Age) {
  require earlier <= later

  claim leg.covered(earlier) <= leg.covered(later)

  if leg.begins_at < earlier and later < leg.begins_at + leg.duration {
    progress_grows(leg, earlier - leg.begins_at, later - leg.begins_at)
  }
}

proof fn progress_grows(leg: Leg, earlier: Elapsed, later: Elapsed) {
  require earlier <= later <= leg.duration

  claim leg.progress(earlier) <= leg.progress(later)

  prove earlier * (2 * leg.duration - earlier) <= later * (2 * leg.duration - later)
  prove earlier * earlier <= later * later
}
