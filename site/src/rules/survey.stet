// Follows a pair of cabins through the station, to find the tightest gap and the shortest interval.
// Every pair in the stream does just what this one does, so one pair speaks for them all.
import ./bodies
import ./geometry { Layout }
import ./motion { Age, Motion }
import ./stream { longest_interval }
import ./track { rail_length }

// The gap is measured whenever either cabin passes a mark, and the marks are this far apart.
const mark_spacing = 50

// Intervals are chosen in tenths of a second.
pub const interval_step = 100

// The time between the two cabins, which may be shorter than any that the preview would run.
type Lead = Int where 0 <= it <= longest_interval

// The gap at the moment when the second cabin is this old. `place` is halfway between the two.
pub data Reading { age: Age, place: Int, gap: Int }

// Cabins also pass those that are going the other way. Where that's as near as they come to any,
// `reading` is none.
pub data Tightest { gap: Int, reading: Reading? }

pub type Survey { layout: Layout, motion: Motion, mark_ages: List<Age>, extra_ages: List<Age> }

pub fn Survey.new(layout: Layout, motion: Motion) -> Survey {
  mark_ages = List.filled_by(rail_length / mark_spacing + 1, i => motion.age_at(i * mark_spacing))
  extra_ages = ages_at_bend(layout, motion) + ages_of_changing_speed(motion)
  Survey { layout, motion, mark_ages, extra_ages }
}

// A cabin starts and stops turning all at once, which puts a sharp corner in the gap.
fn ages_at_bend(layout: Layout, motion: Motion) -> List<Age> {
  start = layout.bend_start().round().to_int_clamped(0, rail_length)
  [motion.age_at(start), motion.age_at(rail_length - start)]
}

// A slow cabin can change its speed so much between two marks that the gap dips and recovers. So
// it's also measured often enough that it never strays 0.5 mm from where a steady speed would put
// it.
fn ages_of_changing_speed(motion: Motion) -> List<Age> {
  outline = motion.track.outline()
  var ages = List<Age>()
  for i in 1..outline.size {
    change = (outline[i].speed - outline[i - 1].speed).abs()
    if change == 0 { continue }

    // In a time t, it strays by a·t² / 8.
    (begins, ends) = (motion.age_at(outline[i - 1].place), motion.age_at(outline[i].place))
    step = (4000 * (ends - begins) / change).isqrt()
    for age in begins..ends by step {
      if motion.place_at(age + step) - motion.place_at(age) < mark_spacing { ages.push(age) }
    }
  }

  ages
}

fn Survey.read(self, age: Age, lead: Lead) -> Reading {
  (behind, ahead) = (@motion.place_at(age), @motion.place_at(age + lead))
  Reading { age, place: (behind + ahead) / 2, gap: bodies.gap_between(@layout, behind, ahead) }
}

fn tighter(take best: Reading, take other: Reading) -> Reading {
  if other.gap < best.gap { other } else { best }
}

fn Survey.closest_at_marks(self, lead: Lead) -> Reading {
  var best = @read(0, lead)
  for age in @mark_ages + @extra_ages {
    best = tighter(best, @read(age, lead))
    best = tighter(best, @read(age - lead, lead))
  }

  best
}

// The closest moment is usually between two marks, so this homes in on it, down to the millisecond.
fn Survey.closest_near(self, start: Reading, lead: Lead) -> Reading {
  var best = start
  for step in [64, 8, 1] {
    center = best.age
    for i in -8..=8 { best = tighter(best, @read(center + i * step, lead)) }
  }

  best
}

pub fn Survey.tightest(self, lead: Lead) -> Tightest {
  closest = @closest_near(@closest_at_marks(lead), lead)
  passing = bodies.passing_gap(@layout)
  if closest.gap >= passing { return Tightest { gap: passing, reading: none } }
  Tightest { gap: closest.gap, reading: closest }
}

// The shortest interval that keeps the clearance, by the same measure as the page reports.
pub fn Survey.shortest_interval(self, clearance: Int) -> Lead {
  claim result > 0 and result % interval_step == 0
  claim result == longest_interval or @tightest(result).gap >= clearance
  claim result == interval_step or @tightest(result - interval_step).gap < clearance

  var too_short = 0, long_enough = longest_interval
  while long_enough - too_short > interval_step {
    invariant too_short % interval_step == 0 and long_enough % interval_step == 0

    // The prover can find these two itself, but they say what the search keeps true.
    invariant too_short == 0 or @tightest(too_short).gap < clearance
    invariant long_enough == longest_interval or @tightest(long_enough).gap >= clearance

    middle = (too_short + long_enough) / (2 * interval_step) * interval_step
    if @tightest(middle).gap >= clearance { long_enough = middle } else { too_short = middle }
  }

  long_enough
}

// Enough readings to draw the gap along the whole rail, in order.
pub fn Survey.profile(self, lead: Lead) -> List<Reading> {
  var ages = List<Age>()
  for i in 0..@mark_ages.size by 5 { ages.extend([@mark_ages[i], @mark_ages[i] - lead]) }
  ages.sorted().map(age => @read(age, lead))
}

// Whole cabins only, so it never promises more than the interval gives.
pub fn cabins_an_hour(interval: Int) -> Int {
  require interval > 0

  claim result * interval <= 3_600_000 < (result + 1) * interval

  3_600_000 / interval
}
