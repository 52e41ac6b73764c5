// Follows a pair of cabins through the station, to find the tightest gap and the shortest interval.
// Pairs with the same lead all do just the same, so one of them speaks for the rest.
import ./bodies
import ./geometry { Layout, Station }
import ./motion { Motion, NearAge, moves_as_drawn, oldest_near_age }
import ./schedule { Lateness, Lead, Schedule }
import ./stream { Interval, longest_interval, shortest_interval }

// The gap is measured whenever either cabin passes a mark, and the marks are this far apart.
const mark_spacing = 50

// Intervals are chosen in tenths of a second.
pub const interval_step = 100

// The ages that the survey looks at are all well within these.
type SurveyedAge = Int where -2_000_000 <= it <= 2_000_000

// The gap at the moment when the second cabin is this old. `place` is halfway between the two.
pub data Reading { age: SurveyedAge, place: Int, gap: Int }

// Cabins also pass those that are going the other way. Where that's as near as they come to any,
// `reading` is none. `lead` is that of the pair that was followed.
pub data Tightest { gap: Int, lead: Lead, reading: Reading? }

pub type Survey {
  pub readonly station: Station,
  pub readonly motion: Motion,
  mark_ages: List<NearAge>,
  extra_ages: List<NearAge>,
}
  claim @mark_ages.size == @motion.track.length / mark_spacing + 1
  claim every i, age in @mark_ages { age == @motion.age_at(i * mark_spacing) }

// The gap between the bodies of a cabin that's this old and the one that's `lead` older.
spec fn Survey.gap_at(self, age: SurveyedAge, lead: Lead) -> Int {
  bodies.gap_for_claims(@station, @motion.place_at(age), @motion.place_at(age + lead))
}

spec fn Survey.is_true(self, reading: Reading, lead: Lead) -> Bool {
  reading.gap == @gap_at(reading.age, lead)
}

// Whether a pair is at least `gap` apart whenever either of them passes a 5 cm mark.
spec fn Survey.keeps_at_marks(self, gap: Int, lead: Lead) -> Bool {
  every mark in 0..=@motion.track.length / 50 {
    age = @motion.age_at(50 * mark)
    @gap_at(age, lead) >= gap and @gap_at(age - lead, lead) >= gap
  }
}

// The same, for every cabin of a stream and the one ahead of it.
pub spec fn Survey.all_keep(self, gap: Int, schedule: Schedule) -> Bool {
  every number: Int {
    if number >= 2 { @keeps_at_marks(gap, schedule.lead_of(number)) }
  }
}

// Whether there's a moment at which some pair of a stream is less than `gap` apart.
pub spec fn Survey.comes_within(self, gap: Int, schedule: Schedule) -> Bool {
  any lead: Lead {
    schedule.has_lead(lead) and any age: SurveyedAge { @gap_at(age, lead) < gap }
  }
}

// It's a gap that two cabins really have, and there's none tighter in passing.
spec fn Survey.is_real(self, found: Tightest) -> Bool {
  passing = bodies.passing_gap(@station)
  found.gap <= passing and match found.reading {
    some(reading) => reading.gap == found.gap and @is_true(reading, found.lead)
    none => found.gap == passing
  }
}

// It's a real gap of this stream, and no pair of it has a tighter one at any mark.
pub spec fn Survey.is_tightest(self, found: Tightest, schedule: Schedule) -> Bool {
  @is_real(found) and schedule.has_lead(found.lead) and @all_keep(found.gap, schedule)
}

pub fn Survey.new(layout: Layout, motion: Motion) -> Survey {
  claim result.station == layout.on_rail(motion.track.length) and result.motion == motion

  station = layout.on_rail(motion.track.length)
  marks = station.rail_length / mark_spacing + 1
  mark_ages = List.filled_by(marks, i => motion.age_at(i * mark_spacing))
  extra_ages = ages_at_bend(station, motion) + ages_of_changing_speed(motion)
  Survey { station, motion, mark_ages, extra_ages }
}

// A cabin starts and stops turning all at once, which puts a sharp corner in the gap.
fn ages_at_bend(station: Station, motion: Motion) -> List<NearAge> {
  start = station.bend_start().round().to_int_clamped(0, station.rail_length)
  [motion.age_at(start), motion.age_at(station.rail_length - start)]
}

// A slow cabin can change its speed so much between two marks that the gap dips and recovers. So
// it's also measured often enough that it never strays 0.5 mm from where a steady speed would put
// it.
fn ages_of_changing_speed(motion: Motion) -> List<NearAge> {
  claim never panics

  outline = motion.track.outline()
  var ages = List<NearAge>()
  for i in 1..outline.size {
    change = (outline[i].speed - outline[i - 1].speed).abs()
    if change == 0 { continue }

    // In a time t, it strays by a·t² / 8.
    (begins, ends) = (motion.age_at(outline[i - 1].place), motion.age_at(outline[i].place))
    proof moves_as_drawn(motion, i - 1, 0)
    prove ends - begins >= 2
    step = (4000 * (ends - begins) / change).isqrt()
    for age in begins..ends by step {
      if motion.place_at(age + step) - motion.place_at(age) < mark_spacing { ages.push(age) }
    }
  }

  ages
}

fn Survey.read(self, age: SurveyedAge, lead: Lead) -> Reading {
  claim never panics except [bodies.gap_between]
  claim result.age == age and result.gap == @gap_at(age, lead)

  (behind, ahead) = (@motion.place_at(age), @motion.place_at(age + lead))
  Reading { age, place: (behind + ahead) / 2, gap: bodies.gap_between(@station, behind, ahead) }
}

fn tighter(take best: Reading, take other: Reading) -> Reading {
  if other.gap < best.gap { other } else { best }
}

fn Survey.closest_at_marks(self, lead: Lead) -> Reading {
  claim @is_true(result, lead) and @keeps_at_marks(result.gap, lead)
  claim result.age.abs() <= oldest_near_age

  ages = @mark_ages + @extra_ages
  var best = @read(0, lead)
  for i, age in ages {
    invariant every k in 0..i {
      best.gap <= min(@gap_at(ages[k], lead), @gap_at(ages[k] - lead, lead))
    }

    best = tighter(best, @read(age, lead))
    best = tighter(best, @read(age - lead, lead))
  }

  best
}

// Each round of homing in tries moments on both sides of the best so far, this many milliseconds
// apart. So no round moves further than `homing_reach`, which keeps every age a `SurveyedAge`.
const homing_steps = [64, 8, 1]
const steps_each_way = 8
const homing_reach = steps_each_way * homing_steps[0]

// The closest moment is usually between two marks, so this homes in on it, down to the millisecond.
fn Survey.closest_near(self, start: Reading, lead: Lead) -> Reading {
  proved require @is_true(start, lead) and start.age.abs() <= oldest_near_age

  claim @is_true(result, lead) and result.gap <= start.gap

  var best = start
  for round, step in homing_steps {
    invariant @is_true(best, lead) and best.gap <= start.gap
    invariant best.age.abs() <= oldest_near_age + homing_reach * round

    center = best.age
    for i in -steps_each_way..steps_each_way + 1 {
      invariant (best.age - center).abs() <= homing_reach

      best = tighter(best, @read(center + i * step, lead))
    }
  }

  best
}

fn Survey.tightest_at(self, lead: Lead) -> Tightest {
  claim result.lead == lead and @is_real(result) and @keeps_at_marks(result.gap, lead)

  closest = @closest_near(@closest_at_marks(lead), lead)
  passing = bodies.passing_gap(@station)
  if closest.gap >= passing { return Tightest { gap: passing, lead, reading: none } }
  Tightest { gap: closest.gap, lead, reading: closest }
}

// The shortest lead is nearly always the tightest, but cabins that are a little out of line can
// overlap by more than two that are in one place. So each lead is followed.
pub fn Survey.tightest(self, schedule: Schedule) -> Tightest {
  claim @is_tightest(result, schedule)

  leads = schedule.leads()
  var best = @tightest_at(leads[0])
  for i in 1..leads.size {
    // The best so far is a real gap, and no pair that's been followed has a tighter one.
    invariant @is_real(best) and schedule.has_lead(best.lead)
    invariant every k in 0..i { @keeps_at_marks(best.gap, leads[k]) }

    found = @tightest_at(leads[i])
    if found.gap < best.gap { best = found }
  }

  best
}

// Whether every interval from 2.0 s to 60.0 s, in tenths, is too tight.
pub spec fn Survey.never_keeps(self, clearance: Int, late_by: Lateness) -> Bool {
  every tenths in 20..=600 { @rules_out(clearance, 100 * tenths, late_by) }
}

// The interval really is too tight, in passing or at some moment, and that's what is reported.
pub spec fn Survey.rules_out(self, clearance: Int, interval: Interval, late_by: Lateness) -> Bool {
  schedule = Schedule { interval, late_by }
  (bodies.passing_gap(@station) < clearance or @comes_within(clearance, schedule))
    and if @tightest(schedule) returns found { found.gap < clearance }
}

// The longest interval that can be run and keeps the clearance. Where one is too tight, the next is
// almost always too tight at the same mark, so a single reading there rules it out.
fn Survey.longest_that_keeps(self, clearance: Int, late_by: Lateness) -> Interval? {
  claim (result is none) == @never_keeps(clearance, late_by)
  claim if result is some(interval) {
    interval % interval_step == 0 and @tightest(Schedule { interval, late_by }).gap >= clearance
  }

  claim if result is some(interval) {
    @all_keep(clearance, Schedule { interval, late_by })
      and clearance <= bodies.passing_gap(@station)
  }

  if clearance > bodies.passing_gap(@station) { return none }
  var suspect = 0
  for steps in reverse shortest_interval / interval_step..longest_interval / interval_step + 1 {
    // Each interval that it has passed over is too tight.
    invariant every tenths in steps..=600 { @rules_out(clearance, 100 * tenths, late_by) }

    schedule = Schedule { interval: steps * interval_step, late_by }
    if @read(@mark_ages[suspect], schedule.shortest_lead()).gap < clearance { continue }
    found = @tightest(schedule)
    if found.gap >= clearance {
      prove not @rules_out(clearance, 100 * steps, late_by)
      return schedule.interval
    }

    if found.reading is some(reading) {
      suspect = @motion.place_at(reading.age).ceil_div(mark_spacing).clamp(0, @mark_ages.size - 1)
    }
  }

  none
}

// The shortest interval that can be run and keeps the clearance with these late cabins, by the
// measure that's reported.
pub fn Survey.shortest_that_keeps(self, clearance: Int, late_by: Lateness) -> Interval? {
  claim (result is none) == @never_keeps(clearance, late_by)
  claim if result is some(interval) {
    interval % interval_step == 0
      and @tightest(Schedule { interval, late_by }).gap >= clearance
      and (interval == shortest_interval
        or @tightest(Schedule { interval: interval - interval_step, late_by }).gap < clearance)
  }

  // The same, by where the cabins are.
  claim if result is some(interval) {
    @all_keep(clearance, Schedule { interval, late_by })
      and clearance <= bodies.passing_gap(@station)
      and (interval == shortest_interval
        or @comes_within(clearance, Schedule { interval: interval - interval_step, late_by }))
  }

  var too_short = shortest_interval - interval_step
  var long_enough = try @longest_that_keeps(clearance, late_by)
  while long_enough - too_short > interval_step {
    invariant too_short % interval_step == 0 and long_enough % interval_step == 0

    // The prover can find these two itself, but they say what the search keeps true.
    invariant too_short < shortest_interval
      or @tightest(Schedule { interval: too_short, late_by }).gap < clearance

    // The other end of the search always keeps it.
    invariant @tightest(Schedule { interval: long_enough, late_by }).gap >= clearance

    middle = (too_short + long_enough) / (2 * interval_step) * interval_step
    if @tightest(Schedule { interval: middle, late_by }).gap >= clearance {
      long_enough = middle
    } else {
      too_short = middle
    }
  }

  long_enough
}

// Enough readings to draw the gap along the whole rail, in order.
pub fn Survey.profile(self, lead: Lead) -> List<Reading> {
  var ages = List<SurveyedAge>()
  for i in 0..@mark_ages.size by 5 { ages.extend([@mark_ages[i], @mark_ages[i] - lead]) }
  ages.sorted().map(age => @read(age, lead))
}

// Whole cabins only, so it never promises more than the interval gives.
pub fn cabins_an_hour(interval: Int) -> Int {
  require interval > 0

  claim result * interval <= 3_600_000 < (result + 1) * interval

  3_600_000 / interval
}
