// The figures for a design, and whether it passes each check.
import ./boarding { Timing, is_ajar, is_beside, is_fully_open }
import ./bodies
import ./design { Design }
import ./motion { Age, Motion, never_rolls_back }
import ./schedule { Schedule }
import ./stream { Interval }
import ./survey { Reading, Survey, Tightest, cabins_an_hour }
import ./track { Point, Track }

// These three are the page's own rules of thumb, in mm/s and mm/s².
pub const walking_pace = 500
pub const comfortable_acceleration = 1500
pub const comfortable_pull = 1500

pub type Check = gap | boarding | doors | pace | comfort | bend

// Only this file can make or change a report, so all that the page shows is of the one design.
pub type Report {
  pub readonly design: Design,
  pub readonly motion: Motion,
  pub readonly timing: Timing,
  pub readonly tightest: Tightest,
  pub readonly profile: List<Reading>,

  // The shortest interval that keeps the gap, which gives the most cabins an hour.
  pub readonly capacity_interval: Interval?,
  survey: Survey,
}
  claim @motion.track == @design.track
  claim @timing == Timing(@motion, @design.doors, @design.platform, @design.station().body.doorway)
  claim @survey.station == @design.station() and @survey.motion == @motion
  claim @tightest == @survey.tightest(@design.schedule())
  claim @survey.is_tightest(@tightest, @design.schedule())
  claim @capacity_interval == @survey.shortest_that_keeps(@design.clearance, @design.late_by)
  claim (@capacity_interval is none) == @survey.never_keeps(@design.clearance, @design.late_by)
  claim if @capacity_interval is none and @design.interval % 100 == 0 {
    @tightest.gap < @design.clearance
  }

spec fn Report.is_at_platform(self, age: Age) -> Bool {
  is_beside(@motion, @design.platform, @design.station().body.doorway, age)
}

spec fn Report.can_board(self, age: Age) -> Bool {
  is_fully_open(@motion, @design.doors, age) and @is_at_platform(age)
}

pub fn Report.new(design: Design) -> Report {
  claim result.design == design

  // With the design's late cabins, `capacity_interval` keeps the clearance at every mark, and in
  // passing. With a tenth of a second less, it can't be run, or two cabins are too close at some
  // moment.
  spec late_by = design.late_by
  claim if result.capacity_interval is some(interval) {
    result.survey.all_keep(design.clearance, Schedule { interval, late_by })
      and bodies.passing_gap(design.station()) >= design.clearance
      and (interval == 2000 or result.survey.comes_within(design.clearance, Schedule {
        interval: interval - 100,
        late_by,
      }))
  }

  // Any design has a report, even one from a link. That each gap is finite is only tested.
  claim never panics except [bodies.gap_between]

  motion = Motion(design.track)
  survey = Survey(design.layout, motion)
  tightest = survey.tightest(design.schedule())
  prove if design.interval % 100 == 0 and survey.never_keeps(design.clearance, late_by) {
    survey.rules_out(design.clearance, 100 * (design.interval / 100), late_by)
  }

  Report {
    design,
    motion,
    timing: Timing(motion, design.doors, design.platform, design.station().body.doorway),
    tightest,
    profile: survey.profile(tightest.lead),
    capacity_interval: survey.shortest_that_keeps(design.clearance, design.late_by),
    survey,
  }
}

pub fn Report.boarding_time(self) -> Int {
  // People can board for just this many milliseconds in a row, and at no other time.
  spec start = @timing.boarding().from
  claim result >= 0
  claim every age: Age { @can_board(age) == (start <= age < start + result) }

  @timing.boarding().duration()
}

pub fn Report.most_cabins(self) -> Int {
  // It's the whole cabins in an hour, at `capacity_interval`.
  claim if @capacity_interval is some(interval) {
    result * interval <= 3_600_000 < (result + 1) * interval and 2000 <= interval <= 60_000
  }

  // It never promises cabins that can't be sent, and is 0 just when no interval keeps the
  // clearance.
  claim 0 <= result <= 1800
  claim (result == 0) == @survey.never_keeps(@design.clearance, @design.late_by)

  // So it's never 0 beside a gap that passes, at any interval that the slider can choose.
  claim if @design.interval % 100 == 0 and @passes(:gap) { result > 0 }

  interval = @capacity_interval else return 0
  cabins_an_hour(interval)
}

pub fn Report.is_too_close_in_passing(self) -> Bool {
  bodies.passing_gap(@design.station()) < @design.clearance
}

// The first and last places at which people can board, if they can at all.
pub fn Report.boarding_stretch(self) -> (Int, Int)? {
  claim (result is none) == (@boarding_time() == 0)
  claim if result is some((from, to)) {
    (every age: Age {
      if @can_board(age) { from <= @motion.place_at(age) <= to }
    })
      and (any age: Age { @can_board(age) and @motion.place_at(age) == from })
      and (any age: Age { @can_board(age) and @motion.place_at(age) == to })
  }

  period = @timing.boarding()
  if period.duration() == 0 { return none }
  (from, to) = (@motion.place_at(period.from), @motion.place_at(period.to - 1))
  prove every age: Age {
    if period.has(age) { from <= @motion.place_at(age) <= to }
  } by {
    never_rolls_back(@motion, period.from, age)
    never_rolls_back(@motion, age, period.to - 1)
  }

  (from, to)
}

// The top speed while people board, rounded up.
pub fn Report.boarding_speed(self) -> Int? {
  claim (result is none) == (@boarding_time() == 0)
  claim if result is some(top) and @boarding_stretch() is some((from, to)) {
    every limit: u16 { (limit >= top) == @design.track.keeps_to(limit, from, to) }
  }

  (from, to) = try @boarding_stretch()
  @design.track.top_speed(from, to)
}

// The places at which the doors start to open and are shut. The second may be out on the cable.
fn Report.ajar_stretch(self) -> (Int, Int) {
  claim every age: Age {
    if is_ajar(@motion, @design.doors, age) { result.0 <= @motion.place_at(age) <= result.1 }
  }

  to = @motion.place_at(@timing.shut())
  prove every age: Age {
    if age < @timing.shut() { @motion.place_at(age) <= to }
  } by {
    never_rolls_back(@motion, age, @timing.shut())
  }

  (@design.doors.open_at, to)
}

// The top speed while the doors are ajar, rounded up.
pub fn Report.ajar_speed(self) -> Int {
  spec stretch = @ajar_stretch()
  claim every limit: u16 {
    (limit >= result) == @design.track.keeps_to(limit, stretch.0, stretch.1)
  }

  (from, to) = @ajar_stretch()
  @design.track.top_speed(from, to)
}

// How hard a cabin brakes or speeds up between two points, rounded up.
pub fn acceleration(from: Point, to: Point) -> Int {
  require from.place < to.place

  claim every limit: u32 { (limit >= result) == is_gentle_between(from, to, limit) }

  (to.speed * to.speed - from.speed * from.speed).abs().ceil_div(2 * (to.place - from.place))
}

// Whether v² = u² + 2·a·s holds between two points with an `a` that's within the limit.
spec fn is_gentle_between(from: Point, to: Point, limit: Int) -> Bool {
  (to.speed * to.speed - from.speed * from.speed).abs() <= 2 * limit * (to.place - from.place)
}

spec fn is_gentle(track: Track, limit: Int) -> Bool {
  every i in 0..=track.points.size {
    is_gentle_between(track.corner(i), track.corner(i + 1), limit)
  }
}

pub fn hardest_acceleration(track: Track) -> Int {
  claim every limit: u32 { (limit >= result) == is_gentle(track, limit) }

  outline = track.outline()
  var hardest = 0
  for i in 1..outline.size {
    invariant every limit: u32 {
      (limit >= hardest) == every k in 0..i - 1 {
        is_gentle_between(track.corner(k), track.corner(k + 1), limit)
      }
    }

    hardest = max(hardest, acceleration(outline[i - 1], outline[i]))
  }

  hardest
}

// Whether v² / r is within a limit all the way round the bend.
spec fn Report.pulls_within(self, limit: Int) -> Bool {
  (from, to) = @design.station().bend_stretch()
  @design.track.square_keeps_to(limit * @design.layout.radius, from, to)
}

// How hard the bend pulls sideways, rounded up.
pub fn Report.bend_pull(self) -> Int {
  claim every limit: u16 { (limit >= result) == @pulls_within(limit) }

  (from, to) = @design.station().bend_stretch()
  Int(@design.track.top_square(from, to)).ceil_div(@design.layout.radius)
}

// Whether the gap is kept between neighbors at every mark, and between cabins that pass.
spec fn Report.keeps_gap(self) -> Bool {
  @survey.all_keep(@design.clearance, @design.schedule()) and not @is_too_close_in_passing()
}

// Whether two cabins really are too close at some moment.
spec fn Report.breaks_gap(self) -> Bool {
  @survey.comes_within(@design.clearance, @design.schedule()) or @is_too_close_in_passing()
}

// There's one claim for each check, which says what its passing and its failing mean.
pub fn Report.passes(self, check: Check) -> Bool {
  // The gap goes by the reported figure, and the cabins bear that out either way.
  claim if check == :gap {
    result == (@tightest.gap >= @design.clearance)
      and if result { @keeps_gap() } else { @breaks_gap() }
  }

  // Boarding goes by the reported time.
  claim if check == :boarding { result == (@boarding_time() >= @design.boarding_needed) }

  // Doors that pass are never even ajar away from the platform. Doors that fail are away from it as
  // they start to open, or in their last moment of closing.
  claim if check == :doors {
    if result {
      every age: Age {
        if is_ajar(@motion, @design.doors, age) { @is_at_platform(age) }
      }
    } else {
      not @is_at_platform(@timing.opens) or not @is_at_platform(@timing.shut() - 1)
    }
  }

  // The pace goes by the track from where the doors start to open to where they're shut. If it
  // passes, that covers every place where people board.
  spec shut_at = @motion.place_at(@timing.shut())
  claim if check == :pace {
    result == @design.track.keeps_to(walking_pace, @design.doors.open_at, shut_at)
      and if result and @boarding_stretch() is some((from, to)) {
        @design.track.keeps_to(walking_pace, from, to)
      }
  }

  // Comfort goes by every change of speed, and the bend by every millimeter of it.
  claim if check == :comfort { result == is_gentle(@design.track, comfortable_acceleration) }
  claim if check == :bend { result == @pulls_within(comfortable_pull) }

  match check {
    :gap => @tightest.gap >= @design.clearance
    :boarding => @boarding_time() >= @design.boarding_needed
    :doors => not @timing.opens_early() and not @timing.shuts_late()
    :pace => @ajar_speed() <= walking_pace
    :comfort => hardest_acceleration(@design.track) <= comfortable_acceleration
    :bend => @bend_pull() <= comfortable_pull
  }
}

pub fn Report.failures(self) -> List<Check> {
  claim every check: Check { result.has(check) == not @passes(check) }

  Check.all.filter(check => not @passes(check))
}

// When every check passes, a door is only ever ajar on the rail, and at no more than 0.50 m/s.
pub proof fn no_door_is_ajar_at_speed(report: Report, age: Age) {
  require report.failures().is_empty() and is_ajar(report.motion, report.design.doors, age)

  spec place = report.motion.place_at(age)
  claim 0 <= place <= report.design.track.length and report.design.track.keeps_to(500, place, place)

  prove report.passes(:pace)
}

// When every check passes, v² / r is at most 1.5 m/s² everywhere in the bend.
pub proof fn the_bend_never_pulls_hard(report: Report, place: Int) {
  require report.failures().is_empty() and report.design.station().touches_bend(place)

  claim report.design.track.square_keeps_to(1500 * report.design.layout.radius, place, place)

  prove report.passes(:bend)
}
