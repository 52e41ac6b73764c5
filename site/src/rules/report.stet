// The figures for a design, and whether it passes each check.
import ./boarding { Timing }
import ./design { Design }
import ./motion { Motion }
import ./survey { Reading, Survey, Tightest, cabins_an_hour }
import ./track { Point, Track }

// These two are the page's own rules of thumb, in mm/s and mm/s².
pub const walking_pace = 500
pub const comfortable_acceleration = 1500

pub type Check = gap | boarding | doors | pace | comfort

pub data Report {
  design: Design,
  motion: Motion,
  timing: Timing,
  tightest: Tightest,
  profile: List<Reading>,
  shortest_interval: Int,
}

pub fn Report.new(design: Design) -> Report {
  motion = Motion(design.track)
  survey = Survey(design.layout, motion)
  Report {
    design,
    motion,
    timing: Timing(motion, design.doors, design.platform, design.layout.model.doorway),
    tightest: survey.tightest(design.interval),
    profile: survey.profile(design.interval),
    shortest_interval: survey.shortest_interval(design.clearance),
  }
}

pub fn Report.boarding_time(self) -> Int { @timing.boarding().duration() }
pub fn Report.most_cabins(self) -> Int { cabins_an_hour(@shortest_interval) }

// The first and last places at which people can board, if they can at all.
pub fn Report.boarding_stretch(self) -> (Int, Int)? {
  period = @timing.boarding()
  if period.duration() == 0 { return none }
  (@motion.place_at(period.from), @motion.place_at(period.to - 1))
}

// The top speed while people board. It's at an end of that stretch, or at a point within it.
pub fn Report.boarding_speed(self) -> Int? {
  (from, to) = try @boarding_stretch()
  track = @design.track
  var top = max(track.speed_at(from), track.speed_at(to)).round().to_int_clamped()
  for point in track.points {
    if from <= point.place <= to { top = max(top, point.speed) }
  }

  top
}

// How hard a cabin brakes or speeds up between two points, rounded up.
pub fn acceleration(from: Point, to: Point) -> Int {
  (to.speed * to.speed - from.speed * from.speed).abs().ceil_div(2 * (to.place - from.place))
}

pub fn hardest_acceleration(track: Track) -> Int {
  outline = track.outline()
  var hardest = 0
  for i in 1..outline.size {
    hardest = max(hardest, acceleration(outline[i - 1], outline[i]))
  }

  hardest
}

pub fn Report.passes(self, check: Check) -> Bool {
  match check {
    :gap => @tightest.gap >= @design.clearance
    :boarding => @boarding_time() >= @design.boarding_needed
    :doors => not @timing.opens_early() and not @timing.shuts_late()
    :pace => (@boarding_speed() else 0) <= walking_pace
    :comfort => hardest_acceleration(@design.track) <= comfortable_acceleration
  }
}

pub fn Report.failures(self) -> List<Check> { Check.all.filter(check => not @passes(check)) }
