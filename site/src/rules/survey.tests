import random
import ./design { Clearance, least_clearance, most_clearance }
import ./examples { Example, track_through }
import ./geometry { Radius }
import ./models { Body, Model, odd_models }
import ./stream { Interval, Stream }
import ./track { CableSpeed, Point, RailLength, Track, plain_track }

const usual = Layout { radius: 3000, model: :medium }

fn gap_with(survey: Survey, interval: Interval, late_by: Lateness) -> Int {
  survey.tightest(Schedule { interval, late_by }).gap
}

test "on a plain track, the tightest gap is in the bend" {
  tightest = Survey(usual, Motion(plain_track())).tightest_at(10_000)

  // The cabins are 4 m apart, which leaves 1.9 m on the straights, and this between their corners.
  expect tightest.gap == 823
  expect 17_288 < (tightest.reading?.place else 0) < 26_712
}

test "the shortest interval allows for the bend" {
  // A gap of 0.5 m takes 3.566 m of the bend, which is 8.91 s at 0.4 m/s. A straight would need
  // 6.5.
  expect Survey(usual, Motion(plain_track())).shortest_that_keeps(500, 0) == 9000
  expect cabins_an_hour(9000) == 400 and cabins_an_hour(8900) == 404
}

test "there's no shortest interval for a gap that even the longest doesn't keep" {
  crawl = track_through(5000, [(12_000, 100), (32_000, 100)])

  // At 60 s they're 6 m apart, and nearest just before the second enters the bend.
  survey = Survey(usual, Motion(crawl))
  expect gap_by_the_millisecond(survey, 60_000) == 2219
  expect survey.shortest_that_keeps(2219, 0) == 60_000
    and survey.shortest_that_keeps(2220, 0) is none

  // These are 12 m apart at 2 s, so they never share the bend. Cabins that pass are 4 m apart.
  sprint = Survey(usual, Motion(Track(6000, [])))
  expect sprint.shortest_that_keeps(4000, 0) == 2000 and sprint.shortest_that_keeps(4001, 0) is none
}

test "cabins that never slow down come nearest to those that go the other way" {
  tightest = Survey(usual, Motion(Track(5000, []))).tightest_at(10_000)
  expect tightest == Tightest { gap: 4000, lead: 10_000, reading: none }
}

test "a cabin that's still on the cable can run into one that has stalled at the entrance" {
  stalled = [Point { place: 500, speed: 100 }, Point { place: 1000, speed: 100 }]
  track = Track(2000, stalled + [Point { place: 1500, speed: 6000 }])
  expect Survey(usual, Motion(track)).tightest_at(2000).gap < 0
}

test "the longest interval suits the slowest track, in the tightest bend" {
  track = Track(2000, [Point { place: 500, speed: 100 }, Point { place: 43_500, speed: 100 }])
  layout = Layout { radius: each(2000, 2500), model: each(models.stock) }
  expect Survey(layout, Motion(track)).tightest_at(longest_interval).gap >= 1000
}

test "with a stock cabin, the longest interval keeps any clearance, on any track" (
  radius: Radius,
  length: RailLength,
  cable: CableSpeed,
  points: List<Point>,
  is_crawling: Bool,
) {
  track = Track(
    cable,
    points.map(point => if is_crawling { Point { ..point, speed: 100 } } else { point }),
    length: length,
  )

  layout = Layout { radius, model: each(models.stock) }
  expect Survey(layout, Motion(track)).tightest_at(longest_interval).gap >= most_clearance
}

// Watches the preview's own stream until it repeats, and measures between every two cabins.
fn watched_gap(layout: Layout, motion: Motion, schedule: Schedule) -> Int {
  (interval, longest_lead) = (schedule.interval, schedule.interval + schedule.late_by)
  station = layout.on_rail(motion.track.length)
  var least = bodies.passing_gap(station)
  for moment in 0..interval * (if schedule.late_by == 0 { 1 } else { 5 }) by 10 {
    stream = Stream { schedule, now: 1_000_000 + moment }
    cabins = stream.cabins(motion, -longest_lead, motion.duration + longest_lead)
    for i, cabin in cabins {
      for ahead in cabins[..i] {
        least = min(least, bodies.gap_between(station, cabin.place, ahead.place))
      }
    }
  }

  least
}

test "no two cabins in the preview come nearer than the reported gap" (
  layout: Layout,
  length: RailLength,
  cable: CableSpeed,
  points: List<Point>,
  interval: Interval,
  late_by: Lateness,
) {
  set_time_limit(2m)
  schedule = Schedule { interval, late_by: each(0, late_by) }
  motion = Motion(Track(cable, points, length: length))
  reported = Survey(layout, motion).tightest(schedule).gap
  if reported < 0 { return }

  // The page shows centimeters, and the survey is to be right to half of one.
  expect watched_gap(layout, motion, schedule) >= reported - 5
}

test "the reported gap is one that the preview shows" (
  layout: Layout,
  length: RailLength,
  cable: CableSpeed,
  points: List<Point>,
  interval: Interval,
  late_by: Lateness,
  from: u32,
) {
  schedule = Schedule { interval, late_by: each(0, late_by) }
  motion = Motion(Track(cable, points, length: length))
  found = Survey(layout, motion).tightest(schedule)
  reading = found.reading else return
  now = Stream { schedule, now: from }.time_of_pair(reading.age, found.lead)
  cabins = Stream { schedule, now }.cabins(motion, reading.age, reading.age + found.lead + 1)

  // Cabins that are held are all in one place, so there may be more than two.
  expect cabins.size == 2 or (cabins.size > 2 and schedule.late_by >= interval)
  (ahead, behind) = (cabins[0], cabins[cabins.size - 1])
  expect bodies.gap_between(layout.on_rail(length), behind.place, ahead.place) == reading.gap
}

test "the intervals that can be run and keep the clearance are those from the shortest up" (
  layout: Layout,
  length: RailLength,
  cable: CableSpeed,
  points: List<Point>,
  tenths: Tenths,
  lateness: Lateness,
  clearance: Clearance,
) {
  set_time_limit(2m)
  survey = Survey(layout, Motion(Track(cable, points, length: length)))
  interval = tenths * interval_step
  late_by = each(0, lateness)
  expect (interval >= 2000 and gap_with(survey, interval, late_by) >= clearance)
    == (survey.shortest_that_keeps(clearance, late_by) is some(shortest) and interval >= shortest)
}

type Tenths = Int where 1 <= it <= 600

// Generated tracks tend to be gentle. These lurch between a crawl and a sprint, which is where a
// close moment could hide between two marks.
fn lurching_track(seed: Int, length: RailLength = 44_000) -> Track {
  var rng = random.new(seed)
  points = List.filled_by(5 + rng.below(60), _ => {
    speed = if rng.below(3) == 0 { 100 + rng.below(5900) } else { 100 + rng.below(500) }
    Point { place: rng.below(length), speed }
  })

  Track(2000 + rng.below(4000), points, length: length)
}

fn gap_by_the_millisecond(survey: Survey, interval: Lead) -> Int {
  var least = Int.max_value()
  for age in -interval..=survey.motion.duration {
    least = min(least, survey.read(age, interval).gap)
  }

  least
}

test "on a lurching track, no millisecond is tighter than the reported gap" {
  set_time_limit(2m)
  seed = each(0..60)
  layout = Layout { radius: 2500 + seed * 37 % 2000, model: models.stock[seed % 3] }
  motion = Motion(lurching_track(seed))
  survey = Survey(layout, motion)
  clearance = each(least_clearance, 500, most_clearance)
  interval = survey.shortest_that_keeps(clearance, 0) else longest_interval
  expect survey.tightest_at(interval).gap - gap_by_the_millisecond(survey, interval) <= 5
}

// A generated interval is seldom next to the shortest, where a slip would show. This tries them
// all.
test "each interval keeps every clearance that a shorter one does, and the search finds the first" {
  set_time_limit(2m)
  seed = each(0..20)
  layout = Layout { radius: 2500 + seed * 370 % 2000, model: models.stock[seed % 3] }
  track = Example.all.get(seed)?.design().track else lurching_track(seed)
  survey = Survey(layout, Motion(track))
  gaps = List.filled_by(600, i => survey.tightest_at((i + 1) * 100).gap.clamp(0, most_clearance))
  expect gaps == gaps.sorted()
  for clearance in least_clearance..=most_clearance by 50 {
    first = (gaps.count(gap => gap < clearance) + 1) * 100
    expect survey.shortest_that_keeps(clearance, 0) == max(first, 2000)
  }
}

// Half of these have nearly the tightest bend, where a large cabin's corners swing the most.
fn odd_survey(seed: Int) -> Survey {
  radius = 2000 + seed * 370 % if seed / 8 % 2 == 0 { 400 } else { 4001 }
  length = 30_000 + seed * 17 % 51 * 1000
  track = if seed % 3 == 0 {
    track_through(5000, [(500, 100 + seed % 20), (length - 500, 100)], length: length)
  } else {
    lurching_track(seed, length: length)
  }

  Survey(Layout { radius, model: odd_models()[seed % 8] }, Motion(track))
}

test "with any rail and cabin, no millisecond is tighter than the reported gap" {
  set_time_limit(2m)
  survey = odd_survey(each(0..48))
  interval =
    survey.shortest_that_keeps(each(least_clearance, most_clearance), 0) else longest_interval
  expect survey.tightest_at(interval).gap - gap_by_the_millisecond(survey, interval) <= 1
}

test "with any rail and cabin, the search finds the first interval that keeps the gap, if any does" {
  set_time_limit(2m)
  survey = odd_survey(each(3, 5, 6, 7, 12, 22, 23, 39))
  gaps = List.filled_by(581, i => survey.tightest_at(2000 + i * 100).gap.clamp(0, most_clearance))
  expect gaps == gaps.sorted()
  for clearance in least_clearance..=most_clearance by 50 {
    first = gaps.find_where(gap => gap >= clearance).map(i => 2000 + i * 100)
    expect survey.shortest_that_keeps(clearance, 0) == first
  }
}

// A search found these. In each, one cabin brakes hard as the next speeds up, so the gap dips
// between two marks, while another moment is a little tighter than the marks on either side.
test "a dip in the gap between two marks is found" {
  (radius, model, interval, track) = each(
    (
      4200,
      Model.large,
      2100,
      track_through(2700, [
        (500, 1000), (1100, 890), (2000, 6000), (30_500, 6000), (31_300, 100), (31_800, 5950),
        (32_700, 100), (33_400, 2400), (34_100, 100), (35_000, 6000), (35_500, 100), (36_200, 5500),
      ]),
    ),
    (
      3300,
      Model.large,
      2400,
      track_through(2050, [
        (500, 6000), (1200, 250), (1700, 610), (2200, 6000), (2800, 2700), (3400, 300),
        (3900, 6000),
        (4600, 100), (5500, 3400),
      ]),
    ),
    (
      2800,
      Model.small,
      2400,
      track_through(5150, [
        (16_100, 2550), (17_300, 100), (18_000, 2650), (18_900, 200), (19_400, 2650), (20_500, 100),
        (21_200, 2650), (22_200, 100), (22_900, 5650),
      ]),
    ),
  )
  survey = Survey(Layout { radius, model }, Motion(track))
  expect survey.tightest_at(interval).gap - gap_by_the_millisecond(survey, interval) <= 1
}

// Homing in would hide a miss here, unless a moment elsewhere were nearly as tight.
test "a gap that's tightest just as a cabin leaves the bend is measured there" {
  survey =
    Survey(Layout { radius: 2600, model: :large }, Motion(track_through(5000, [(24_800, 1000)])))
  expect survey.closest_at_marks(2800).gap - gap_by_the_millisecond(survey, 2800) <= 1
}

// The marks alone miss this by 2 mm. Places are whole millimeters, so the gap jitters by one.
test "homing in finds a gap that's tightest between two marks" {
  track = track_through(6000, [(13_400, 800), (26_000, 2200)])
  survey = Survey(Layout { radius: 4300, model: :large }, Motion(track))
  expect survey.tightest_at(3700).gap - gap_by_the_millisecond(survey, 3700) <= 1
}

test "the tightest pair is a late cabin and the one behind it" {
  survey = Survey(usual, Motion(plain_track()))
  found = survey.tightest(Schedule { interval: 10_000, late_by: 1500 })

  // They're 8.5 s or 3.4 m apart: 2 × (2 sin 0.567 - 1.05 cos 0.567) = 0.375.
  expect found.lead == 8500 and found.gap / 10 == 37
  expect survey.shortest_that_keeps(500, 1500) == 10_500
}

test "a cabin that's a whole interval late is a crash, so no such interval is offered" {
  set_time_limit(2m)
  survey = each(Survey(usual, Motion(Track(6000, []))), odd_survey(1), odd_survey(2), odd_survey(4))
  for late_by in [2000, 2100, 5000, 9900, 10_000] {
    for interval in 2000..=late_by by 700 { expect gap_with(survey, interval, late_by) < 0 }
    expect (survey.shortest_that_keeps(least_clearance, late_by) else longest_interval) > late_by
  }
}

test "a late cabin can leave no interval that keeps the gap" {
  survey = Survey(usual, Motion(track_through(5000, [(12_000, 100), (32_000, 100)])))
  expect survey.shortest_that_keeps(2219, 0) == 60_000
    and survey.shortest_that_keeps(2219, 100) is none
}

// They're 4 m long and 1.2 m wide, so two that are askew in the bend are deeper in each other.
test "the tightest pair isn't always the one with the shortest lead" {
  body = Body { seats: 10, length: 4000, width: 1200, doorway: 1000 }
  survey = Survey(Layout { radius: 3000, model: :own(body) }, Motion(plain_track()))
  found = survey.tightest(Schedule { interval: 2000, late_by: 2000 })
  expect survey.tightest_at(0).gap == -1200 and found.gap < -1200 and found.lead > 0
}

test "with late cabins, the search finds the first interval that keeps the gap, if any does" {
  set_time_limit(2m)
  (seed, late_by) = each((3, 100), (5, 10_000), (7, 2500), (22, 1500))
  survey = odd_survey(seed)
  gaps = List.filled_by(581, i => gap_with(survey, 2000 + i * 100, late_by))
  for clearance in least_clearance..=most_clearance by 100 {
    first = gaps.find_where(gap => gap >= clearance).map(i => 2000 + i * 100)
    expect survey.shortest_that_keeps(clearance, late_by) == first
  }
}
