import random
import ./geometry { Model }
import ./stream { Interval, Stream }
import ./track { CableSpeed, Point, Track, plain_track }

const usual = Layout { radius: 3000, model: :medium }

test "on a plain track, the tightest gap is in the bend" {
  tightest = Survey(usual, Motion(plain_track())).tightest(10_000)

  // The cabins are 4 m apart, which leaves 1.9 m on the straights, and this between their corners.
  expect tightest.gap == 823
  expect 17_288 < (tightest.reading?.place else 0) < 26_712
}

test "the shortest interval allows for the bend" {
  // A gap of 0.5 m takes 3.566 m of the bend, which is 8.91 s at 0.4 m/s. A straight would need
  // 6.5.
  expect Survey(usual, Motion(plain_track())).shortest_interval(500) == 9000
  expect cabins_an_hour(9000) == 400 and cabins_an_hour(8900) == 404
}

test "cabins that never slow down come nearest to those that go the other way" {
  tightest = Survey(usual, Motion(Track(5000, []))).tightest(10_000)
  expect tightest == Tightest { gap: 4000, reading: none }
}

test "a cabin that's still on the cable can run into one that has stalled at the entrance" {
  stalled = [Point { place: 500, speed: 100 }, Point { place: 1000, speed: 100 }]
  track = Track(2000, stalled + [Point { place: 1500, speed: 6000 }])
  expect Survey(usual, Motion(track)).tightest(2000).gap < 0
}

test "the longest interval suits the slowest track, in the tightest bend" {
  track = Track(2000, [Point { place: 500, speed: 100 }, Point { place: 43_500, speed: 100 }])
  layout = Layout { radius: 2500, model: each(Model.all) }
  expect Survey(layout, Motion(track)).tightest(longest_interval).gap >= 1000
}

// Watches the preview's own stream for one interval, and measures between every two cabins.
fn watched_gap(layout: Layout, motion: Motion, interval: Interval) -> Int {
  var least = bodies.passing_gap(layout)
  for moment in 0..interval by 10 {
    stream = Stream { interval, now: 600_000 + moment }
    cabins = stream.cabins(motion, -interval, motion.duration + interval)
    for i, cabin in cabins {
      for ahead in cabins[..i] {
        least = min(least, bodies.gap_between(layout, cabin.place, ahead.place))
      }
    }
  }

  least
}

test "no two cabins in the preview come nearer than the reported gap" (
  layout: Layout,
  cable: CableSpeed,
  points: List<Point>,
  interval: Interval,
) {
  set_time_limit(2m)
  motion = Motion(Track(cable, points))
  reported = Survey(layout, motion).tightest(interval).gap
  if reported < 0 { return }

  // The page shows centimeters, and the survey is to be right to half of one.
  expect watched_gap(layout, motion, interval) >= reported - 5
}

test "the reported gap is one that the preview shows" (
  layout: Layout,
  cable: CableSpeed,
  points: List<Point>,
  interval: Interval,
) {
  motion = Motion(Track(cable, points))
  reading = Survey(layout, motion).tightest(interval).reading else return
  now = Stream { interval, now: 0 }.next_time_at(reading.age)
  pair = Stream { interval, now }.cabins(motion, reading.age, reading.age + interval + 1)
  expect pair.size == 2
  expect bodies.gap_between(layout, pair[1].place, pair[0].place) == reading.gap
}

test "every interval from the shortest up keeps the clearance, and none below it does" (
  layout: Layout,
  cable: CableSpeed,
  points: List<Point>,
  tenths: Tenths,
) {
  set_time_limit(2m)
  survey = Survey(layout, Motion(Track(cable, points)))
  interval = tenths * interval_step
  expect (survey.tightest(interval).gap >= 500) == (interval >= survey.shortest_interval(500))
}

type Tenths = Int where 1 <= it <= 600

// Generated tracks tend to be gentle. These lurch between a crawl and a sprint, which is where a
// close moment could hide between two marks.
fn lurching_track(seed: Int) -> Track {
  var rng = random.new(seed)
  points = List.filled_by(5 + rng.below(60), _ => {
    speed = if rng.below(3) == 0 { 100 + rng.below(5900) } else { 100 + rng.below(500) }
    Point { place: rng.below(44_000), speed }
  })

  Track(2000 + rng.below(4000), points)
}

test "on a lurching track, no millisecond is tighter than the reported gap" {
  set_time_limit(2m)
  seed = each(0..60)
  layout = Layout { radius: 2500 + seed * 37 % 2000, model: Model.all[seed % 3] }
  motion = Motion(lurching_track(seed))
  survey = Survey(layout, motion)
  interval = survey.shortest_interval(500)
  var least = Int.max_value()
  for age in -interval..=motion.duration { least = min(least, survey.read(age, interval).gap) }
  expect survey.tightest(interval).gap - least <= 5
}
