// The graph of "The last 90 seconds".
import random
import test_tabs { BrowserTab, css }
import ./helpers { link_to, open_paused, open_with_short_platform, path_of }
import ./rules/boarding { Doors, Platform }
import ./rules/design { Design }
import ./rules/examples { Example, track_through }
import ./rules/report { Report }
import ./rules/track { Place, Speed }

with test_tabs

test "each cabin's trail starts when it let go, and is thick while people board" {
  tab = open_paused()
  expect tab.count(css(".trail")) == 9
  expect tab.attribute(css(".trail:first-child"), "transform") == "translate(0 80)"
  expect tab.attribute(css(".trail:last-child"), "transform") == "translate(0 0)"

  // Boarding goes from 15.2 m at 12.445 s to 29 m at 46.945 s.
  thick = path_of(tab, ".trail:first-child .thick")
  expect thick.starts_with("M 34.55 -12.445 ") and thick.ends_with(" 65.91 -46.945")
}

test "a trail is thick just while the doorway is at the platform" {
  tab = open_with_short_platform()
  thick = path_of(tab, ".trail:first-child .thick")
  expect thick.starts_with("M 43.18 -21.945 ") and thick.ends_with(" 56.82 -36.948")
}

test "on a longer rail, the trails are percentages of all of it" {
  tab = open_paused()
  tab.type("Rail length", "80000")

  // Each 30 m of changing speed takes 11.112 s, and the creep still takes 50.
  expect path_of(tab, ".trail:first-child path:first-child").ends_with(" L 100 -72.224")
  expect tab.texts(css(".trails .axis span")) == ["0 m", "20 m", "40 m", "60 m", "80 m"]
}

// The corners of a line, each as a cabin's age in seconds and its place in meters.
fn corners_of(tab: BrowserTab, line: Str, design: Design) -> List<(F64, F64)> {
  path = path_of(tab, ".trail:first-child {line}")
  numbers = path.words().list().filter_map(word => word.to_float())
  numbers.chunks(2).map(pair => (-pair[1], pair[0] * F64(design.track.length) / 100_000.0))
}

fn place_on(corners: [(F64, F64)], age: F64) -> F64 {
  next = max(corners.partition_point(corner => corner.0 < age), 1)
  (from, to) = (corners[next - 1], corners[next])
  from.1 + (to.1 - from.1) * (age - from.0) / (to.0 - from.0)
}

const long_journey = Design {
  ..Example.everyday.design(),
  track: track_through(6000, [(12_000, 100), (68_000, 100)], length: 80_000),
  doors: Doors { open_at: 14_000, close_at: 60_000, travel: 3000 },
  platform: Platform { start: 13_000, end: 66_000 },
  interval: 40_000,
}

test "on a long journey, a cabin's line follows its braking and its speeding up" {
  tab = open_paused(link_to(long_journey))
  corners = corners_of(tab, "path:first-child", long_journey)
  leaves = corners[corners.size - 1].0
  for (age, place) in [(1.0, 5.25), (2.4, 10.08), (3.9, 12.0), (leaves - 2.4, 69.92)] {
    expect place_on(corners, age).is_near(place, 0.1)
  }
}

// No cabin strays by more than a few millimeters between moments that are this close.
const moment = 20

fn expect_lines_follow_the_cabin(design: Design) {
  tab = open_paused(link_to(design))
  report = Report(design)
  boarding = report.timing.boarding()
  var lines = [("path:first-child", 0, Int(report.motion.duration))].list()
  if boarding.duration() > 0 { lines.push((".thick", boarding.from, boarding.to)) }
  for (line, from, to) in lines {
    corners = corners_of(tab, line, design)
    expect (corners[0].0, corners[corners.size - 1].0) == (F64(from) / 1000.0, F64(to) / 1000.0)
    for age in from..=to by moment {
      place = F64(report.motion.place_at(age)) / 1000.0
      expect place_on(corners, F64(age) / 1000.0).is_near(place, 0.097)
    }
  }
}

test "on any design, each line is within 0.1 m of its cabin all the way" (design: Design) {
  set_time_limit(2m)
  expect_lines_follow_the_cabin(design)
}

// People board nearly all the way, so that the thick line lurches too.
fn lurching_design(edit rng: random.Rng, spacing: Int, quickest: Int) -> Design {
  points: List<(Place, Speed)> = List.filled_by(79_500 / spacing, i => {
    ((i + 1) * spacing, if rng.below(2) == 0 { 100 } else { 100 + rng.below(quickest - 99) })
  })

  Design {
    ..long_journey,
    track: track_through(6000, points, length: 80_000),
    doors: Doors { open_at: 0, close_at: 80_000, travel: 1000 },
    platform: Platform { start: 0, end: 80_000 },
  }
}

test "so it is on the longest rail, however often and however hard the track lurches" {
  set_time_limit(2m)
  (spacing, quickest) = (each(500, 2000, 13_000), each(400, 6000))
  var rng = random.new(spacing + quickest)
  expect_lines_follow_the_cabin(lurching_design(edit rng, spacing, quickest))
}
