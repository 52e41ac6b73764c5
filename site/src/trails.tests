import json
import test_tabs { BrowserTab, css }
import ./helpers { open_paused }
import ./rules/boarding { Doors, Platform }
import ./rules/design { Design }
import ./rules/examples { Example, track_through }

with test_tabs

// The corners of a line, each as a cabin's age in seconds and its place in meters.
fn corners_of(tab: BrowserTab, line: Str, design: Design) -> List<(F64, F64)> {
  path = tab.attribute(css(".trail:first-child {line}"), "d") else ""
  numbers = path.words().list().filter_map(word => word.to_float())
  numbers.chunks(2).map(pair => (-pair[1], pair[0] * F64(design.track.length) / 100_000.0))
}

fn place_on(corners: [(F64, F64)], age: F64) -> F64 {
  next = max(corners.partition_point(corner => corner.0 < age), 1)
  (from, to) = (corners[next - 1], corners[next])
  from.1 + (to.1 - from.1) * (age - from.0) / (to.0 - from.0)
}

const long_journey = Design {
  ..Example.everyday.design(),
  track: track_through(6000, [(12_000, 100), (68_000, 100)], length: 80_000),
  doors: Doors { open_at: 14_000, close_at: 60_000, travel: 3000 },
  platform: Platform { start: 13_000, end: 66_000 },
  interval: 40_000,
}

test "on a long journey, a cabin's line follows its braking and its speeding up" {
  tab = open_paused("/?design={json.encode(long_journey)}")
  corners = corners_of(tab, "path:first-child", long_journey)
  leaves = corners[corners.size - 1].0
  for (age, place) in [(1.0, 5.25), (2.4, 10.08), (3.9, 12.0), (leaves - 2.4, 69.92)] {
    expect place_on(corners, age).is_near(place, 0.1)
  }
}
