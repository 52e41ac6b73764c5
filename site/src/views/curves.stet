// The SVG paths of the chart's lanes.
import ../rules/report { Report }
import ../rules/track { Point, Track }
import ./scales { x_of, y_of }

const pieces = 32

pub fn speed_curve(track: Track, from: Point, to: Point) -> Text {
  var corners = List<Text>()
  for i in 0..=pieces {
    // The curve bends most near its ends, so that's where the pieces are shortest.
    place = from.place + (to.place - from.place) * i * i * (3 * pieces - 2 * i) / pieces.pow(3)
    corners.push("{x_of(place, track.length)} {y_of(track.speed_at(place))}")
  }

  corners.join(" L ")
}

pub fn whole_speed_curve(track: Track) -> Text {
  outline = track.outline()
  List.filled_by(outline.size - 1, i => speed_curve(track, outline[i], outline[i + 1])).join(" L ")
}

// How far open the doors are at each place.
pub fn door_shape(report: Report) -> Text {
  timing = report.timing
  travel = timing.shut() - timing.closes
  var corners = List<Text>()
  for start in [timing.opens, timing.closes] {
    for i in 0..=8 {
      age = start + travel * i / 8
      x = x_of(report.motion.place_at(age), report.design.track.length)
      corners.push("{x} {100 - 100 * timing.opening(age) / timing.travel}")
    }
  }

  "M {corners.join(" L ")} Z"
}

// The gap's lane goes from a small overlap up to a little more than the tightest gap, or 2.5 m.
pub fn gap_y(report: Report, gap: Int) -> F64 {
  (low, high) = (-400, max(2500, report.tightest.gap + 500))
  (F64(high - gap.clamp(low, 2 * high)) * 100.0 / F64(high - low)).round_to(1)
}

// The gap along the rail, wherever it's under `ceiling`.
pub fn gap_curve(report: Report, ceiling: Int) -> Text {
  rail_length = report.design.track.length
  corners = report.profile.map(
    reading => "{x_of(reading.place, rail_length)} {gap_y(report, min(reading.gap, ceiling))}"
  )
  corners.join(" L ")
}
