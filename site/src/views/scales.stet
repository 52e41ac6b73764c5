// The chart's axes. Each lane is drawn in a box of 100 by 100, so a coordinate is also a
// percentage.
import ../rules/track { RailLength, Speed, fastest, slowest }

const top_speed = 6800.0

pub fn x_of(place: Int, rail_length: RailLength) -> F64 {
  (F64(place) * 100.0 / F64(rail_length)).round_to(2)
}

// The meters to label along a rail, which cut it into no more than so many parts. Both ends are
// labeled, and a round number that would crowd the far one is left out.
pub fn distance_marks(rail_length: RailLength, parts: Int) -> List<Int> {
  meters = rail_length / 1000
  step = if meters % parts == 0 {
    meters / parts
  } else {
    [5, 10, 15].first_where(round => round * parts >= meters) else 20
  }

  room = max(meters.ceil_div(11), step.ceil_div(2))
  List.filled_by((meters - room) / step + 1, i => i * step) + [meters]
}

// Speed is on a square-root scale, since most of a design is in its slowest tenth.
pub fn y_of(speed: F64) -> F64 { (100.0 - 100.0 * (speed / top_speed).sqrt()).round_to(2) }

// A pointer chooses round numbers: tenths of a meter, and speeds that are finer at a creep.
pub const place_step = 100

pub fn speed_step(speed: Int) -> Int {
  if speed < 1000 { 10 } else { 50 }
}

pub fn snapped(amount: Int, step: Int) -> Int { (amount + step / 2).floor_div(step) * step }

pub fn place_at(x: F64, rail_length: RailLength) -> Int {
  snapped((x * F64(rail_length) / 100.0).to_int_clamped(0, rail_length), place_step)
}

pub fn round_speed(speed: F64) -> Speed {
  whole = speed.to_int_clamped(slowest, fastest)
  snapped(whole, speed_step(whole))
}

pub fn speed_at(y: F64) -> Speed { round_speed(top_speed * max(1.0 - y / 100.0, 0.0).powi(2)) }

expect place_at(x_of(12_300, 44_000), 44_000) == 12_300
expect place_at(x_of(79_900, 80_000), 80_000) == 79_900
expect speed_at(y_of(430.0)) == 430
expect speed_at(-50.0) == fastest and speed_at(300.0) == slowest
expect distance_marks(44_000, 4) == [0, 11, 22, 33, 44]
expect distance_marks(47_000, 11) == [0, 5, 10, 15, 20, 25, 30, 35, 40, 47]
