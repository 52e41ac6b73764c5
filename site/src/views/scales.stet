// The chart's axes. Each lane is drawn in a box of 100 by 100, so a coordinate is also a
// percentage.
import ../rules/track { rail_length }

const top_speed = 6800.0

pub fn x_of(place: Int) -> F64 { (F64(place) * 100.0 / F64(rail_length)).round_to(2) }

// Speed is on a square-root scale, since most of a design is in its slowest tenth.
pub fn y_of(speed: F64) -> F64 { (100.0 - 100.0 * (speed / top_speed).sqrt()).round_to(2) }
