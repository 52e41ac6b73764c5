// Writes the rules' thousandths as a person reads them.

// A line can't break at this space, so a number in a sentence stays with its unit.
const space = "\u{a0}"

// The digits that don't fit are dropped, so a figure that's just under a limit never seems to meet
// it.
pub fn rounded_down(thousandths: Int, places: Int) -> Text {
  step = 10.pow(3 - places)
  (F64(thousandths.floor_div(step) * step) / 1000.0).to_fixed(places)
}

// This is for a figure that has to stay under a limit.
pub fn rounded_up(thousandths: Int, places: Int) -> Text {
  step = 10.pow(3 - places)
  rounded_down(thousandths.ceil_div(step) * step, places)
}

fn to_nearest_tenth(millimeters: Int) -> Text { "{rounded_down(millimeters + 50, 1)}{space}m" }
fn to_whole_centimeters(millimeters: Int) -> Text { "{rounded_down(millimeters, 2)}{space}m" }

pub fn place_text(millimeters: Int) -> Text { to_nearest_tenth(millimeters) }
pub fn radius_text(millimeters: Int) -> Text { to_nearest_tenth(millimeters) }
pub fn stock_size_text(millimeters: Int) -> Text { to_nearest_tenth(millimeters) }
pub fn own_size_text(millimeters: Int) -> Text { to_whole_centimeters(millimeters) }
pub fn gap_text(millimeters: Int) -> Text { to_whole_centimeters(millimeters) }
pub fn rail_text(millimeters: Int) -> Text { "{millimeters / 1000}{space}m" }
pub fn overlap_text(gap: Int) -> Text { "{rounded_up(-gap, 2)}{space}m" }
pub fn time_text(milliseconds: Int) -> Text { "{rounded_down(milliseconds, 1)}{space}s" }
pub fn speed_text(speed: Int) -> Text { "{rounded_up(speed, 2)} m/s" }

expect gap_text(499) == "0.49{space}m" and gap_text(500) == "0.50{space}m"
expect overlap_text(-1) == "0.01{space}m"
expect time_text(24_999) == "24.9{space}s"
expect speed_text(501) == "0.51 m/s" and speed_text(500) == "0.50 m/s"
expect place_text(28_999) == "29.0{space}m"
