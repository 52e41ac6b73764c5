import test_tabs { BrowserTab, css }
import ./helpers { everyday_figures, figures, open_paused, reading, text_of }

with test_tabs

fn open_wide() -> BrowserTab {
  tab = open_paused()
  tab.resize(1440, 1000)
  tab
}

// The pixel of the speed lane that's at this many meters, and meters a second.
fn pixel(tab: BrowserTab, place: F64, speed: F64) -> (F64, F64) {
  lane = tab.bounding_box(css("#speed-lane"))
  (lane.width * place / 44.0, lane.height * (1.0 - (speed / 6.8).sqrt()))
}

fn point_at(tab: BrowserTab, place: F64, speed: F64) {
  (x, y) = pixel(tab, place, speed)
  tab.point_at(css("#speed-lane"), x, y)
}

fn press_at(tab: BrowserTab, place: F64, speed: F64) {
  point_at(tab, place, speed)
  tab.pointer_down()
}

fn drag_to(tab: BrowserTab, handle: Str, place: F64, speed: F64) {
  tab.hover(handle)
  tab.pointer_down()
  point_at(tab, place, speed)
  tab.pointer_up()
}

test "the results follow a drag, and all of it is one step to undo" {
  tab = open_wide()
  press_at(tab, 22.0, 0.4)
  point_at(tab, 22.0, 0.3)
  expect figures(tab) == ["0.07 m", "47.0 s", "302"]
  point_at(tab, 25.0, 0.5)
  tab.pointer_up()
  point_at(tab, 22.0, 2.0)
  expect reading(tab, "Point 1") == "12.0 m, 0.50 m/s"
  expect figures(tab) == ["1.54 m", "27.0 s", "500"]
  tab.click("Undo")
  expect figures(tab) == everyday_figures and tab.is_disabled("Undo")
}

test "a point can't be dragged past its neighbor, or down to a stop" {
  tab = open_wide()
  drag_to(tab, "Point 1", 40.0, 0.0)
  expect reading(tab, "Point 1") == "31.5 m, 0.10 m/s"
}

test "braking too hard turns that leg red" {
  tab = open_wide()
  drag_to(tab, "Point 1", 6.0, 0.4)
  expect tab.count(css(".leg.harsh")) == 1
  expect text_of(tab, ".results li.bad") == "Speed changes by 2.07 m/s². Keep it to 1.50."
}

test "pressing the curve adds a point and picks it up, as one step" {
  tab = open_wide()
  press_at(tab, 18.0, 0.4)
  expect reading(tab, "Point 2") == "18.0 m, 0.40 m/s"
  point_at(tab, 20.0, 0.8)
  tab.pointer_up()
  expect reading(tab, "Point 2") == "20.0 m, 0.80 m/s"
  expect text_of(tab, ".results li.bad") == "People board at 0.80 m/s. Keep it to 0.50 m/s."
  tab.click("Undo")
  expect tab.count(css(".knob.point")) == 2 and tab.is_disabled("Undo")
  expect tab.count(css(".knob.selected")) == 0
}

test "a new point's drag goes on outside the chart, and ends there" {
  tab = open_wide()
  press_at(tab, 18.0, 0.4)
  (x, y) = pixel(tab, 18.0, 0.4)
  tab.point_at(css("#speed-lane"), x, -100.0)
  tab.pointer_up()
  tab.point_at(css("#speed-lane"), x, y)
  expect reading(tab, "Point 2") == "18.0 m, 6.00 m/s"
}

test "the doors, the platform and the cable are dragged too" {
  tab = open_wide()
  drag_to(tab, "Doors open", 18.0, 0.0)
  drag_to(tab, "Platform end", 27.5, 0.0)
  drag_to(tab, "Cable out", 30.0, 4.0)
  expect reading(tab, "Cable in") == "4.00 m/s"

  // The doors are fully open from 19.2 m, and the doorway leaves the platform at 27 m.
  expect figures(tab)[1] == "19.5 s"
}

test "a click selects a handle, and doesn't move it" {
  tab = open_wide()
  press_at(tab, 12.3, 0.45)
  point_at(tab, 12.37, 0.45)
  tab.pointer_up()
  expect text_of(tab, ".knob.selected") == "12.0 m, 0.40 m/s"
  expect tab.is_disabled("Undo")
}

test "Escape puts back a drag, and lets go" {
  tab = open_wide()
  press_at(tab, each(12.0, 18.0), 0.4)
  point_at(tab, 16.0, 2.0)
  expect figures(tab)[1] != "34.5 s"
  tab.press("escape")
  point_at(tab, 15.0, 3.0)
  tab.pointer_up()
  expect figures(tab) == everyday_figures and tab.is_disabled("Undo")
  expect tab.count(css(".knob.point")) == 2
}

test "a second finger doesn't take over, and an interrupted touch changes nothing" {
  tab = open_paused(width: 1440, has_touch_screen: true)
  lane = css("#speed-lane")
  (first, second, target) = (pixel(tab, 12.0, 0.4), pixel(tab, 32.0, 0.4), pixel(tab, 10.0, 0.3))
  tab.finger_down(lane, first.0, first.1)
  tab.finger_move(lane, target.0, target.1)
  tab.finger_down(lane, second.0, second.1, finger: 2)
  tab.finger_move(lane, second.0 + 50.0, 20.0, finger: 2)
  expect reading(tab, "Point 1") == "10.0 m, 0.30 m/s"
  expect reading(tab, "Point 2") == "32.0 m, 0.40 m/s"
  tab.cancel_touch()
  expect reading(tab, "Point 1") == "12.0 m, 0.40 m/s" and tab.is_disabled("Undo")
}

test "a typed number is kept when another handle is clicked" {
  tab = open_wide()
  tab.click("Point 2")
  tab.type("Speed", "0.6")
  tab.click("Point 1")
  expect reading(tab, "Point 2") == "32.0 m, 0.60 m/s"
}

test "a handle can be dragged straight after typing its speed" {
  tab = open_wide()
  tab.click("Point 2")
  tab.type("Speed", "0.45")
  press_at(tab, 32.0, 0.4)
  point_at(tab, 35.0, 0.4)
  tab.pointer_up()
  expect reading(tab, "Point 2") == "35.0 m, 0.45 m/s"
}

// Types a speed for the second point, and then drags whatever is at a place on the chart. Returns
// the track's readings after that, and after each of the two undos that put the design back.
fn type_and_drag(
  tab: BrowserTab,
  place: F64,
  speed: F64,
  by_finger: Bool,
  presses_enter: Bool,
) -> List<Text> {
  tab.focus("Point 2")
  tab.type("Speed", "0.42")
  if presses_enter { tab.press("enter") }
  if by_finger {
    (from, to) = (pixel(tab, place, speed), pixel(tab, place + 1.0, speed + 0.3))
    tab.finger_down(css("#speed-lane"), from.0, from.1)
    tab.finger_move(css("#speed-lane"), to.0, to.1)
    tab.finger_up()
  } else {
    press_at(tab, place, speed)
    point_at(tab, place + 1.0, speed + 0.3)
    tab.pointer_up()
  }

  var readings = List<Text>()
  for _ in 0..3 {
    readings.push(reading(tab, "Cable in"))
    for i in 1..=tab.count(css(".knob.point")) { readings.push(reading(tab, "Point {i}")) }
    tab.press_in("Doors open", "ctrl+z")
  }

  readings
}

// The places are the cable, another point, the curve before the point, the point, and the curve
// after it.
test "any press on the chart enters a typed number first, just as Enter does" {
  set_time_limit(2m)
  (place, speed) = each((0.0, 5.0), (12.0, 0.4), (16.0, 0.4), (32.0, 0.4), (38.0, 3.55))
  by_finger = each(false, true)
  tab = open_paused(width: 1440, has_touch_screen: true)
  entered = type_and_drag(tab, place, speed, by_finger, true)
  expect entered.has("32.0 m, 0.42 m/s")
  expect type_and_drag(tab, place, speed, by_finger, false) == entered
}

test "a figure of one's own cabin that's being typed is entered before a drag, which then goes on" {
  set_time_limit(2m)
  (control, by_finger) = (each("Doors open", "Rail length"), each(false, true))
  tab = open_paused(width: 1440, has_touch_screen: true)
  tab.type("Cabin", "own")
  tab.type("Seats", "12")
  if by_finger {
    tab.finger_down(control, 10.0, 10.0)
    tab.finger_move(control, 110.0, 10.0)
    tab.finger_up()
  } else {
    tab.point_at(control, 10.0, 10.0)
    tab.pointer_down()
    tab.point_at(control, 110.0, 10.0)
    tab.pointer_up()
  }

  expect (reading(tab, "Doors open").cut(' ').0.to_float() else 0.0) > 18.0
  tab.click("Undo")
  expect reading(tab, "Doors open") == "14.0 m" and tab.value("Seats") == "12"
  expect text_of(tab, "#capacity p").contains("4,800 seats")
}

type CallOff = escape | undo | interruption

fn design_shown(tab: BrowserTab) -> List<Text> { figures(tab) + tab.texts(css(".amount")) }

test "any drag that's called off changes nothing, and its control then works again" {
  set_time_limit(2m)
  control = each("Point 1", "Doors open", "Interval", "Late by", "Rail length", "Boarding needed")
  tab = open_paused(width: 1440, has_touch_screen: true)
  before = design_shown(tab)
  for how in CallOff.all {
    if how == :interruption {
      tab.finger_down(control, 10.0, 10.0)
      tab.finger_move(control, 110.0, 10.0)
      expect design_shown(tab) != before
      tab.cancel_touch()
    } else {
      tab.point_at(control, 10.0, 10.0)
      tab.pointer_down()
      tab.point_at(control, 110.0, 10.0)
      expect design_shown(tab) != before
      tab.press(if how == :escape { "escape" } else { "ctrl+z" })
      tab.point_at(control, 120.0, 10.0)
      tab.pointer_up()
    }

    expect design_shown(tab) == before and tab.is_disabled("Undo")
    tab.press_in(control, if control == "Point 1" { "up" } else { "right" })
    expect design_shown(tab) != before
    tab.press("ctrl+z")
  }
}
