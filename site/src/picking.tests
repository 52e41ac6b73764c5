import random
import test_tabs { BrowserTab, css }
import ./helpers { open_paused, reading, text_of }
import ./rules/boarding { Doors, Platform }
import ./rules/design { Design }
import ./rules/examples { Example, track_through }
import ./rules/track { Place, Speed }
import ./views/handles { name_of }

with test_tabs

// A phone is pressed by a finger, and anything wider by a mouse.
data Screen { tab: BrowserTab, is_phone: Bool }

fn open_screen(design: Design, width: Int) -> Screen {
  is_phone = width < 600
  tab = open_paused(saved: design, width: width, has_touch_screen: is_phone)
  tab.set_frame_rate(1)
  Screen { tab, is_phone }
}

// In pixels from the window's corner.
fn Screen.middle_of(self, handle: Str) -> (F64, F64) {
  box = @tab.bounding_box(handle)
  (box.x + box.width / 2.0, box.y + box.height / 2.0)
}

// Presses whatever is at a pixel of the window, moves by so much, and lets go.
fn Screen.drag(self, from: (F64, F64), across: F64, down: F64) {
  chart = css(".chart")
  box = @tab.bounding_box(chart)
  (x, y) = (from.0 - box.x, from.1 - box.y)
  moves = across != 0.0 or down != 0.0
  if @is_phone {
    @tab.finger_down(chart, x, y)
    if moves { @tab.finger_move(chart, x + across, y + down) }
    @tab.finger_up()
  } else {
    @tab.point_at(chart, x, y)
    @tab.pointer_down()
    if moves { @tab.point_at(chart, x + across, y + down) }
    @tab.pointer_up()
  }
}

// The handle has to have the keys too, and the design has to be as it was.
fn Screen.expect_press_takes(self, at: (F64, F64), handle: Str) {
  @drag(at, 0.0, 0.0)
  expect text_of(@tab, ".inspector strong") == handle
  expect @tab.is_focused(handle) and @tab.is_disabled("Undo")
}

fn handle_names(design: Design) -> List<Text> {
  design.track_handles().map(name_of)
    + ["Doors open", "Doors close", "Platform start", "Platform end"]
}

test "a press on the middle of any example's handle selects it, and changes nothing" {
  set_time_limit(2m)
  design = each(Example.all).design()
  screen = open_screen(design, each(390, 1024))
  for name in handle_names(design) { screen.expect_press_takes(screen.middle_of(name), name) }
}

test "on a phone, dragging one of Rush hour's points moves no other" {
  set_time_limit(2m)
  screen = open_screen(Example.rush_hour.design(), 390)
  screen.drag(screen.middle_of("Point 2"), 0.0, -20.0)

  // 0.39 m/s is 76.05% down a lane of 220 px, and 20 px higher is 66.96%.
  expect List.filled_by(6, i => reading(screen.tab, "Point {i + 1}")) == [
    "12.5 m, 0.39 m/s", "15.0 m, 0.74 m/s", "17.0 m, 0.49 m/s",
    "27.0 m, 0.49 m/s", "29.0 m, 0.39 m/s", "31.5 m, 0.39 m/s",
  ]
}

test "handles that are together at an end of the rail can be parted, by the middle or the side" {
  set_time_limit(2m)
  everyday = Example.everyday.design()
  doors_last = Design {
    ..everyday,
    doors: Doors { open_at: 43_500, close_at: 44_000, travel: 3000 },
  }

  doors_first = Design { ..everyday, doors: Doors { open_at: 0, close_at: 500, travel: 3000 } }
  platform_last = Design { ..everyday, platform: Platform { start: 42_000, end: 44_000 } }
  (design, handle, other, direction) = each(
    (doors_last, "Doors open", "Doors close", -1.0),
    (platform_last, "Platform start", "Platform end", -1.0),
    (doors_first, "Doors close", "Doors open", 1.0),
  )
  screen = open_screen(design, each(390, 1280))
  ((x, y), other_was) = (screen.middle_of(handle), reading(screen.tab, other))
  screen.drag((x + direction * each(0.0, 8.0), y), direction * 80.0, 0.0)

  // A handle goes to the nearest 0.1 m, which is under a pixel away.
  expect screen.middle_of(handle).0.is_near(x + direction * 80.0, 1.0)
  expect reading(screen.tab, other) == other_was
}

// Everything is bunched at one end of the rail or the other, at speeds that are much the same.
fn crowded_design(edit rng: random.Rng) -> Design {
  length = 30_000 + 1000 * rng.below(51)
  start = if rng.below(2) == 0 { 0 } else { length - 8000 }
  cable = 2000 + 50 * rng.below(10)
  points: List<(Place, Speed)> =
    List.filled_by(5, _ => (start + 500 * rng.below(17), cable - 200 * rng.below(2)))
  at = start + 6000 * rng.below(2)
  Design {
    ..Example.everyday.design(),
    track: track_through(cable, points, length: length),
    doors: Doors { open_at: at + 500, close_at: at + 1000, travel: 3000 },
    platform: Platform { start: at, end: at + 2000 },
  }
}

test "at any width, a press within 12 px of any handle takes the one whose middle is nearest" {
  set_time_limit(2m)
  width = each(320, 390, 560, 800, 1024, 1600)
  var rng = random.new(width)
  design = crowded_design(edit rng)
  screen = open_screen(design, width)
  middles = handle_names(design).map(name => (name, screen.middle_of(name)))
  for (name, (x, y)) in middles {
    screen.expect_press_takes((x, y), name)
    (angle, reach) = (6.283 * rng.float(), 4.0 + 7.0 * rng.float())
    press = ((x + reach * angle.cos()).round(), (y + reach * angle.sin()).round())
    by_distance = middles.sorted_by(((_, at)) => ((at.0 - press.0).hypot(at.1 - press.1), at.0))
    screen.expect_press_takes(press, by_distance[0].0)
  }
}

test "a press that's just between two handles takes the one nearer the entrance" {
  set_time_limit(2m)
  doors = Doors { open_at: 22_000, close_at: 22_500, travel: 3000 }
  track = track_through(5000, [(20_000, 400), (20_600, 400)])
  screen = open_screen(Design { ..Example.everyday.design(), track, doors }, each(390, 1280))
  for (first, second) in [("Doors open", "Doors close"), ("Point 1", "Point 2")] {
    ((left, y), (right, _)) = (screen.middle_of(first), screen.middle_of(second))
    screen.expect_press_takes(((left + right) / 2.0 + 0.25, y), second)
    screen.expect_press_takes(((left + right) / 2.0, y), first)
  }
}

test "a handle that's alone is taken from 12 px away, and further along the curve adds a point" {
  set_time_limit(2m)
  screen = open_screen(Example.everyday.design(), each(390, 1280))
  (x, y) = screen.middle_of("Point 1")
  for (across, down) in [(-12.0, 0.0), (12.0, 0.0), (0.0, -12.0), (0.0, 12.0)] {
    screen.tab.focus("Doors open")
    screen.expect_press_takes((x + across, y + down), "Point 1")
  }

  screen.drag((x + 25.0, y), 0.0, 0.0)
  expect screen.tab.count(css(".knob.point")) == 3
  expect text_of(screen.tab, ".inspector strong") == "Point 2"
}

// The pill between Points 1 and 2 lies over Point 1, and is gone once their speeds differ.
test "a drag that starts under a pill goes on outside the chart, and ends there" {
  set_time_limit(2m)
  screen = open_screen(Example.rush_hour.design(), each(390, 620))
  (x, y) = screen.middle_of("Point 1")
  box = screen.tab.bounding_box(css(".chart"))
  (chart, across, down) = (css(".chart"), x + 1.0 - box.x, y - box.y)
  screen.tab.point_at(chart, across, down)
  screen.tab.pointer_down()
  screen.tab.point_at(chart, across, down - 20.0)
  screen.tab.point_at(chart, across, -30.0)
  screen.tab.pointer_up()
  screen.tab.point_at(chart, across, down - 40.0)
  expect reading(screen.tab, "Point 1") == "12.5 m, 6.00 m/s"
}

test "a number that's being typed goes to its own handle, when one under another is pressed" {
  set_time_limit(2m)
  screen = open_screen(Example.rush_hour.design(), each(390, 620))
  screen.tab.focus("Point 6")
  screen.tab.type("Speed", "0.45")
  (x, y) = screen.middle_of("Point 1")
  screen.drag((x + 1.0, y), 0.0, 0.0)
  expect text_of(screen.tab, ".inspector strong") == "Point 1" and screen.tab.is_focused("Point 1")
  expect reading(screen.tab, "Point 6") == "31.5 m, 0.45 m/s"
  expect reading(screen.tab, "Point 1") == "12.5 m, 0.39 m/s"
}

test "the handle that swells under the mouse is the one that a press would take" {
  set_time_limit(2m)
  screen = open_screen(Example.rush_hour.design(), 620)
  box = screen.tab.bounding_box(css(".chart"))
  for name in ["Point 1", "Points 1 and 2", "Point 2"] {
    (x, y) = screen.middle_of(name)
    screen.tab.point_at(css(".chart"), x + 2.0 - box.x, y - box.y)
    expect screen.tab.name_of(css(".aimed-at")) == name
  }
}
