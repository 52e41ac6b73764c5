import json
import test_tabs { BrowserTab, css, open_blank_tab }
import ./helpers { reading, text_of }
import ./rules/boarding { Doors, Platform }
import ./rules/design { Design }
import ./rules/examples { Example }
import ./views/handles { name_of }

with test_tabs

// A phone is pressed by a finger, and anything wider by a mouse.
data Screen { tab: BrowserTab, is_phone: Bool }

fn open_screen(design: Design, width: Int) -> Screen {
  screen = Screen { tab: open_blank_tab(), is_phone: width < 600 }
  if screen.is_phone { screen.tab.add_touch_screen() }
  screen.tab.resize(width, 1000)
  screen.tab.set_frame_rate(1)
  screen.tab.store(:local, "design", json.encode(design))
  screen.tab.visit("/")
  screen.tab.click("Pause")
  screen
}

// In pixels from the window's corner.
fn Screen.middle_of(self, handle: Str) -> (F64, F64) {
  box = @tab.bounding_box(handle)
  (box.x + box.width / 2.0, box.y + box.height / 2.0)
}

// Presses whatever is at a pixel of the window, moves by so much, and lets go.
fn Screen.drag(self, from: (F64, F64), across: F64, down: F64) {
  chart = css(".chart")
  box = @tab.bounding_box(chart)
  (x, y) = (from.0 - box.x, from.1 - box.y)
  moves = across != 0.0 or down != 0.0
  if @is_phone {
    @tab.finger_down(chart, x, y)
    if moves { @tab.finger_move(chart, x + across, y + down) }
    @tab.finger_up()
  } else {
    @tab.point_at(chart, x, y)
    @tab.pointer_down()
    if moves { @tab.point_at(chart, x + across, y + down) }
    @tab.pointer_up()
  }
}

// The handle has to have the keys too, and the design has to be as it was.
fn Screen.expect_press_takes(self, at: (F64, F64), handle: Str) {
  @drag(at, 0.0, 0.0)
  expect text_of(@tab, ".inspector strong") == handle
  expect @tab.is_focused(handle) and @tab.is_disabled("Undo")
}

fn handle_names(design: Design) -> List<Text> {
  design.track_handles().map(name_of)
    + ["Doors open", "Doors close", "Platform start", "Platform end"]
}

test "a press on the middle of any example's handle selects it, and changes nothing" {
  set_time_limit(2m)
  design = each(Example.all).design()
  screen = open_screen(design, each(390, 1024))
  for name in handle_names(design) { screen.expect_press_takes(screen.middle_of(name), name) }
}

test "on a phone, dragging one of Rush hour's points moves no other" {
  set_time_limit(2m)
  screen = open_screen(Example.rush_hour.design(), 390)
  screen.drag(screen.middle_of("Point 2"), 0.0, -20.0)

  // 0.39 m/s is 76.05% down a lane of 176 px, and 20 px higher is 64.69%.
  expect List.filled_by(6, i => reading(screen.tab, "Point {i + 1}")) == [
    "12.5 m, 0.39 m/s", "15.0 m, 0.85 m/s", "17.0 m, 0.49 m/s",
    "27.0 m, 0.49 m/s", "29.0 m, 0.39 m/s", "31.5 m, 0.39 m/s",
  ]
}

test "handles that are together at an end of the rail can be parted, by the middle or the side" {
  set_time_limit(2m)
  everyday = Example.everyday.design()
  doors_last = Design {
    ..everyday,
    doors: Doors { open_at: 43_500, close_at: 44_000, travel: 3000 },
  }

  doors_first = Design { ..everyday, doors: Doors { open_at: 0, close_at: 500, travel: 3000 } }
  platform_last = Design { ..everyday, platform: Platform { start: 42_000, end: 44_000 } }
  (design, handle, other, direction) = each(
    (doors_last, "Doors open", "Doors close", -1.0),
    (platform_last, "Platform start", "Platform end", -1.0),
    (doors_first, "Doors close", "Doors open", 1.0),
  )
  screen = open_screen(design, each(390, 1280))
  ((x, y), other_was) = (screen.middle_of(handle), reading(screen.tab, other))
  screen.drag((x + direction * each(0.0, 8.0), y), direction * 80.0, 0.0)

  // A handle goes to the nearest 0.1 m, which is under a pixel away.
  expect screen.middle_of(handle).0.is_near(x + direction * 80.0, 1.0)
  expect reading(screen.tab, other) == other_was
}
