// All that a pointer does to the chart's handles, from the press to the release.
import browser
import page
import ../editor
import ../rules/design { Handle }
import ../rules/picking { ScreenSpot, Target, nearest }
import ./handles
import ./scales
import ./typing { finish_typing }

// A press that moves fewer pixels than this only selects.
const slack = 3.0

// The handle moves by as much as the pointer does, so it doesn't jump if it's held off center.
data Drag {
  handle: Handle,
  pointer: Int,
  gesture: Int,
  pressed_at: (F64, F64),
  handle_at: (F64, F64),
  has_moved: Bool = false,
}

var latest: Drag? = none

// The handle that a press would take, as of when the pointer was last over any.
pub var aimed_at: Handle? = none

live current = if @latest is some(drag) and drag.gesture == editor.gestures_ended {
  @latest
} else {
  none
}

// Where the pointer is, in percentages of the speed lane, and how large that is.
fn locate(event: PointerEvent) -> ((F64, F64), page.Rect)? {
  lane = try page.rect("#speed-lane")
  (
    (
      (event.client_x - lane.x) * 100.0 / lane.width,
      (event.client_y - lane.y) * 100.0 / lane.height,
    ),
    lane,
  )
}

// A second finger can't start a drag while the first has one.
fn can_start(event: PointerEvent) -> Bool {
  event.button == 0 and (@current?.pointer else event.id) == event.id
}

fn hold(handle: Handle, event: PointerEvent) {
  (pressed_at, _) = locate(event) else return
  place = editor.design.place_of(handle) else return
  speed = editor.design.speed_of(handle) else 0
  handle_at = (scales.x_of(place, editor.rail_length), scales.y_of(F64(speed)))
  @latest = Drag {
    handle,
    pointer: event.id,
    gesture: editor.gestures_ended,
    pressed_at,
    handle_at,
  }
}

fn target_of(handle: Handle) -> Target? {
  box = try page.rect(page.id_selector(handles.id_of(handle)))
  Target { handle, middle: ScreenSpot.at_pixel(box.x + box.width / 2.0, box.y + box.height / 2.0) }
}

// Handles overlap, and the browser gives an event to whichever is on top.
fn handle_meant(event: PointerEvent) -> Handle? {
  targets = editor.design.handles().filter_map(handle => target_of(handle))
  nearest(targets, ScreenSpot.at_pixel(event.client_x, event.client_y))?.handle
}

pub fn aim(event: PointerEvent) {
  if @current is none { @aimed_at = handle_meant(event) }
}

// A press on a handle is two events. This is for its pointerdown, and the next for its mousedown.
pub fn grab(event: PointerEvent) {
  if not can_start(event) { return }
  handle = handle_meant(event) else return
  @aimed_at = handle

  // The one on top may be a level's, which goes when one of its points is dragged.
  if document.get_element_by_id(handles.id_of(handle)) is some(knob) {
    knob.set_pointer_capture(event.id)
  }

  await finish_typing()
  editor.settle()
  editor.select(handle)
  hold(handle, event)
}

// The browser would give the focus, and so the selection, to the handle on top, though `grab` may
// have taken one that's under it.
pub fn focus_grabbed(on_top: Handle, event: PointerEvent) {
  if event.button == 0 and editor.selected is some(grabbed) and grabbed != on_top {
    event.prevent_default()
    handles.focus(grabbed)
  }
}

// Adds a point on the curve, and picks it up.
pub fn draw_point(event: PointerEvent) {
  if not can_start(event) { return }
  await finish_typing()
  ((x, _), _) = locate(event) else return
  handle = handles.begin_point_at(scales.place_at(x, editor.rail_length)) else return
  hold(handle, event)
}

pub fn follow(event: PointerEvent) {
  drag = @current else return
  if drag.pointer != event.id { return }
  ((x, y), lane) = locate(event) else return
  (across, down) = (x - drag.pressed_at.0, y - drag.pressed_at.1)
  pixels = (across * lane.width).hypot(down * lane.height) / 100.0
  if not drag.has_moved and pixels < slack { return }

  @latest = Drag { ..drag, has_moved: true }
  editor.adjust(design => {
    design.set_place(drag.handle, scales.place_at(drag.handle_at.0 + across, design.track.length))
    design.set_speed(drag.handle, scales.speed_at(drag.handle_at.1 + down))
  })
}

pub fn release(event: PointerEvent) {
  drag = @current else return
  if drag.pointer != event.id { return }
  editor.settle()

  // A point that has just been drawn can then be moved or removed by the keys.
  handles.focus(drag.handle)
}

// The browser has taken the pointer away, so the planner never chose where the handle was left.
pub fn interrupt(event: PointerEvent) {
  if @current?.pointer == event.id { editor.cancel() }
}
