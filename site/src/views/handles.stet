// What the chart's knobs, its drags and its inspector all need to do with a handle.
import ../editor
import ../rules/design { Handle }
import ../rules/track { Point }
import ./scales

pub fn name_of(handle: Handle) -> Text {
  match handle {
    :cable_in => "Cable in"
    :point(index) => "Point {index + 1}"
    :level(index) => "Points {index + 1} and {index + 2}"
    :cable_out => "Cable out"
    :doors_open => "Doors open"
    :doors_close => "Doors close"
    :platform_start => "Platform start"
    :platform_end => "Platform end"
  }
}

pub fn id_of(handle: Handle) -> HtmlName { "handle-{name_of(handle).replace(" ", "-")}" }

pub fn focus(handle: Handle) { Window.focus(id_of(handle)) }

// A new point starts on the curve, as near as a round speed can be.
pub fn begin_point_at(place: Int) -> Handle? {
  speed = scales.round_speed(editor.design.track.speed_at(place))
  editor.begin_with_point(Point { place, speed })
}

pub fn remove_point(index: Size) {
  editor.apply(design => design.track.remove(index))
  editor.select(none)
  Window.focus("speed-lane")
}
