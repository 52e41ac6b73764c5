// The handles on the chart. Each is a button, so that it can have the keyboard's focus.
import ../editor
import ../rules/design { Handle }
import ./dragging
import ./scales { x_of, y_of }
import ./units { place_text, speed_text }

pub fn name_of(handle: Handle) -> Text {
  match handle {
    :cable_in => "Cable in"
    :point(index) => "Point {index + 1}"
    :level(index) => "Points {index + 1} and {index + 2}"
    :cable_out => "Cable out"
    :doors_open => "Doors open"
    :doors_close => "Doors close"
    :platform_start => "Platform start"
    :platform_end => "Platform end"
  }
}

pub fn id_of(handle: Handle) -> Text { name_of(handle).lower_ascii().replace(" ", "-") }

fn kind_of(handle: Handle) -> Literal {
  match handle {
    :point(_) => "point"
    :level(_) => "level"
    :cable_in | :cable_out => "cable"
    :doors_open | :doors_close => "door"
    :platform_start | :platform_end => "edge"
  }
}

fn reading_of(handle: Handle) -> Text {
  place = place_text(editor.design.place_of(handle) else 0)
  speed = editor.design.speed_of(handle) else return place
  if handle is :point(_) { "{place}, {speed_text(speed)}" } else { speed_text(speed) }
}

pub view Knob(handle: Handle) {
  live x = x_of(editor.design.place_of(handle) else 0)
  live y = editor.design.speed_of(handle).map(speed => y_of(F64(speed))) else 50.0
  live is_selected = editor.selected == handle

  <button
    class="plain knob {kind_of(handle)}"
    class.selected={@is_selected}
    aria-label={name_of(handle)}
    aria-description={reading_of(handle)}
    style.left="{@x}%"
    style.top="{@y}%"
    on.pointerdown={dragging.grab(handle, event)}
    on.pointermove={}
  >
    if @is_selected { <span class="reading">{reading_of(handle)}</span> }
  </button>
}
