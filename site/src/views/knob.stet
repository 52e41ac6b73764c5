// A handle as it's drawn on the chart, and its keys. It's a button, so that it can have the focus.
import ../editor
import ../rules/design { Handle }
import ./dragging
import ./handles { id_of, name_of, remove_point }
import ./scales { place_step, speed_step, x_of, y_of }
import ./units { place_text, speed_text }

fn kind_of(handle: Handle) -> Literal {
  match handle {
    :point(_) => "point"
    :level(_) => "level"
    :cable_in | :cable_out => "cable"
    :doors_open | :doors_close => "door"
    :platform_start | :platform_end => "edge"
  }
}

fn reading_of(handle: Handle) -> Text {
  place = place_text(editor.design.place_of(handle) else 0)
  speed = editor.design.speed_of(handle) else return place
  if handle is :point(_) { "{place}, {speed_text(speed)}" } else { speed_text(speed) }
}

fn slide(handle: Handle, steps: Int) {
  place = editor.design.place_of(handle) else return
  editor.apply(design => design.set_place(handle, place + steps * place_step))
}

fn speed_up(handle: Handle, steps: Int) {
  var speed = editor.design.speed_of(handle) else return

  // Each step is that of the speeds being entered, so that Down takes back what Up did.
  for _ in 0..steps.abs() {
    speed += if steps > 0 { speed_step(speed) } else { -speed_step(speed - 1) }
  }

  editor.apply(design => design.set_speed(handle, speed))
}

fn press_key(handle: Handle, event: KeyEvent) {
  if event.ctrl or event.alt or event.meta { return }
  steps = if event.shift { 10 } else { 1 }
  match event.key {
    "ArrowLeft" => slide(handle, -steps)
    "ArrowRight" => slide(handle, steps)
    "ArrowUp" => speed_up(handle, steps)
    "ArrowDown" => speed_up(handle, -steps)
    "Delete" | "Backspace" => if handle is :point(index) { remove_point(index) }
    else => return
  }

  event.prevent_default()
}

// Tab would select each handle on its way to the fields, so pressing a handle by a key goes there.
fn go_to_fields(handle: Handle) {
  editor.select(handle)
  Window.focus(if handle.can_slide() { "place-field" } else { "speed-field" })
}

pub view Knob(handle: Handle) {
  live x = x_of(editor.design.place_of(handle) else 0, editor.rail_length)
  live y = editor.design.speed_of(handle).map(speed => y_of(F64(speed))) else 50.0
  live is_selected = editor.selected == handle

  <button
    class="plain knob {kind_of(handle)}"
    class.selected={@is_selected}
    class.aimed-at={dragging.aimed_at == handle}
    id={id_of(handle)}
    aria-label={name_of(handle)}
    aria-description={reading_of(handle)}
    style.left="{@x}%"
    style.top="{@y}%"
    on.pointerdown={await dragging.grab(event)}
    on.mousedown={dragging.focus_grabbed(handle, event)}
    on.pointermove={dragging.aim(event)}
    on.focus={editor.select(handle)}
    on.click={if event.click_count == 0 { go_to_fields(handle) }}
    on.keydown={press_key(handle, event)}
  >
    if @is_selected { <span class="reading">{reading_of(handle)}</span> }
  </button>
}
