// Exact numbers for the selected handle, and the buttons that add and remove points.
import icons { Icon }
import widgets/toasts
import ../editor
import ../rules/design { Handle }
import ./handles
import ./scales
import ./units { place_text, speed_text }

pub view Inspector() {
  <div class="inspector">
    if editor.selected is some(handle) {
      <Fields key={handles.id_of(handle)} handle={handle}/>
    } else {
      <p>"Drag any handle, or press on the curve to add a point."</p>
    }
    <button class="small" on.click={add_point()}><Icon name={icons.plus}/>"Add a point"</button>
  </div>
}

view Fields(handle: Handle) {
  <strong>{handles.name_of(handle)}</strong>
  if handle.can_slide() and editor.design.place_of(handle) is some(place) {
    <label class="input">
      <input
        id="place-field"
        aria-label="Place"
        inputmode="decimal"
        value={F64(place) / 1000.0}
        on.change={enter_place(handle, value)}
      />
      <span>"m"</span>
    </label>
  }
  if editor.design.speed_of(handle) is some(speed) {
    <label class="input">
      <input
        id="speed-field"
        aria-label="Speed"
        inputmode="decimal"
        value={F64(speed) / 1000.0}
        on.change={enter_speed(handle, value)}
      />
      <span>"m/s"</span>
    </label>
  }
  if handle is :point(index) {
    <button
      class="ghost icon small"
      aria-label="Remove this point"
      data-tip="Remove this point"
      on.click={handles.remove_point(index)}
    >
      <Icon name={icons.trash_2}/>
    </button>
  }
}

// Anything beyond a thousand is as far out of range as a thousand is.
fn thousandths(amount: F64, step: Int) -> Int {
  scales.snapped((amount * 1000.0).round().to_int_clamped(-1_000_000, 1_000_000), step)
}

fn enter_place(handle: Handle, meters: F64) {
  wanted = thousandths(meters, scales.place_step)
  editor.apply(design => design.set_place(handle, wanted))
  if editor.design.place_of(handle) is some(place) and place != wanted {
    toasts.show("The nearest that it can go is {place_text(place)}.")
  }
}

fn enter_speed(handle: Handle, meters_a_second: F64) {
  wanted = thousandths(meters_a_second, 10)
  editor.apply(design => design.set_speed(handle, wanted))
  if editor.design.speed_of(handle) is some(speed) and speed != wanted {
    toasts.show("The nearest speed that it can have is {speed_text(speed)}.")
  }
}

fn add_point() {
  place = scales.snapped(editor.design.track.roomiest_place(), scales.place_step)
  handle = handles.begin_point_at(place) else {
    toasts.show("There's no room for another point.")
    return
  }

  editor.settle()
  handles.focus(handle)
}
