// The number fields for the planner's own cabin.
import widgets/toasts
import ../editor
import ../rules/models { Body, Figure, door_frame, size_step }
import ./units { own_size_text, rounded_down }

table label_of(figure: Figure) -> Str {
  :seats   => "Seats"
  :length  => "Length"
  :width   => "Width"
  :doorway => "Doorway"
}

// Their values are text, so that a size always shows both of its decimals, and no more.
pub view OwnCabin(body: Body) {
  <div class="own-cabin">
    <label>
      {label_of(:seats)}
      <input inputmode="numeric" value="{body.seats}" on.change={enter_seats(value)}/>
    </label>
    for figure in [Figure.length, Figure.width, Figure.doorway] {
      <label>
        {label_of(figure)}
        <span class="input">
          <input
            aria-label={label_of(figure)}
            inputmode="decimal"
            value={rounded_down(body.figure(figure), 2)}
            on.change={enter_size(figure, value)}
          />
          <span>"m"</span>
        </span>
      </label>
    }
  </div>
}

// No figure is near a thousand, so a comma can only be a decimal mark.
fn read_number(figure: Figure, typed: Str) -> F64? {
  if typed.trim().replace(",", ".").to_float() is some(number) and not number.is_nan() {
    return number
  }

  toasts.show("{label_of(figure)} must be a number.")
  none
}

// A half goes up, even one such as 1.255 × 100 that comes out a hair short.
fn nearest_whole(amount: F64) -> Int { (amount + 1e-9).round().to_int_clamped(-100_000, 100_000) }

fn set_figure(figure: Figure, wanted: Int) {
  editor.apply(design => if edit design.layout.model is :own(body) { body.set(figure, wanted) })
}

fn enter_seats(typed: Str) {
  wanted = read_number(:seats, typed) else return
  set_figure(:seats, nearest_whole(wanted))
  seats = editor.station.body.seats
  if F64(seats) != wanted {
    toasts.show("The nearest that it can have is {seats} seats.")
  }
}

fn enter_size(figure: Figure, typed: Str) {
  meters = read_number(figure, typed) else return
  wanted = nearest_whole(meters * 100.0) * size_step
  set_figure(figure, wanted)
  body = editor.station.body
  size = body.figure(figure)
  if size == wanted { return }

  var notice = "The nearest {figure.name} that it can have is {own_size_text(size)}."
  narrows_frame = (figure == :length and size > wanted) or (figure == :doorway and size < wanted)
  if narrows_frame and body.length == body.doorway + door_frame {
    notice.add(" The doorway must be at least {own_size_text(door_frame)} less than the length.")
  }

  toasts.show(notice)
}
