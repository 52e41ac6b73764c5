// One cabin from above, with its roof off.
import ../editor
import ../rules/models { Body }
import ../rules/stream { Cabin }
import ./sketch { cm }

pub view CabinPicture(cabin: Cabin, is_too_close: Bool) {
  live body = editor.station.body
  live timing = editor.report.timing
  live pose = editor.station.pose_at(cabin.place)
  live length = cm(F64(@body.length))
  live width = cm(F64(@body.width))
  live leaf = cm(F64(@body.doorway)) / 2.0
  live slide = (@leaf * F64(@timing.opening(cabin.age)) / F64(@timing.travel)).round_to(1)

  // The passengers only illustrate the boarding time: a cabin fills in just the time that's needed.
  live boarding = @timing.boarding()
  live fullness = F64((cabin.age - @boarding.from).clamp(0, @boarding.duration()))
    / F64(editor.design.boarding_needed)
  live aboard = min(@fullness, 1.0) * F64(@body.seats)
  live seated = @aboard.floor().to_int_clamped()

  <g
    class="cabin paint-{cabin.number % 5}"
    class.too-close={is_too_close}
    class.boarding={@boarding.has(cabin.age)}
    transform="translate({cm(@pose.x)} {cm(@pose.y)})"
  >
    <g class="turned" transform="rotate({sketch.heading(@pose)})">
      <rect
        class="body"
        x={-@length / 2.0}
        y={-@width / 2.0}
        width={@length}
        height={@width}
        rx="14"
      />
      <rect
        class="floor"
        x={14.0 - @length / 2.0}
        y={14.0 - @width / 2.0}
        width={@length - 28.0}
        height={@width - 28.0}
        rx="10"
      />
      <rect class="doorway" x={-@slide} y={@width / 2.0 - 16.0} width={2.0 * @slide} height="17"/>
      <path
        class="leaves"
        d="M {-@slide} {@width / 2.0 - 3.0} h {-@leaf} M {@slide} {@width / 2.0 - 3.0} h {@leaf}"
      />
      for index in 0..@seated {
        (x, y) = seat(@body, index)
        <circle class="rider" cx={x} cy={y} r="11"/>
      }
      if @boarding.has(cabin.age) and @seated < @body.seats {
        (x, y) = walker(@body, @seated, @aboard - F64(@seated))
        <circle class="walker" cx={x} cy={y} r="13"/>
      }
    </g>
    <text>{cabin.number}</text>
  </g>
}

// There's a bench at each end, and they fill from the far side.
fn seat(body: Body, index: Int) -> (F64, F64) {
  end = if index % 2 == 0 { 1.0 } else { -1.0 }
  share = (F64(index / 2) + 0.5) / F64(body.seats.ceil_div(2)) - 0.5
  (end * (cm(F64(body.length)) / 2.0 - 31.0), share * (cm(F64(body.width)) - 34.0))
}

// Someone crosses the platform to the doorway, and then goes to their seat.
fn walker(body: Body, index: Int, progress: F64) -> (F64, F64) {
  door = cm(F64(body.width)) / 2.0 - 20.0
  if progress < 0.5 { return (0.0, door + 130.0 * (1.0 - 2.0 * progress)) }
  (x, y) = seat(body, index)
  share = 2.0 * progress - 1.0
  (x * share, door + (y - door) * share)
}
