// One cabin from above, with its roof off.
import ../editor
import ../rules/models { Body }
import ../rules/stream { Cabin }
import ./sketch { cm }

// The seats are in benches at each end. `pitch` is from one seat to the next, in centimeters.
data Seating { per_bench: Int, pitch: F64 }

const roomy_pitch = 24.0

live body = editor.station.body
live seating = seating_of(@body)
live seat_radius = (@seating.pitch * 11.0 / roomy_pitch).round_to(1)

// Each seat is a line of no length, with round ends.
live seats = List
  .filled_by(@body.seats, index => {
    (x, y) = seat(index)
    "M {x} {y} h 0"
  })
  .join(" ")

pub view CabinPicture(cabin: Cabin, is_marked: Bool, zoom: F64) {
  live timing = editor.report.timing
  live pose = editor.station.pose_at(cabin.place)
  live length = cm(F64(@body.length))
  live width = cm(F64(@body.width))
  live leaf = cm(F64(@body.doorway)) / 2.0
  live slide = (@leaf * F64(@timing.opening(cabin.age)) / F64(@timing.travel)).round_to(1)

  // Its number is magnified with the plan's other labels, as far as the body has room.
  live number_zoom = min(zoom, min(@length, @width) / 170.0).round_to(2)

  // A wide leaf folds as it slides, so that it never sticks out beyond the body.
  live leaf_shown = min(@leaf, @length / 2.0 - @slide)

  // The passengers only illustrate the boarding time: a cabin fills in just the time that's needed.
  live boarding = @timing.boarding()
  live fullness = F64((cabin.age - @boarding.from).clamp(0, @boarding.duration()))
    / F64(editor.design.boarding_needed)
  live aboard = min(@fullness, 1.0) * F64(@body.seats)
  live seated = @aboard.floor().to_int_clamped()

  <g
    class="cabin paint-{cabin.number % 5}"
    class.too-close={is_marked}
    class.boarding={@boarding.has(cabin.age)}
    transform="translate({cm(@pose.x)} {cm(@pose.y)})"
  >
    <g class="turned" transform="rotate({sketch.heading(@pose)})">
      <rect
        class="body"
        x={-@length / 2.0}
        y={-@width / 2.0}
        width={@length}
        height={@width}
        rx="14"
      />
      <rect
        class="floor"
        x={14.0 - @length / 2.0}
        y={14.0 - @width / 2.0}
        width={@length - 28.0}
        height={@width - 28.0}
        rx="10"
      />
      <rect class="doorway" x={-@slide} y={@width / 2.0 - 16.0} width={2.0 * @slide} height="17"/>
      <path
        class="leaves"
        d="M {-@slide} {@width / 2.0 - 3.0} h {-@leaf_shown} M {@slide} {@width / 2.0 - 3.0} h {@leaf_shown}"
      />
      <path class="seats" d={@seats} stroke-width={2.0 * @seat_radius}/>
      for index in 0..@seated {
        (x, y) = seat(index)
        <circle class="rider" cx={x} cy={y} r={@seat_radius}/>
      }
      if @boarding.has(cabin.age) and @seated < @body.seats {
        (x, y) = walker(@seated, @aboard - F64(@seated))
        <circle class="walker" cx={x} cy={y} r="13"/>
      }
    </g>
    <text transform="scale({@number_zoom})">{cabin.number}</text>
  </g>
}

// As few benches as leave the seats roomy, or else as many as leave them the most room.
fn seating_of(cabin: Body) -> Seating {
  (across, along) = (cm(F64(cabin.width)) - 34.0, cm(F64(cabin.length)) / 2.0 - 19.0)
  var best = Seating { per_bench: 1, pitch: 0.0 }
  for benches in 1..=6 {
    per_bench = cabin.seats.ceil_div(2 * benches)
    pitch = min(roomy_pitch, min(across / F64(per_bench), along / F64(benches)))
    if pitch > best.pitch { best = Seating { per_bench, pitch } }
  }

  best
}

// The benches nearest the ends fill first, each from the far side.
fn seat(index: Int) -> (F64, F64) {
  end = if index % 2 == 0 { 1.0 } else { -1.0 }
  (bench, position) = (index / 2 / @seating.per_bench, index / 2 % @seating.per_bench)
  share = (F64(position) + 0.5) / F64(@seating.per_bench) - 0.5
  from_end = 19.0 + (F64(bench) + 0.5) * @seating.pitch
  (
    (end * (cm(F64(@body.length)) / 2.0 - from_end)).round_to(1),
    (share * (cm(F64(@body.width)) - 34.0)).round_to(1),
  )
}

// Someone crosses the platform to the doorway, and then goes to their seat.
fn walker(index: Int, progress: F64) -> (F64, F64) {
  door = cm(F64(@body.width)) / 2.0 - 20.0
  if progress < 0.5 { return (0.0, door + 130.0 * (1.0 - 2.0 * progress)) }
  (x, y) = seat(index)
  share = 2.0 * progress - 1.0
  (x * share, door + (y - door) * share)
}
