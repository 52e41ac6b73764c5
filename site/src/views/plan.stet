// The station from above, with the stream of cabins running through it.
import ../editor
import ../playback
import ../rules/bodies
import ../rules/lineup { Lineup }
import ./cabin { CabinPicture }
import ./scales { distance_marks }
import ./scenery { City }
import ./sketch { across, along, beside, cm, pair }
import ./units { gap_text }

const platform_depth = 1700

live station = editor.station

// How far outside the rail the platform begins and ends. It leaves room for the cabins' outer
// corners, which swing out in the bend.
live swing = F64(@station.radius + @station.body.width / 2).hypot(F64(@station.body.length / 2))
live edge = @swing.ceil().to_int_clamped() - @station.radius
live back = @edge + platform_depth

// The labels suit a hall of up to 23.7 m by 15.2 m. A larger one is drawn smaller, so its labels
// and their margins are magnified by as much, and can still be read.
live half_breadth = F64(@station.radius + @back)

live zoom = max(
  max((@station.bend_start() + @half_breadth) / 23_700.0, @half_breadth / 7600.0),
  1.0,
).round_to(2)

fn zoomed(millimeters: Int) -> Int { (F64(millimeters) * @zoom).to_int_clamped() }

// The transform for a label that's this far outside the rail.
fn label_at(place: Int, outward: Int) -> Text {
  "translate({pair(beside(@station, place, outward))}) scale({@zoom})"
}

// The captions go outside the hall and its distances, where no design can put anything else.
live caption_row = @back + zoomed(1700)

// This much of the cable is drawn, which is more than the widest window shows.
live cable_length = zoomed(77_000) - @station.rail_length / 2

pub view Plan() {
  live reach = cm(F64(@station.radius + @back + zoomed(1250)))
  live top = -cm(F64(@station.radius + @caption_row + zoomed(500)))
  live left = -cm(@station.bend_start()) - 300.0 * @zoom

  <svg
    class="plan"
    viewBox="{@left} {@top} {@reach - @left + 90.0 * @zoom} {-2.0 * @top}"
    preserveAspectRatio="xMaxYMid meet"
    role="img"
    aria-label="The station from above"
  >
    <City edge={-cm(@station.bend_start()) - 130.0}/>
    <path class="hall" d="{along(@station, 0, @station.rail_length, @back + 150)} Z"/>
    <Platform/>
    <Cable/>
    <Rail/>
    <Cabins/>
    <Selection/>
  </svg>
}

view Platform() {
  live platform = editor.design.platform
  live doors = editor.design.doors

  <path
    class="deck"
    d={along(@station, @platform.start, @platform.end, @edge + platform_depth / 2)}
    stroke-width={platform_depth / 10}
  />
  <path class="deck-edge" d={along(@station, @platform.start, @platform.end, @edge + 90)}/>
  if editor.report.boarding_stretch() is some((from, to)) {
    <path class="boarding-stretch" d={along(@station, from, to, @edge + 500)}/>
  }
  <DoorMark place={@doors.open_at} label="Open"/>
  <DoorMark place={@doors.close_at} label="Close"/>
}

view DoorMark(place: Int, label: Str) {
  <g class="door-mark">
    <path d={across(@station, place, @edge, @back - 600)}/>
    <g transform={label_at(place, @back - zoomed(420))}>
      <rect x="-72" y="-29" width="144" height="58" rx="29"/>
      <text>{label}</text>
    </g>
  </g>
}

// The cable runs on under the rail to a wheel, and never slows.
view Cable() {
  live radius = cm(F64(@station.radius))
  live entrance = -cm(@station.bend_start())
  live far = @entrance - cm(F64(@cable_length))

  // The wheel stays in the hall, and short of the bend. Where the lanes leave it no room, cabins
  // pass over its rim.
  live wheel = max(@radius - cm(F64(@station.body.width)) / 2.0 - 55.0, 60.0)
  live hub = min(@entrance + 850.0, max(0.4 * @entrance, @entrance + @wheel + 30.0))
  live path = "M {@far} {@radius} H {@entrance} L {@hub} {@wheel} A {@wheel} {@wheel} 0 0 0 {@hub} {-@wheel} L {@entrance} {-@radius} H {@far}"
  live paid_out = cm(F64(playback.stream.now) * F64(editor.design.track.cable) / 1000.0)

  <g
    class="wheel"
    transform="translate({@hub} 0) rotate({-(@paid_out / @wheel).to_degrees().floor_mod(360.0)})"
  >
    <circle r={@wheel - 10.0}/>
    for turn in [0, 60, 120] {
      <path d="M {10.0 - @wheel} 0 H {@wheel - 10.0}" transform="rotate({turn})"/>
    }
    <circle class="hub" r="20"/>
  </g>
  <path class="cable" d={@path}/>
  <path class="strands" d={@path} stroke-dashoffset={-@paid_out.floor_mod(300.0)}/>
}

view Rail() {
  <path class="rail" d={along(@station, 0, @station.rail_length, 0)}/>
  <path class="seconds" d={sketch.second_ticks(@station, editor.report.motion)}/>
  for meters in distance_marks(@station.rail_length, 11) {
    <text class="distance" transform={label_at(meters * 1000, @back + zoomed(750))}>
      "{meters} m"
    </text>
  }
  <text class="note" transform={label_at(300, @caption_row)}>"Lets go of the cable →"</text>
  <text class="note" transform={label_at(@station.rail_length - 300, @caption_row)}>
    "← Grips it again"
  </text>
}

view Cabins() {
  live motion = editor.report.motion
  live margin = @cable_length * 1000 / editor.design.track.cable
  live cabins = playback.stream.cabins(@motion, -@margin, @motion.duration + @margin)
  live lineup = Lineup(@station, @cabins)

  for i, cabin in @lineup.cabins {
    <CabinPicture
      cabin={cabin}
      is_marked={@lineup.is_marked(i, editor.design.clearance)}
      zoom={@zoom}
    />
  }
  for cabin in @cabins {
    if playback.stream.schedule.is_late(cabin.number) { <LateTag place={cabin.place}/> }
  }
  if @lineup.tightest() is some(closest) {
    <Ruler ahead={closest.ahead} behind={closest.behind} gap={closest.gap}/>
  }
}

// It stands just above a cabin's number, and over any cabin that has run into that one.
view LateTag(place: Int) {
  live pose = @station.pose_at(place)

  <g class="late-tag" transform="translate({cm(@pose.x)} {cm(@pose.y) - 40.0}) scale({@zoom})">
    <rect x="-60" y="-52" width="120" height="52" rx="26"/>
    <text y="-26">"Late"</text>
  </g>
}

// A ring round the place on the rail that's selected in the chart.
view Selection() {
  if editor.selected is some(handle) and editor.design.place_of(handle) is some(place) {
    <circle class="selection" r="48" transform="translate({pair(beside(@station, place, 0))})"/>
  }
}

// Measures the tightest gap that there is at this moment.
view Ruler(ahead: Int, behind: Int, gap: Int) {
  live span = bodies.shortest_span(@station.body, @station.pose_at(behind), @station.pose_at(ahead))
  live middle = (ahead + behind) / 2
  live outward = -@edge - zoomed(1050)

  <g class="ruler" class.too-close={gap < editor.design.clearance}>
    if gap > 0 {
      <path
        class="leader"
        d="M {pair(beside(@station, @middle, @outward))} L {pair(@span.from.halfway_to(@span.to))}"
      />
      <path d="M {pair(@span.from)} L {pair(@span.to)}"/>
    }
    <g transform={label_at(@middle, @outward)}>
      <rect x="-88" y="-31" width="176" height="62" rx="31"/>
      <text>
        if gap < 0 { "Crash" } else { {gap_text(gap)} }
      </text>
    </g>
  </g>
}
