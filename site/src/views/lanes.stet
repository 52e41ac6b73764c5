// The lanes of the chart, which all share the rail as their horizontal axis.
import ../editor
import ../rules/report { acceleration, comfortable_acceleration }
import ./beads { Beads }
import ./curves
import ./dragging
import ./handles
import ./knob { Knob }
import ./scales { y_of }
import ./units { gap_text, time_text }

const speed_marks = [100, 250, 500, 1000, 2000, 3000, 4000, 6000]

live found = editor.report

fn x_of(place: Int) -> F64 { scales.x_of(place, editor.rail_length) }

view Drawing(children: view()) {
  <svg viewBox="0 0 100 100" preserveAspectRatio="none" aria-hidden="true">children()</svg>
}

pub view SpeedLane() {
  live track = editor.design.track
  live outline = @track.outline()
  live curve = curves.whole_speed_curve(@track)

  <div class="lane speeds" id="speed-lane" tabindex="-1">
    for speed in speed_marks {
      <div class="gridline" style.top="{y_of(F64(speed))}%">
        <span>"{F64(speed) / 1000.0} m/s"</span>
      </div>
    }
    <Drawing>
      <path class="under" d="M 0 100 L {@curve} L 100 100"/>
      for i in 1..@outline.size {
        (from, to) = (@outline[i - 1], @outline[i])
        <path
          class="leg"
          class.harsh={acceleration(from, to) > comfortable_acceleration}
          d="M {curves.speed_curve(@track, from, to)}"
        />
      }
      // Stet only follows a pointer beyond an element that has both of these handlers. So the empty
      // one lets a new point be dragged outside the chart, whose own handler hears the moves.
      <path
        class="reach"
        d="M {@curve}"
        on.pointerdown={await dragging.draw_point(event)}
        on.pointermove={}
      />
    </Drawing>
    <Beads/>
    for handle in editor.design.track_handles() key handles.id_of(handle) {
      <Knob handle={handle}/>
    }
  </div>
}

view Bar(from: Int, to: Int, children: view(), ...div) {
  <div style.left="{x_of(from)}%" style.width="{x_of(to - from)}%" ...>children()</div>
}

pub view DoorLane() {
  <div class="lane thin">
    <span class="name">"Doors"</span>
    <Drawing>
      <path class="opening" class.harsh={not @found.passes(:doors)} d={curves.door_shape(@found)}/>
    </Drawing>
    <Knob handle={:doors_open}/>
    <Knob handle={:doors_close}/>
  </div>
}

pub view PlatformLane() {
  <div class="lane thin">
    <span class="name">"Platform"</span>
    <Bar class="deck" from={editor.design.platform.start} to={editor.design.platform.end}/>
    if @found.boarding_stretch() is some((from, to)) {
      <Bar class="boarding-bar" from={from} to={to}>
        <span>{time_text(@found.boarding_time())}</span>
        " "
        <span>"to board"</span>
      </Bar>
    }
    <Knob handle={:platform_start}/>
    <Knob handle={:platform_end}/>
  </div>
}

pub view GapLane() {
  live clearance = editor.design.clearance
  live limit = curves.gap_y(@found, @clearance)

  <div class="lane gaps">
    <span class="name">"Gap"</span>
    <div class="gridline limit" style.top="{@limit}%">
      <small>"{gap_text(@clearance)} needed"</small>
    </div>
    <Drawing>
      <path
        class="shortfall"
        d="M -50 {@limit} L {curves.gap_curve(@found, @clearance)} L 150 {@limit}"
      />
      <path class="gap-line" d="M {curves.gap_curve(@found, Int.max_value())}"/>
    </Drawing>
    if @found.tightest.reading is some(reading) {
      <span
        class="pinch"
        class.harsh={not @found.passes(:gap)}
        style.left="{x_of(reading.place.clamp(0, editor.rail_length))}%"
        style.top="{curves.gap_y(@found, reading.gap)}%"
      ></span>
    }
  </div>
}

pub view Bend() {
  live start = editor.station.bend_start().round().to_int_clamped()

  <Bar class="bend" from={@start} to={editor.rail_length - @start}/>
  <span class="bend-name">"The bend"</span>
}

pub view Axis(parts: Int) {
  <div class="axis" aria-hidden="true">
    for meters in scales.distance_marks(editor.rail_length, parts) {
      <span style.left="{x_of(meters * 1000)}%">{meters}<i>" m"</i></span>
    }
  </div>
}
