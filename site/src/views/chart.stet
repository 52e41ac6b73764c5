// The speed track, above the doors, the platform and the gap that go with it.
import ./dragging
import ./lanes { Axis, Bend, DoorLane, GapLane, PlatformLane, SpeedLane }

pub view Chart() {
  <section class="panel chart" aria-label="Speed track">
    <header>
      <h2>"Speed track"</h2><p>"Drag any handle, or press on the curve to add a point."</p>
    </header>
    <div
      class="lanes"
      on.pointermove={dragging.follow(event)}
      on.pointerup={dragging.release(event)}
      on.pointercancel={dragging.interrupt(event)}
    >
      <Bend/>
      <SpeedLane/>
      <DoorLane/>
      <PlatformLane/>
      <GapLane/>
      <Axis/>
    </div>
  </section>
}
