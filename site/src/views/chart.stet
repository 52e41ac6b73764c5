// The speed track, above the doors, the platform and the gap that go with it.
import ./dragging
import ./inspector { Inspector }
import ./lanes { Axis, Bend, DoorLane, GapLane, PlatformLane, SpeedLane }

pub view Chart() {
  <section class="panel chart" aria-label="Speed track">
    <h2>"Speed track"</h2>
    <div
      class="lanes"
      on.pointermove={dragging.follow(event)}
      on.pointerup={dragging.release(event)}
      on.pointercancel={dragging.interrupt(event)}
    >
      <Bend/>
      <SpeedLane/>
      <DoorLane/>
      <PlatformLane/>
      <GapLane/>
      <Axis parts={11}/>
    </div>
    <div class="tools"><Inspector/></div>
  </section>
}
