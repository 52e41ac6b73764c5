// The speed track, above the doors, the platform and the gap that go with it.
import ./lanes { Axis, Bend, DoorLane, GapLane, PlatformLane, SpeedLane }

pub view Chart() {
  <section class="panel chart" aria-label="Speed track">
    <header><h2>"Speed track"</h2></header>
    <div class="lanes">
      <Bend/>
      <SpeedLane/>
      <DoorLane/>
      <PlatformLane/>
      <GapLane/>
      <Axis/>
    </div>
  </section>
}
