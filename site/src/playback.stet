// The preview's clock.
import ./editor
import ./rules/motion { Age }
import ./rules/schedule { Lead }
import ./rules/stream { Stream, intervals_to_fill }

pub const rates = [1, 2, 4, 8]

// The clock counts intervals and not seconds, so that the cabins keep their numbers when the
// interval changes. It starts with nine cabins in, which fills most stations.
var intervals_passed = 8.0

pub var is_playing = not Window.matches_media("(prefers-reduced-motion: reduce)")
pub var rate = 2

pub live stream = Stream {
  schedule: editor.design.schedule(),
  now: (@intervals_passed * F64(editor.design.interval)).round().to_int_clamped(),
}

task run_clock {
  run while @is_playing

  var last_frame = await Window.next_frame()
  loop {
    now = await Window.next_frame()

    // A hidden tab gets no frames, so a long wait counts as a short one.
    @intervals_passed += min(now - last_frame, 250.0) * F64(@rate) / F64(editor.design.interval)
    last_frame = now
  }
}

pub fn toggle() { @is_playing = not @is_playing }
pub fn set_rate(chosen: Int) { @rate = chosen }

// A slow design with a short interval takes more than nine cabins.
pub fn fill_station() {
  needed = intervals_to_fill(editor.report.motion, editor.design.interval)
  @intervals_passed = max(@intervals_passed, F64(needed))
}

pub fn restart() {
  @intervals_passed = 0.0
  @is_playing = true
}

fn pause_at(time: Int) {
  @is_playing = false
  @intervals_passed = F64(time) / F64(editor.design.interval)
}

// Pauses this long after the latest cabin was due.
pub fn scrub(time: Int) {
  pause_at(@stream.now - @stream.now % editor.design.interval + time)
}

// Pauses, and brings the preview into sight.
fn show(time: Int) {
  pause_at(time)
  Window.scroll_into_view("preview")
}

pub fn show_age(age: Age) { show(@stream.next_time_at(age)) }
pub fn show_pair(age: Age, lead: Lead) { show(@stream.time_of_pair(age, lead)) }
