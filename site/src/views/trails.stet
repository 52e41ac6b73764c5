// Where each cabin has been lately, as a graph of place against time.
import ../editor
import ../playback
import ../rules/motion { Age, Motion }
import ../rules/trail { corners }
import ./lanes { Axis }
import ./scales { x_of }

const seconds_shown = 90

// A part of the journey, with the age running upward in seconds. Every cabin has the same trail,
// moved down by its own age.
fn path_of(motion: Motion, from: Age, to: Age) -> Text {
  points = corners(motion, from, to)
    .map(corner => "{x_of(corner.place, motion.track.length)} {F64(-corner.age) / 1000.0}")
  "M {points.join(" L ")}"
}

pub view Trails() {
  live motion = editor.report.motion
  live boarding = editor.report.timing.boarding()
  live whole = path_of(@motion, 0, @motion.duration)
  live while_boarding = path_of(@motion, @boarding.from, @boarding.to)

  <section class="panel trails" aria-label="Trails">
    <h2>"The last {seconds_shown} seconds"</h2>
    <p>
      "Each line is a cabin, and is thick while people board. The lines crowd, but never cross."
    </p>
    <div class="graph">
      for seconds in 0..=seconds_shown by 30 {
        <span class="moment" style.top="{100 * seconds / seconds_shown}%">
          if seconds == 0 { "Now" } else { "{seconds} s ago" }
        </span>
      }
      <svg
        viewBox="0 0 100 {seconds_shown}"
        preserveAspectRatio="none"
        role="img"
        aria-label="Each cabin's place over time"
      >
        for cabin in playback.stream.cabins(@motion, 0, @motion.duration + seconds_shown * 1000) {
          <g
            class="trail paint-{cabin.number % 5}"
            transform="translate(0 {F64(cabin.age) / 1000.0})"
          >
            <path d={@whole}/>
            if @boarding.duration() > 0 { <path class="thick" d={@while_boarding}/> }
          </g>
        }
      </svg>
    </div>
    <div class="below"><Axis parts={4}/></div>
  </section>
}
