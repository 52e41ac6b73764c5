// A timetable of what happens to each cabin.
import fields
import extra/data_table
import ../editor
import ../playback
import ../rules/motion { Age }
import ../rules/report { Report }
import ./units { place_text, time_text }

pub data Step { what: Text, age: Int, time: Text, place: Text, speed: Text }
pub Step is fields.Fields

fn events_of(report: Report) -> List<(Str, Age)> {
  timing = report.timing
  (open, boarding) = (timing.fully_open(), timing.boarding())
  var events: List<(Str, Age)> = [
    ("Lets go of the cable", 0),
    ("Doors start to open", timing.opens),
  ]
  if open.duration() > 0 { events.push(("Doors are fully open", open.from)) }
  if boarding.duration() > 0 {
    events.extend([("Boarding starts", boarding.from), ("Boarding ends", boarding.to)])
  }

  events.push(("Doors start to close", timing.closes))
  events.push(("Doors are shut", timing.shut()))
  events.push(("Grips the cable", report.motion.duration))
  events.sorted_by(((_, age)) => age)
}

fn steps_of(report: Report) -> List<Step> {
  events_of(report).map(((what, age)) => {
    place = report.motion.place_at(age)
    speed = report.design.track.speed_at(place) / 1000.0
    Step {
      what,
      age,
      time: time_text(age),
      place: place_text(place),
      speed: "{speed.to_fixed(2)} m/s",
    }
  })
}

const columns = [
  data_table.column("what", "What happens", sortable: false),
  data_table.column("time", "After", sortable: false, numeric: true),
  data_table.column("place", "Place", sortable: false, numeric: true),
  data_table.column("speed", "Speed", sortable: false, numeric: true),
]

pub view Journey() {
  live table = data_table.table(steps_of(editor.report), step => step.what, columns)

  <section class="panel journey" aria-label="Each cabin's journey">
    <header>
      <h2>"Each cabin's journey"</h2>
      <p>"Choose a moment to see it in the preview."</p>
    </header>
    <data_table.Table table={@table} label="Timetable" cards={false}>
      view cell(step, field) {
        if field == "what" {
          <button class="link" on.click={playback.show_age(step.age)}>{step.what}</button>
        } else {
          "{@table.cell_text(step, field)}"
        }
      }
    </data_table.Table>
  </section>
}
