// The three figures that a design is judged by, and its other checks.
import icons { Icon }
import ../editor
import ../playback
import ../rules/geometry { Station }
import ../rules/report {
  Check, comfortable_acceleration, comfortable_pull, hardest_acceleration, walking_pace,
}
import ../rules/stream { longest_interval }
import ../rules/survey { cabins_an_hour }
import ./units { gap_text, overlap_text, place_text, rounded_up, speed_text, time_text }

live found = editor.report

pub view Results() {
  live failures = @found.failures().size

  <section class="panel results" aria-label="Results">
    <header>
      <h2>"Results"</h2>
      <span role="status" class="badge" class.success={@failures == 0} class.danger={@failures > 0}>
        if @failures == 0 {
          "Every check passes"
        } else {
          "{@failures.with_noun("problem", "problems")} to mend"
        }
      </span>
    </header>
    <Gap/>
    <Boarding/>
    <Capacity/>
    <ul>
      <Finding check={:doors} text={doors_finding()}/>
      <Finding check={:pace} text={pace_finding()}/>
      <Finding check={:comfort} text={comfort_finding()}/>
      <Finding check={:bend} text={bend_finding()}/>
    </ul>
  </section>
}

view Figure(id: HtmlName, label: Str, amount: Str, is_bad: Bool, children: view()) {
  <div class="figure" id={id} class.bad={is_bad}>
    <h3>{label}</h3>
    <strong>{amount}</strong>
    <p>children()</p>
  </div>
}

view Gap() {
  live gap = @found.tightest.gap
  live needed = gap_text(editor.design.clearance)

  <Figure
    id="gap"
    label="Tightest gap"
    amount={if @gap < 0 { "Crash" } else { gap_text(@gap) }}
    is_bad={not @found.passes(:gap)}
  >
    if @found.tightest.reading is some(reading) {
      if editor.design.schedule().holds_cabins() {
        "Cabins are held behind a late one. A cabin and the next overlap by {overlap_text(@gap)}. "
      } else {
        if @gap < 0 { "A cabin and the next overlap by {overlap_text(@gap)} " } else { "It's " }
        "{whereabouts(editor.station, reading.place)}. "
      }
      "You need {@needed}. "
      <button class="link" on.click={playback.show_pair(reading.age, @found.tightest.lead)}>
        "Show me"
      </button>
    } else {
      "It's between cabins that pass in opposite directions. You need {@needed}."
    }
  </Figure>
}

fn whereabouts(station: Station, place: Int) -> Text {
  if place < 0 { return "at the entrance" }
  if place > station.rail_length { return "at the exit" }
  part = if F64(place) < station.bend_start() {
    "on the way in"
  } else if F64(place) <= station.bend_end() {
    "in the bend"
  } else {
    "on the way out"
  }

  "{part}, at {place_text(place)}"
}

view Boarding() {
  <Figure
    id="boarding"
    label="Boarding time"
    amount={time_text(@found.boarding_time())}
    is_bad={not @found.passes(:boarding)}
  >
    if @found.boarding_stretch() is some((from, to)) {
      "The doors are fully open at the platform from {place_text(from)} to {place_text(to)}. "
    } else if @found.timing.fully_open().duration() == 0 {
      "The doors start to close before they're fully open. "
    } else {
      "The doors are never fully open beside the platform. "
    }
    "You need {time_text(editor.design.boarding_needed)}."
  </Figure>
}

view Capacity() {
  live running = cabins_an_hour(editor.design.interval)
  live seats = @found.most_cabins() * editor.station.body.seats
  live allowance = if editor.design.late_by > 0 {
    "That allows for a cabin that's {time_text(editor.design.late_by)} late. "
  } else {
    ""
  }

  <Figure
    id="capacity"
    label="Most cabins an hour"
    amount={@found.most_cabins().with_commas()}
    is_bad={@found.most_cabins() == 0}
  >
    if @found.capacity_interval is some(quickest) {
      "That's one every {time_text(quickest)}, or {@seats.with_commas()} seats. {@allowance}"
      if @found.failures().any(check => check != :gap) {
        "This only counts the gap. Mend the other problems first. "
      }
    } else if @found.is_too_close_in_passing() {
      "Cabins that pass are too close at any interval. {@allowance}Widen the bend. "
    } else {
      "No interval up to {time_text(longest_interval)} keeps the gap. {@allowance}"
    }
    "You're sending {@running.with_commas()}. "
    if @found.capacity_interval is some(quickest) and quickest != editor.design.interval {
      <button class="link" on.click={set_interval(quickest)}>
        "Send one every {time_text(quickest)}"
      </button>
    }
  </Figure>
}

fn set_interval(interval: Int) { editor.apply(design => design.interval = interval) }

view Finding(check: Check, text: Str) {
  live is_bad = not @found.passes(check)

  <li id="check-{check.name}" class.bad={@is_bad}>
    <Icon name={if @is_bad { icons.triangle_alert } else { icons.check }}/>
    {text}
  </li>
}

fn doors_finding() -> Str {
  match (@found.timing.opens_early(), @found.timing.shuts_late()) {
    (false, false) => "The doors are shut away from the platform."
    (true, false) => "The doors start to open before the platform."
    (false, true) => "The doors aren't shut by the platform's end."
    (true, true) => "The doors open too early, and shut too late."
  }
}

fn pace_finding() -> Text {
  advice = "Keep it to {speed_text(walking_pace)}."
  match @found.boarding_speed() {
    some(speed) if speed > walking_pace => "People board at {speed_text(speed)}. {advice}"
    _ if not @found.passes(:pace) =>
      "The doors are ajar at {speed_text(@found.ajar_speed())}. {advice}"
    some(speed) => "People board at up to {speed_text(speed)}."
    none => "Nobody boards."
  }
}

fn comfort_finding() -> Text {
  hardest = "{rounded_up(hardest_acceleration(editor.design.track), 2)} m/s²"
  if @found.passes(:comfort) { return "Speed changes by up to {hardest}." }
  "Speed changes by {hardest}. Keep it to {rounded_up(comfortable_acceleration, 2)}."
}

fn bend_finding() -> Text {
  pull = "{rounded_up(@found.bend_pull(), 2)} m/s²"
  if @found.passes(:bend) { return "The bend pulls sideways by up to {pull}." }
  "The bend pulls sideways by {pull}. Keep it to {rounded_up(comfortable_pull, 2)}."
}
