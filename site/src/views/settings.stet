// The parts of a design that aren't placed on the rail.
import widgets/toasts
import ../editor
import ../rules/boarding { quickest_doors, slowest_doors }
import ../rules/design { Design, least_boarding, least_clearance, most_boarding, most_clearance }
import ../rules/geometry { tightest_radius, widest_radius }
import ../rules/models { Model }
import ../rules/schedule { lateness_step, most_lateness }
import ../rules/stream { longest_interval, shortest_interval }
import ../rules/survey { interval_step }
import ../rules/track { longest_rail, rail_step, shortest_rail }
import ./own_cabin { OwnCabin }
import ./typing { finish_typing }
import ./units { gap_text, radius_text, rail_text, stock_size_text, time_text }

table Setting | label: Str        | least: Int        | most: Int        | step: Int {
  interval    | "Interval"        | shortest_interval | longest_interval | interval_step
  late_by     | "Late by"         | 0                 | most_lateness    | lateness_step
  rail        | "Rail length"     | shortest_rail     | longest_rail     | rail_step
  radius      | "Bend radius"     | tightest_radius   | widest_radius    | 100
  travel      | "Door movement"   | quickest_doors    | slowest_doors    | 100
  clearance   | "Gap needed"      | least_clearance   | most_clearance   | 50
  boarding    | "Boarding needed" | least_boarding    | most_boarding    | 1000
}

fn Setting.amount(self, design: Design) -> Int {
  match self {
    :interval => design.interval
    :late_by => design.late_by
    :rail => design.track.length
    :radius => design.layout.radius
    :travel => design.doors.travel
    :clearance => design.clearance
    :boarding => design.boarding_needed
  }
}

fn Setting.set(self, edit design: Design, amount: Int) {
  match self {
    :interval => design.interval = amount
    :late_by => design.late_by = amount
    :rail => design = design.with_rail(amount)
    :radius => design.layout.radius = amount
    :travel => design.doors.travel = amount
    :clearance => design.clearance = amount
    :boarding => design.boarding_needed = amount
  }
}

fn Setting.describe(self, amount: Int) -> Text {
  match self {
    :rail => rail_text(amount)
    :radius => radius_text(amount)
    :clearance => gap_text(amount)
    :interval | :late_by | :travel | :boarding => time_text(amount)
  }
}

// One's own cabin starts from the one that it replaces.
fn choose_model(name: Str) {
  own = Model.own(editor.station.body)
  chosen = models.stock.first_where(model => model.name == name) else own
  editor.apply(design => design.layout.model = chosen)
}

pub view Settings() {
  <section class="panel settings" aria-label="Settings">
    <h2>"Line and station"</h2>
    <Slider setting={:interval}/>
    <Slider setting={:late_by}/>
    <div class="setting">
      <label for="model">"Cabin"</label>
      <select id="model" value={editor.design.layout.model.name} on.change={choose_model(value)}>
        for model in models.stock key model.name {
          body = model.body()
          <option value={model.name}>
            "{body.seats} seats, {stock_size_text(body.length)} × {stock_size_text(body.width)}"
          </option>
        }
        <option value="own">"My own"</option>
      </select>
    </div>
    if editor.design.layout.model is :own(body) { <OwnCabin body={body}/> }
    <RailSlider/>
    <Slider setting={:radius}/>
    <Slider setting={:travel}/>
    <h2>"Your limits"</h2>
    <Slider setting={:clearance}/>
    <Slider setting={:boarding}/>
  </section>
}

// The rail stops at the shortest length that holds every handle.
view RailSlider() {
  // A drag goes on asking for too short a rail, and is only told once.
  var warned_in: Int? = none

  fn warn_if_too_short(wanted: Int) {
    if wanted >= editor.rail_length or @warned_in == editor.gestures_ended { return }
    @warned_in = editor.gestures_ended
    shortest = rail_text(editor.rail_length)
    toasts.show(
      "The rail can't be shorter than {shortest}. Move the handles nearest its ends first."
    )
  }

  <Slider setting={:rail} on.slide={warn_if_too_short(value)}/>
}

// The whole of a drag is one step to undo. After each move, `on.slide` gets what was asked for.
view Slider(setting: Setting, on.slide: Int) {
  // The gesture in which a pointer took hold. The browser drags on after Escape has ended that.
  var held_in: Int? = none
  live is_called_off = @held_in is some(gesture) and gesture != editor.gestures_ended
  live amount = setting.amount(editor.design)

  fn take_hold() {
    await finish_typing()
    @held_in = editor.gestures_ended
  }

  fn slide(wanted: Int) {
    if @is_called_off { return }
    editor.adjust(design => setting.set(edit design, wanted))
    on.slide(wanted)
  }

  fn let_go() {
    @held_in = none
    editor.settle()
  }

  fn interrupt() {
    if @held_in == editor.gestures_ended { editor.cancel() }
    @held_in = none
  }

  <div class="setting">
    <label for="setting-{setting.name}">{setting.label}</label>
    <input
      type="range"
      id="setting-{setting.name}"
      min={setting.least}
      max={setting.most}
      step={setting.step}
      value={@amount}
      aria-valuetext={setting.describe(@amount)}
      on.pointerdown={if event.button == 0 { await take_hold() }}
      on.input={slide(value)}
      on.change={let_go()}
      on.pointerup={let_go()}
      on.pointercancel={interrupt()}
    />
    <span class="amount">{setting.describe(@amount)}</span>
  </div>
}
