// The plan, with the controls for its clock.
import icons { Icon }
import ../editor
import ../playback
import ./plan { Plan }

pub view Preview() {
  live stream = playback.stream
  live interval = editor.design.interval
  live tally = @stream.tally(editor.report.motion)

  <section class="panel preview" id="preview" aria-label="Preview">
    <Plan/>
    <div class="transport">
      <button
        class="primary icon"
        aria-label={if playback.is_playing { "Pause" } else { "Play" }}
        on.click={playback.toggle()}
      >
        <Icon name={if playback.is_playing { icons.pause } else { icons.play }}/>
      </button>
      <button
        class="ghost icon"
        aria-label="Restart from empty"
        data-tip="Restart from empty"
        on.click={playback.restart()}
      >
        <Icon name={icons.rotate_ccw}/>
      </button>
      <input
        type="range"
        aria-label="Moment within the interval"
        min="0"
        max={@interval - 10}
        step="10"
        value={@stream.now % @interval}
        on.pointerdown={playback.scrub(@stream.now % @interval)}
        on.input={playback.scrub(value)}
      />
      <div class="segmented" role="group" aria-label="Playback speed">
        for rate in playback.rates {
          <button
            class="small"
            aria-pressed={rate == playback.rate}
            on.click={playback.set_rate(rate)}
          >
            "{rate}×"
          </button>
        }
      </div>
      <p class="tally">
        <b>{@tally.arrived}</b>
        " arrived = "
        <b>{@tally.inside}</b>
        " inside + "
        <b>{@tally.left}</b>
        " left"
      </p>
    </div>
  </section>
}
