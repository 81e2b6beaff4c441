import icons { Icon }
import ./strobe { Rate }

// The lamp's tuner, which has one notch for each of `rates`. Its children go beside the readout.
pub view Dial(
  rates: List<Rate>,
  rate: Rate,
  tried: List<Rate> = [],
  on.tune: Rate,
  children: view(),
) {
  live notch = rates.find(rate) else 0

  fn turn_to(wanted: Int) {
    if rates.get(wanted) is some(tuned) { on.tune(tuned) }
  }

  <div class="dial">
    <div class="controls">
      <div class="tuner">
        <button class="icon" aria-label="Slower flashes" on.click={turn_to(@notch - 1)}>
          <Icon name={icons.minus}/>
        </button>
        <p class="readout"><strong>"{rate}"</strong>" flashes a second"</p>
        <button class="icon" aria-label="Faster flashes" on.click={turn_to(@notch + 1)}>
          <Icon name={icons.plus}/>
        </button>
      </div>
      children()
    </div>
    <input
      type="range"
      aria-label="Flash rate"
      aria-valuetext="{rate} flashes a second"
      min="0"
      max={rates.size - 1}
      value={@notch}
      on.input={turn_to(value)}
    />
    <div class="notches" class.crowded={rates.size > 12} aria-hidden="true">
      for each in rates {
        <span class.tried={tried.has(each)} class.tuned={each == rate}>"{each}"</span>
      }
    </div>
  </div>
}
