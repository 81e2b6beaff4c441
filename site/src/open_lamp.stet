// A plate with no secrets, under a lamp that stays on while it's tuned.
import ./badges { LookBadge, MotifBadge }
import ./dial { Dial }
import ./frames
import ./level
import ./plate { Plate }
import ./scene
import ./strobe { Flash, Rate }
import ./wheel { Wheel }
import ./wording

pub table Mode | label: Str {
  resting      | "At rest"
  spinning     | "Spinning"
  strobed      | "Lamp on"
}

pub data Lamp { mode: Mode = :resting, rate: Rate = 24 }

pub fn lit_at(rate: Rate) -> Lamp { Lamp { mode: :strobed, rate } }

fn describe(shown: Plate, rate: Rate) -> Text {
  wording.picture_label(rate, shown.motifs(), band => shown.sighting(band, rate))
}

pub view OpenStage(shown: Plate, rates: List<Rate> = level.all_rates, edit lamp: Lamp) {
  var flash: Flash = 0

  task spin {
    run while @lamp.mode != :resting

    await frames.play(next => @flash = next)
  }

  <div class="stage" id="stage">
    <OpenWheel shown={shown} lamp={@lamp} flash={@flash}/>
    <OpenDial rates={rates} lamp={edit @lamp}/>
  </div>
}

pub view OpenWheel(shown: Plate, lamp: Lamp, flash: Flash) {
  live picture = match lamp.mode {
    :resting => (scene.at_rest(shown), "The plate at rest")
    :spinning => (scene.spinning(shown, F64(flash)), "The plate, spinning too fast to see")
    :strobed => (scene.flashed(shown, lamp.rate, flash), describe(shown, lamp.rate))
  }

  <Wheel scene={@picture.0} label={@picture.1}/>
}

pub view OpenDial(rates: List<Rate>, edit lamp: Lamp) {
  <Dial rates={rates} rate={@lamp.rate} on.tune={@lamp = lit_at(value)}>
    <div class="segmented" role="group" aria-label="The wheel">
      for choice in Mode.all {
        <button aria-pressed={choice == @lamp.mode} on.click={@lamp.mode = choice}>
          {choice.label}
        </button>
      }
    </div>
  </Dial>
}

pub view Explanations(shown: Plate, lamp: Lamp) {
  <ul class="bands" aria-label="The bands, from the center out">
    for i, band in shown.bands key i {
      motion = shown.sighting(i, lamp.rate).motion
      <li>
        <MotifBadge motif={band.motif} ware={shown.ware} band={i}/>
        <div>
          <strong>{wording.counted_band(band)}</strong>
          <small>
            "{wording.advance(band.count, shown.speed, lamp.rate)} a flash, {wording.cause(motion.look)}"
          </small>
        </div>
        if lamp.mode == :strobed { <LookBadge motion={motion}/> }
      </li>
    }
  </ul>
}
