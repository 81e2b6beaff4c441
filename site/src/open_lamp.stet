// A plate with no secrets, under a lamp that stays on while it's tuned.
import ./badges { LookBadge, MotifBadge }
import ./dial { Dial }
import ./frames
import ./level
import ./plate { Plate }
import ./scene
import ./strobe { Flash, Rate }
import ./wheel { Wheel }
import ./wording

pub table Mode | label: Str {
  resting      | "At rest"
  spinning     | "Spinning"
  strobed      | "Lamp on"
}

// Where the controls stand.
pub data Setting { mode: Mode = :resting, rate: Rate = 24 }

pub fn lit_at(rate: Rate) -> Setting { Setting { mode: :strobed, rate } }

fn describe(shown: Plate, rate: Rate) -> Text {
  wording.picture_label(rate, shown.motifs(), band => shown.sighting(band, rate))
}

pub view OpenStage(shown: Plate, rates: List<Rate> = level.all_rates, edit setting: Setting) {
  <StageFrame rates={rates} setting={edit @setting}>
    view wheels(flash) {
      <OpenWheel shown={shown} setting={@setting} flash={flash}/>
    }
  </StageFrame>
}

// Counts the flashes for the wheels on it, and has the dial. Its children go below the dial, so
// that it stays put while they change.
pub view StageFrame(
  rates: List<Rate>,
  edit setting: Setting,
  wheels: view(Flash),
  children: view(),
) {
  var flash: Flash = 0

  task spin {
    run while @setting.mode != :resting

    await frames.play(next => @flash = next)
  }

  <div class="stage" id="stage">
    wheels(@flash)
    <OpenDial rates={rates} setting={edit @setting}/>
    children()
  </div>
}

pub view OpenWheel(shown: Plate, setting: Setting, flash: Flash) {
  live picture = match setting.mode {
    :resting => (scene.at_rest(shown), "The plate at rest")
    :spinning => (scene.spinning(shown, F64(flash)), "The plate, spinning too fast to see")
    :strobed => (scene.flashed(shown, setting.rate, flash), describe(shown, setting.rate))
  }

  <Wheel scene={@picture.0} label={@picture.1}/>
}

view OpenDial(rates: List<Rate>, edit setting: Setting) {
  <Dial rates={rates} rate={@setting.rate} on.tune={@setting = lit_at(value)}>
    <div class="segmented" role="group" aria-label="The wheel">
      for choice in Mode.all {
        <button aria-pressed={choice == @setting.mode} on.click={@setting.mode = choice}>
          {choice.label}
        </button>
      }
    </div>
  </Dial>
}

pub view Explanations(shown: Plate, setting: Setting) {
  <ul class="bands" aria-label="The bands, from the center out">
    for i, band in shown.bands key i {
      motion = shown.sighting(i, setting.rate).motion
      <li>
        <MotifBadge motif={band.motif} ware={shown.ware} band={i}/>
        <div>
          <strong>{wording.counted_band(band)}</strong>
          <small>
            "{wording.advance(band.count, shown.speed, setting.rate)} a flash, {wording.cause(motion.look)}"
          </small>
        </div>
        if setting.mode == :strobed { <LookBadge motion={motion}/> }
      </li>
    }
  </ul>
}
