// The plate at its true speed and at another, side by side under one lamp.
import ./frames
import ./open_lamp { Lamp, OpenDial, OpenWheel }
import ./plate { Plate }
import ./strobe { Flash, Rate, Speed }
import ./wording

pub view PairedStage(
  plate: Plate,
  other: Speed,
  other_title: Str,
  rates: List<Rate>,
  edit lamp: Lamp,
) {
  var flash: Flash = 0

  task spin {
    run while @lamp.mode != :resting

    await frames.play(next => @flash = next)
  }

  <div class="stage" id="stage">
    <div class="pair">
      <Labeled title="True speed" shown={plate} lamp={@lamp} flash={@flash}/>
      <Labeled
        title={other_title}
        shown={Plate { ..plate, speed: other }}
        lamp={@lamp}
        flash={@flash}
      />
    </div>
    // The words go below the dial, so that it stays put while they change.
    <OpenDial rates={rates} lamp={edit @lamp}/>
    <Differences plate={plate} other={other} rate={@lamp.rate}/>
  </div>
}

view Labeled(title: Str, shown: Plate, lamp: Lamp, flash: Flash) {
  <figure>
    <figcaption>"{title}: " <strong>"{shown.speed}"</strong></figcaption>
    <OpenWheel shown={shown} lamp={lamp} flash={flash}/>
  </figure>
}

view Differences(plate: Plate, other: Speed, rate: Rate) {
  differing = plate.bands.filter(band => {
    strobe.motion(band.count, plate.speed, rate) != strobe.motion(band.count, other, rate)
  })

  <div class="pair differences" aria-live="polite">
    if differing.is_empty() {
      <p class="gist">"At {rate} flashes a second, the two look alike."</p>
    } else {
      <p class="gist">
        "At {rate} flashes a second, the {wording.motif_names(differing.map(band => band.motif))} differ."
      </p>
      <p class="hint">{wording.motions(differing, plate.speed, rate)}</p>
      <p class="hint">{wording.motions(differing, other, rate)}</p>
    }
  </div>
}
