// The plate at its true speed and at another, side by side under one lamp.
import ./open_lamp { OpenWheel, Setting, StageFrame }
import ./plate { Plate }
import ./settling
import ./strobe { Flash, Rate, Speed }
import ./wording

pub view PairedStage(
  plate: Plate,
  other: Speed,
  other_title: Str,
  rates: List<Rate>,
  edit setting: Setting,
) {
  live twin = Plate { ..plate, speed: other }

  <StageFrame rates={rates} setting={edit @setting}>
    view wheels(flash) {
      <div class="pair">
        <Labeled title="True speed" shown={plate} setting={@setting} flash={flash}/>
        <Labeled title={other_title} shown={@twin} setting={@setting} flash={flash}/>
      </div>
    }
    <Differences plate={plate} other={other} rate={@setting.rate}/>
  </StageFrame>
}

view Labeled(title: Str, shown: Plate, setting: Setting, flash: Flash) {
  <figure>
    <figcaption>"{title}: " <strong>"{shown.speed}"</strong></figcaption>
    <OpenWheel shown={shown} setting={setting} flash={flash}/>
  </figure>
}

view Differences(plate: Plate, other: Speed, rate: Rate) {
  differing = settling.telling_bands(plate, other, rate)
  motifs = wording.motif_names(differing.map(band => band.motif))

  <div class="pair differences" aria-live="polite">
    if differing.is_empty() {
      <p class="gist">"At {rate} flashes a second, the two look alike."</p>
    } else {
      <p class="gist">"At {rate} flashes a second, the {motifs} differ."</p>
      <p class="hint">{wording.motions(differing, plate.speed, rate)}</p>
      <p class="hint">{wording.motions(differing, other, rate)}</p>
    }
  </div>
}
