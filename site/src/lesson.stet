// The first screen: a plate with no secrets, under a lamp that stays on while it's tuned.
import ./badges { LookBadge, MotifBadge }
import ./dial { Dial }
import ./frames
import ./level
import ./plate { Band, Plate }
import ./scene
import ./strobe { Flash, Rate }
import ./wheel { Wheel }
import ./wording

// At a movie's 24 flashes a second, no two of these bands look alike.
const sample = Plate {
  speed: 34,
  bands: [
    Band { motif: :blossom, count: 3 },
    Band { motif: :fish, count: 5 },
    Band { motif: :moth, count: 6 },
    Band { motif: :swallow, count: 7 },
    Band { motif: :tulip, count: 12 },
  ],
}

table Mode | label: Str {
  resting  | "At rest"
  spinning | "Spinning"
  strobed  | "Lamp on"
}

table Experiment | rate: Rate | label: Str {
  matched        | 34         | "Match the wheel"
  halved         | 17         | "A false standstill"
  reversed       | 35         | "Run it backward"
  movie          | 24         | "A movie camera"
}

var mode = if frames.prefers_stillness() { Mode.resting } else { Mode.strobed }
var rate = Experiment.movie.rate

fn tune(to: Rate) {
  @rate = to
  @mode = :strobed
}

pub view Lesson(on.play) {
  <div class="bench">
    <Stage/>
    <section class="desk lesson">
      <h2>"Why do wheels turn backward in movies?"</h2>
      <p>
        "This plate turns clockwise " <strong>"{sample.speed} times a second"</strong>
        ", and you only see it when the lamp flashes. The gap from one motif to the next is a "
        <strong>"repeat"</strong>
        ". A band that moves a whole number of repeats in the dark seems not to have moved at all. "
        "One that falls just short seems to crawl backward."
      </p>
      <Explanations/>
      <div class="experiments" role="group" aria-label="Things to try">
        for experiment in Experiment.all {
          <button
            class="small"
            aria-pressed={@mode == :strobed and @rate == experiment.rate}
            on.click={tune(experiment.rate)}
          >
            {experiment.label}
          </button>
        }
      </div>
      <div class="invitation">
        <p>
          "The next plate is a secret. Can you name its speed and its pattern from a few short bursts?"
        </p>
        <button class="primary" on.click={on.play()}>"Spin a mystery plate"</button>
      </div>
    </section>
  </div>
}

view Stage() {
  var flash: Flash = 0

  live picture = match @mode {
    :resting => (scene.at_rest(sample), "The plate at rest")
    :spinning => (scene.spinning(sample, F64(@flash)), "The plate, spinning too fast to see")
    :strobed => (scene.flashed(sample, @rate, @flash), wording.burst(sample, @rate))
  }

  task spin {
    run while @mode != :resting

    await frames.play(next => @flash = next)
  }

  <div class="stage">
    <Wheel scene={@picture.0} label={@picture.1}/>
    <Dial rates={level.all_rates} rate={@rate} on.tune={tune(value)}>
      <div class="segmented" role="group" aria-label="The wheel">
        for choice in Mode.all {
          <button aria-pressed={choice == @mode} on.click={@mode = choice}>{choice.label}</button>
        }
      </div>
    </Dial>
  </div>
}

view Explanations() {
  <ul class="bands" aria-label="The bands, from the center out">
    for i, band in sample.bands key i {
      look = sample.sighting(i, @rate).look
      <li>
        <MotifBadge plate={sample} band={i}/>
        <div>
          <strong>"{band.count} {band.motif.plural.lower_ascii()}"</strong>
          <small>
            "{wording.advance(band.count, sample.speed, @rate)} a flash, {wording.cause(look)}"
          </small>
        </div>
        if @mode == :strobed { <LookBadge look={look}/> }
      </li>
    }
  </ul>
}
