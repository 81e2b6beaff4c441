// The first screen, which explains the trick on a plate whose speed and counts are known.
import ./frames
import ./open_lamp { Explanations, OpenStage, Setting }
import ./plate { Band, Plate }
import ./strobe { Rate }
import ./wording

// At a movie's 24 flashes a second, no two of these bands look alike.
const sample = Plate {
  speed: 34,
  bands: [
    Band { motif: :blossom, count: 3 },
    Band { motif: :fish, count: 5 },
    Band { motif: :moth, count: 6 },
    Band { motif: :swallow, count: 7 },
    Band { motif: :tulip, count: 12 },
  ],
}

table Experiment | rate: Rate | label: Str {
  matched        | 34         | "Match the wheel"
  halved         | 17         | "A false standstill"
  reversed       | 35         | "Run it backward"
  movie          | 24         | "A movie camera"
}

var setting = Setting {
  mode: if frames.prefers_stillness() { :resting } else { :strobed },
  rate: Experiment.movie.rate,
}

pub view Lesson(on.play) {
  <div class="bench">
    <OpenStage shown={sample} setting={edit @setting}/>
    <section class="desk lesson">
      <h2>"Why do wheels turn backward in movies?"</h2>
      <p>
        "This plate turns clockwise " <strong>"{sample.speed} times a second"</strong>
        ", and you only see it when the lamp flashes. The gap from one motif to the next is a "
        <strong>"repeat"</strong>
        ". A band that moves a whole number of repeats in the dark seems not to have moved at all. "
        "One that falls just short seems to crawl backward."
      </p>
      <Explanations shown={sample} setting={@setting}/>
      <div class="experiments" role="group" aria-label="Things to try">
        for experiment in Experiment.all {
          <button
            class="small"
            aria-pressed={@setting == open_lamp.lit_at(experiment.rate)}
            on.click={@setting = open_lamp.lit_at(experiment.rate)}
          >
            {experiment.label}
          </button>
        }
      </div>
      <PaceLesson/>
      <div class="invitation">
        <p>
          "The next plate is a secret. Can you name its speed and its pattern from a few short bursts?"
        </p>
        <button class="primary" on.click={on.play()}>"Spin a mystery plate"</button>
      </div>
    </section>
  </div>
}

view PaceLesson() {
  sums = sample.bands.filter_map(band => wording.pace_sum(band, sample.speed, @setting.rate))

  <p>
    "A crawl's " <strong>"pace"</strong>
    " is how many repeats it drifts in a second, shown here in slow motion. It's the distance from "
    "count × speed to the nearest multiple of the flash rate, so it narrows down the speed."
  </p>
  <div class="sums hint">
    for sum in sums { <p>{sum}</p> }
    if sums.is_empty() {
      <p>"No band crawls at {@setting.rate}. Turn the dial to see a pace."</p>
    }
  </div>
}
