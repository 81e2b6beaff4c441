// The level's speeds, from which the player names one.
import ./clues { Advice, Clue }
import ./evidence
import ./game
import ./puzzle { Kind }
import ./round { Round }
import ./strobe { Speed }
import ./wording

// With more speeds left than this, a forecast would be too long to take in.
const most_speeds_forecast = 10

pub view Chart(round: Round) {
  live speeds = round.puzzle.level.speeds()
  live known: List<Clue> = if game.is_helped { clues.gather(round) } else { [] }
  live possible = clues.possible_speeds(round.puzzle.level, @known)

  <section class="step">
    <div class="spread">
      <h3>"Name the speed " <small class="hint">"in turns a second"</small></h3>
      <label class="hint">
        <input
          type="checkbox"
          role="switch"
          checked={game.is_helped}
          on.change={game.set_helped(checked)}
        />
        "Cross out for me"
      </label>
    </div>
    <div class="chart" class.large={@speeds.size > 40} role="radiogroup" aria-label="Speeds">
      for speed in @speeds {
        <Cell speed={speed} is_possible={@possible.has(speed)} is_named={round.speed == speed}/>
      }
    </div>
    <div class="reasoning hint" aria-live="polite">
      if not game.is_helped {
        <p>
          "A band freezes when its count × the speed is a multiple of the flash rate. "
          "A crawl's pace is how far that is from the nearest multiple."
        </p>
      } else if round.bursts.is_empty() {
        <p>"Fire a burst and count a band. Speeds that don't fit will be crossed out."</p>
      } else if @known.is_empty() and round.rates_left().is_empty() {
        <p><Tip advice={:out_of_bursts} round={round}/></p>
      } else if @known.is_empty() {
        <p>"Now count a band that you can see. If they're all a blur, try another rate."</p>
      } else {
        <Standing possible={@possible} round={round}/>
        if round.speed is some(speed) {
          <Objection speed={speed} known={@known} round={round}/>
        }
      }
    </div>
  </section>
}

view Cell(speed: Speed, is_possible: Bool, is_named: Bool) {
  <label class.possible={is_possible}>
    <input
      type="radio"
      name="speed"
      aria-label={if is_possible { "Speed {speed}" } else { "Speed {speed}, crossed out" }}
      checked={is_named}
      on.change={game.name_speed(speed)}
    />
    "{speed}"
  </label>
}

table words_for(advice: Advice, kind: Kind) -> Str {
  :divide_speed  | _          => "To see a band that's still a blur, try a rate that divides the speed."
  :check_counts  | _          => "But one of your bursts would then have frozen every band, so check your counts."
  :keep_trying   | :ordinary  => "No rate of this lamp divides it, so a band that's still a blur may take a few tries."
  :keep_trying   | :appraisal => "No rate of this lamp divides it, so none is sure to freeze a band that's still a blur."
  :turn_dial     | _          => "Turn the dial."
  :count_again   | _          => "Nor can they at any other rate, so count another band, or check your counts."
  :out_of_bursts | _          => "No bursts are left, so count what they showed and give your best answer."
}

view Tip(advice: Advice, round: Round) { {words_for(advice, round.puzzle.kind())} }

view Standing(possible: List<Speed>, round: Round) {
  <p>
    match possible.size {
      0 => <span class="danger">
        "No speed fits, so a count is wrong. Was a pale band doubled or tripled?"
      </span>
      1 if not evidence.unseen_motifs(round).is_empty() => {
        "If your counts are right, only {possible[0]} fits. "
        <Tip advice={clues.advice_on_blur(round, possible[0])} round={round}/>
      }
      1 => "If your counts are right, only {possible[0]} fits."
      size if round.rates_left().is_empty() => {
        "{size} speeds fit. "
        <Tip advice={:out_of_bursts} round={round}/>
      }
      size
        if size
          > most_speeds_forecast => "{size} speeds fit. Count another band, or try another rate."
      else => <Forecast possible={possible} round={round}/>
    }
  </p>
}

// Helps to choose the next rate, by showing which of the speeds left it would tell apart.
view Forecast(possible: List<Speed>, round: Round) {
  groups = clues.lookalikes(possible, round.counts, game.tuned_rate)

  "{possible.size} speeds fit. "
  if groups.size == 1 {
    "At {game.tuned_rate} the bands you've counted can't tell them apart. "
    <Tip advice={clues.advice_on_tie(round.rates_left(), possible, round.counts)} round={round}/>
  } else {
    "A burst at {game.tuned_rate} would sort them into"
    for i, group in groups key i {
      " " <span class="group">{group.map(speed => "{speed}").join(", ")}</span>
    }
  }
}

view Objection(speed: Speed, known: List<Clue>, round: Round) {
  clue = known.first_where(each => not each.allows(speed)) else return
  motifs = round.puzzle.motifs()[clue.band].plural.lower_ascii()
  expected = strobe.motion(clue.count, speed, clue.rate)

  <p class="warning">
    "Why not {speed}? In the burst at {clue.rate}, "
    if expected.look == clue.seen.look and clue.seen.pace is some(pace) {
      "the {motifs} would have {wording.past_tense(expected)}, not {pace}."
    } else {
      "a band of {clue.count} would have {wording.past_tense(expected)}, "
      "but the {motifs} had {wording.past_tense(clue.seen)}."
    }
  </p>
}
