// The level's speeds, from which the player names one.
import ./advice
import ./clues { Clue }
import ./game
import ./round { Round }
import ./strobe { Speed }
import ./wording

pub view Chart(round: Round) {
  live speeds = round.puzzle.level.speeds()
  live known: List<Clue> = if game.is_helped { clues.gather(round) } else { [] }
  live possible = clues.possible_speeds(round.puzzle.level, @known)

  <section class="step">
    <div class="spread">
      <h3>"Name the speed " <small class="hint">"in turns a second"</small></h3>
      <label class="hint">
        <input
          type="checkbox"
          role="switch"
          checked={game.is_helped}
          on.change={game.set_helped(checked)}
        />
        "Cross out for me"
      </label>
    </div>
    <div class="chart" class.large={@speeds.size > 40} role="radiogroup" aria-label="Speeds">
      for speed in @speeds {
        <Cell speed={speed} is_possible={@possible.has(speed)} is_named={round.speed == speed}/>
      }
    </div>
    <div class="reasoning hint" aria-live="polite">
      <Advice round={round} known={@known} possible={@possible}/>
      if round.speed is some(speed) {
        <Objection speed={speed} known={@known} round={round}/>
      }
    </div>
  </section>
}

view Cell(speed: Speed, is_possible: Bool, is_named: Bool) {
  <label class.possible={is_possible}>
    <input
      type="radio"
      name="speed"
      aria-label={if is_possible { "Speed {speed}" } else { "Speed {speed}, crossed out" }}
      checked={is_named}
      on.change={game.name_speed(speed)}
    />
    "{speed}"
  </label>
}

view Advice(round: Round, known: List<Clue>, possible: List<Speed>) {
  chosen = advice.choose(round, game.is_helped, known, possible, game.tuned_rate)
  words = advice.words(chosen, round.puzzle.kind(), game.tuned_rate)

  <p>
    {advice.standing(known, possible)}
    <span class.danger={chosen == :miscounted}>{words}</span>
    if chosen is :forecast(groups) {
      for i, group in groups key i {
        " " <span class="group">{group.map(speed => "{speed}").join(", ")}</span>
      }
    }
  </p>
}

// Says which burst crossed out the speed that the player named, if any did.
view Objection(speed: Speed, known: List<Clue>, round: Round) {
  clue = known.first_where(each => not each.allows(speed)) else return
  motifs = round.puzzle.motifs()[clue.band].plural.lower_ascii()
  expected = strobe.motion(clue.count, speed, clue.rate)

  <p class="warning">
    "Why not {speed}? In the burst at {clue.rate}, "
    if expected.look == clue.seen.look and clue.seen.pace is some(pace) {
      "the {motifs} would have {wording.past_tense(expected)}, not {pace}."
    } else {
      "a band of {clue.count} would have {wording.past_tense(expected)}, "
      "but the {motifs} had {wording.past_tense(clue.seen)}."
    }
  </p>
}
