// The game's wheel and lamp.
import icons { Icon }
import ./dial { Dial }
import ./evidence
import ./game
import ./round { Round, appraisal_bursts }
import ./frames
import ./strobe { Flash, Rate }
import ./wheel { Wheel }
import ./wording

pub view Stage(round: Round) {
  <div class="stage" id="stage">
    if game.shown_rate is some(rate) {
      <Burst round={round} rate={rate}/>
    } else {
      <Spinning round={round}/>
    }
    <Dial
      rates={round.puzzle.rates()}
      rate={game.tuned_rate}
      tried={round.bursts}
      on.tune={game.tune(value)}
    >
      if round.is_appraisal() { <span class="hint"><BurstsLeft round={round}/></span> }
      is_fired = round.bursts.has(game.tuned_rate)
      is_left = round.rates_left().has(game.tuned_rate)
      <button
        class="primary fire"
        disabled={not is_fired and not is_left}
        on.click={game.fire(game.tuned_rate)}
      >
        <Icon name={icons.zap}/>
        if is_fired { "Watch again" } else if is_left { "Fire a burst" } else { "No bursts left" }
      </button>
    </Dial>
  </div>
}

pub view BurstsLeft(round: Round) {
  "{(appraisal_bursts - round.bursts.size).with_noun("burst", "bursts")} left"
}

view Spinning(round: Round) {
  var swirl: Flash = 0

  task spin {
    if not frames.prefers_stillness() { await frames.play(next => @swirl = next) }
  }

  <p class="caption"><strong>"Lamp off"</strong>"Too fast to see"</p>
  <Wheel scene={evidence.picture(round, none, @swirl)} label="The plate, spinning too fast to see"/>
}

view Burst(round: Round, rate: Rate) {
  <p class="caption">
    <strong>"Burst at {rate}"</strong>
    if game.fire.running { "In slow motion" } else { "Last flash, held" }
  </p>
  <Wheel
    scene={evidence.picture(round, rate, game.flash).with_pins(round.counts)}
    label={wording.picture_label(
      rate,
      round.puzzle.motifs(),
      band => evidence.sighting(round, band, rate),
    )}
  />
}
