// The game's wheel and lamp.
import icons { Icon }
import ./dial { Dial }
import ./game
import ./round { Round }
import ./frames
import ./plate { Plate }
import ./scene
import ./strobe { Rate }
import ./wheel { Wheel }
import ./wording

pub view Stage(round: Round) {
  <div class="stage" id="stage">
    if game.shown_rate is some(rate) {
      <Burst round={round} rate={rate}/>
    } else {
      <Spinning plate={round.puzzle.plate}/>
    }
    <Dial
      rates={round.puzzle.level.rates()}
      rate={game.tuned_rate}
      tried={round.bursts}
      on.tune={game.tune(value)}
    >
      <button class="primary fire" on.click={game.fire(game.tuned_rate)}>
        <Icon name={icons.zap}/>
        if round.bursts.has(game.tuned_rate) { "Watch again" } else { "Fire a burst" }
      </button>
    </Dial>
  </div>
}

view Spinning(plate: Plate) {
  var swirl = 0.0

  task spin {
    if not frames.prefers_stillness() { await frames.play(next => @swirl = F64(next)) }
  }

  <p class="caption"><strong>"Lamp off"</strong>"Too fast to see"</p>
  <Wheel scene={scene.spinning(plate, @swirl)} label="The plate, spinning too fast to see"/>
}

view Burst(round: Round, rate: Rate) {
  plate = round.puzzle.plate

  <p class="caption">
    <strong>"Burst at {rate}"</strong>
    if game.fire.running { "In slow motion" } else { "Last flash, held" }
  </p>
  <Wheel
    scene={scene.flashed(plate, rate, game.flash).with_pins(round.counts)}
    label={wording.burst(plate, rate)}
  />
}
