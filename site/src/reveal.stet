// The end of a round: the wheel runs down, and the answer is checked against the plate.
import icons { Icon }
import ./badges { MotifBadge }
import ./debrief { Debrief }
import ./frames
import ./game
import ./hindsight { Comparison }
import ./level { Level, all_rates }
import ./notebook { Notebook }
import ./open_lamp { Explanations, OpenStage, Setting }
import ./paired_stage { PairedStage }
import ./plate { Plate }
import ./round { Round, stars_for }
import ./scene
import ./stars { Seal, Stars }
import ./wheel { Wheel }
import ./wording

pub view Braking(plate: Plate) {
  <div class="bench">
    <div class="stage" id="stage">
      <Wheel scene={scene.slowing(plate, game.braked)} label="The plate, slowing down"/>
    </div>
    <div class="desk"><h2 class="muted">"The wheel runs down…"</h2></div>
  </div>
}

pub view Reveal(round: Round, plate: Plate) {
  live comparison = hindsight.comparison(round, plate)
  var setting = opening_setting(round, @comparison)

  <div class="bench" class.comparing={@comparison is not none}>
    <StoppedStage round={round} plate={plate} comparison={@comparison} setting={edit @setting}/>
    <div class="desk">
      <Verdict round={round}/>
      <Marks round={round} plate={plate}/>
      <Debrief round={round} plate={plate}/>
      <NextRound round={round}/>
      <Commentary plate={plate} setting={@setting} is_paired={@comparison is not none}/>
      if not round.bursts.is_empty() {
        <Notebook
          round={round}
          showing={if @setting.mode == :strobed { @setting.rate } else { none }}
          on.watch={@setting = open_lamp.lit_at(value)}
        />
      }
    </div>
  </div>
}

fn opening_setting(round: Round, comparison: Comparison?) -> Setting {
  match comparison {
    some(compared) if frames.prefers_stillness() => Setting { rate: compared.rate }
    some(compared) => open_lamp.lit_at(compared.rate)
    none if round.is_appraisal() => Setting { rate: round.puzzle.rates()[0] }
    none => Setting {}
  }
}

view StoppedStage(round: Round, plate: Plate, comparison: Comparison?, edit setting: Setting) {
  live rates = if round.is_appraisal() { round.puzzle.rates() } else { all_rates }

  if comparison is some(compared) {
    <PairedStage
      plate={plate}
      other={compared.speed}
      other_title={if round.speed == compared.speed { "Your answer" } else { "Rival" }}
      rates={@rates}
      setting={edit @setting}
    />
  } else {
    <OpenStage shown={plate} rates={@rates} setting={edit @setting}/>
  }
}

view NextRound(round: Round) {
  live can_respin = round.can_respin()

  fn deal(level: Level) { game.deal(level, round.puzzle.kind(), replacing: copy round) }

  <div class="row">
    <button class="primary" on.click={deal(round.puzzle.level)}>"Spin another"</button>
    <button disabled={not @can_respin} on.click={game.respin(copy round)}>
      "Respin this plate"
    </button>
    if round.is_won() and round.puzzle.level.next() is some(harder) {
      <button on.click={deal(harder)}>"Move up to a {harder.title.lower_ascii()}"</button>
    }
  </div>
  if not @can_respin {
    <p class="hint">"This plate can't be respun, since its lamp suits it at no other speed."</p>
  }
}

view Commentary(plate: Plate, setting: Setting, is_paired: Bool) {
  if setting.mode == :strobed {
    if is_paired { <h3>"At the true speed"</h3> }
    <Explanations shown={plate} setting={setting}/>
  } else {
    <p class="hint">"The lamp is free now. Turn its dial to see why each band looked as it did."</p>
  }
}

view Verdict(round: Round) {
  bursts = round.bursts.size

  <div class="spread verdict">
    <h2 tabindex="-1" autofocus>
      if not round.is_right() {
        "The lamp fooled you"
      } else if not round.is_won() {
        "Right, but not proved"
      } else if round.is_appraisal() {
        "Proved"
      } else {
        "Solved in {bursts.with_noun("burst", "bursts")}"
      }
    </h2>
    if round.is_won() {
      if round.is_appraisal() { <Seal/> } else { <Stars earned={stars_for(bursts)}/> }
    }
  </div>
}

view Marks(round: Round, plate: Plate) {
  <ul class="bands marks" aria-label="Your answer, checked">
    <Mark
      truth="{plate.speed} turns a second"
      named={round.speed}
      is_right={round.speed == plate.speed}
    >
      <span class="gauge"><Icon name={icons.gauge}/></span>
    </Mark>
    for i, band in plate.bands key i {
      <Mark
        truth={wording.counted_band(band)}
        named={round.counts[i]}
        is_right={round.counts[i] == band.count}
      >
        <MotifBadge motif={band.motif} ware={plate.ware} band={i}/>
      </Mark>
    }
  </ul>
}

view Mark(truth: Str, named: Int?, is_right: Bool, children: view()) {
  <li>
    children()
    <div><strong>{truth}</strong></div>
    if is_right {
      <span class="success"><Icon name={icons.check}/>" Right"</span>
    } else if named is some(number) {
      <span class="danger"><Icon name={icons.x}/>" You said {number}"</span>
    }
  </li>
}
