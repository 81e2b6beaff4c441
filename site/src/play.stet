// The game's screen.
import icons { Icon }
import widgets/dialog
import ./chart { Chart }
import ./counts { Counts }
import ./evidence
import ./game
import ./level { Level }
import ./notebook { Notebook }
import ./puzzle { Kind }
import ./reveal { Braking, Reveal }
import ./round { Round, stars_for, three_star_bursts, two_star_bursts }
import ./stage { BurstsLeft, Stage }
import ./stars { Stars }
import ./wording

pub view Play() {
  task deal_first_plate {
    run while game.current is none

    game.deal(:saucer, :ordinary, replacing: none)
  }

  round = game.current else return

  match evidence.stopped_plate(round) {
    none => <Investigation round={round}/>
    some(plate) if game.stop_wheel.running => <Braking plate={plate}/>
    some(plate) => <Reveal key={round} round={round} plate={plate}/>
  }
}

// play.css shows one set of switches. Moving a single set by `order` would leave it between the
// dial and the counts for a keyboard or a screen reader.
view Investigation(round: Round) {
  <div class="bench">
    <Stage round={round}/>
    <div class="desk">
      <div class="beside-wheel"><Levels round={round}/></div>
      <Counts round={round}/>
      <Chart round={round}/>
      <Brake round={round}/>
      <Notebook round={round} showing={game.shown_rate} on.watch={game.fire(value)}/>
      <div class="below-wheel"><Levels round={round}/></div>
    </div>
  </div>
}

fn confirm_leaving() -> Bool {
  detail = "Its notebook will be thrown away."
  await dialog.confirm("Leave this plate unsolved?", detail: detail, accept: "Leave it")
}

view Levels(round: Round) {
  action change_plate(level: Level, kind: Kind) {
    skip if running

    // Another tab may change `round` while the question is up.
    leaving = copy round
    if leaving.bursts.is_empty() or await confirm_leaving() {
      game.deal(level, kind, replacing: leaving)
    }
  }

  <div class="spread">
    <div class="segmented" role="group" aria-label="Level, from easy to hard">
      for level in Level.all {
        is_current = level == round.puzzle.level
        <button
          aria-pressed={is_current}
          on.click={if not is_current { change_plate(level, round.puzzle.kind()) }}
        >
          {level.title}
        </button>
      }
    </div>
    <button class="ghost small" on.click={change_plate(round.puzzle.level, round.puzzle.kind())}>
      <Icon name={icons.shuffle}/>"New plate"
    </button>
    <div class="segmented" role="group" aria-label="Kind of round">
      for kind in Kind.all {
        is_current = kind == round.puzzle.kind()
        <button
          aria-pressed={is_current}
          on.click={if not is_current { change_plate(round.puzzle.level, kind) }}
        >
          {kind.title}
        </button>
      }
    </div>
    <p class="hint briefing">{briefing(round.puzzle.kind(), round.puzzle.level)}</p>
  </div>
}

table briefing(kind: Kind, level: Level) -> Str {
  :appraisal | _        => "Prove this plate in three bursts for a gold seal. Its lamp has only eight rates."
  :ordinary  | :saucer  => "Pick a flash rate and fire a burst. This plate has just one moon, to get you started."
  :ordinary  | :tea     => "There's no lone mark now, so any standstill may be a false one."
  :ordinary  | :dinner  => "This wheel outruns the lamp, so every standstill is a false one."
  :ordinary  | :charger => "Five bands, a faster wheel, and a worn lamp with only eight rates left."
}

view Brake(round: Round) {
  <div class="brake">
    if round.is_appraisal() { <ProofNeeded round={round}/> } else { <StarsOnOffer round={round}/> }
    <button
      class.primary={round.is_answered()}
      disabled={not round.is_answered()}
      on.click={game.stop_wheel()}
    >
      "Stop the wheel"
    </button>
    if not round.is_answered() {
      <small class="hint">"Name every count and the speed first."</small>
    }
  </div>
}

view StarsOnOffer(round: Round) {
  <Stars earned={stars_for(round.bursts.size)}/>
  <p class="hint">
    <strong>{round.bursts.size.with_noun("burst", "bursts")}</strong>
    "Solve it within {three_star_bursts} for three stars, or {two_star_bursts} for two."
  </p>
}

// This mustn't say whether a rival is left, since that goes by counts that may not have shown.
view ProofNeeded(round: Round) {
  unseen = evidence.unseen_motifs(round)

  <p class="hint" aria-live="polite">
    <strong><BurstsLeft round={round}/></strong>
    "For proof, your bursts must show every band and rule out every other speed. "
    <span class="unseen" class.warning={not unseen.is_empty()}>
      if unseen.is_empty() {
        "Every band has shown."
      } else {
        "The {wording.motif_names(unseen)} haven't shown."
      }
    </span>
  </p>
}
