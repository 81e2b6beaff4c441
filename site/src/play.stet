// The game's screen.
import icons { Icon }
import widgets/dialog
import ./chart { Chart }
import ./counts { Counts }
import ./game
import ./level { Level }
import ./notebook { Notebook }
import ./round { Round }
import ./stage { Stage }

pub view Play() {
  task deal_first_plate {
    run while game.current is none

    game.deal(:saucer)
  }

  round = game.current else return

  <div class="bench">
    <Stage round={round}/>
    <div class="desk">
      <Levels round={round}/>
      <Counts round={round}/>
      <Chart round={round}/>
      <Notebook round={round}/>
    </div>
  </div>
}

view Levels(round: Round) {
  action change_plate(level: Level) {
    skip if running

    if not round.bursts.is_empty() and not round.is_stopped {
      detail = "Its notebook will be thrown away."
      if not await dialog.confirm(
        "Leave this plate unsolved?",
        detail: detail,
        accept: "Leave it",
      ) {
        return
      }
    }

    game.deal(level)
  }

  <div class="spread">
    <div class="segmented" role="group" aria-label="Level, from easy to hard">
      for level in Level.all {
        is_current = level == round.puzzle.level
        <button aria-pressed={is_current} on.click={if not is_current { change_plate(level) }}>
          {level.title}
        </button>
      }
    </div>
    <button class="ghost small" on.click={change_plate(round.puzzle.level)}>
      <Icon name={icons.shuffle}/>"New plate"
    </button>
  </div>
}
