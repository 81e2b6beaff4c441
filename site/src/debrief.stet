// Says what a stopped round's bursts did and didn't prove, and what misled the player.
import ./evidence
import ./hindsight
import ./plate { Plate }
import ./round { Round }
import ./settling
import ./wording

pub view Debrief(round: Round, plate: Plate) {
  <section class="step debrief">
    <h3>"Debrief"</h3>
    if settling.settles(round.puzzle.level, plate, round.bursts) {
      <p>"Your bursts settled the plate: every band showed, and no other speed fits."</p>
    } else {
      <Unsettled round={round} plate={plate}/>
    }
    for i, band in plate.bands key i {
      named = round.counts[i] else continue
      rate = hindsight.misleading_burst(plate, round.bursts, i, named) else continue
      <p>
        "The burst at {rate} {wording.past_tense(plate.sighting(i, rate).motion)} "
        "the {wording.counted_band(band)} to {named}."
      </p>
    }
  </section>
}

view Unsettled(round: Round, plate: Plate) {
  unseen = evidence.unseen_motifs(round)

  <p>
    "Your bursts didn't settle the plate. "
    {wording.rivals(settling.rivals(round.puzzle.level, plate, round.bursts))}
    if not unseen.is_empty() { " The {wording.motif_names(unseen)} never showed." }
  </p>
  if round.is_appraisal() and hindsight.better_way(round, plate) is some(way) {
    <p>"A better way: fire at " <strong>"{wording.firing_order(way.kept, way.added)}."</strong></p>
  }
}
