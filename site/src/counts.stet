// Where the player writes down how many motifs each band has.
import ./badges { LookBadge, MotifBadge }
import ./evidence
import ./game
import ./round { Round }
import ./strobe { Count, Look, max_count }

pub view Counts(round: Round) {
  <section class="step">
    <div class="spread">
      <h3>"Count each band"</h3>
      <p class="hint">"Your count is pinned on the plate, to compare."</p>
    </div>
    <ul>
      for band in 0..round.counts.size { <BandCard round={round} band={band}/> }
    </ul>
  </section>
}

table advice(look: Look) -> Str {
  :frozen or :forward or :backward => "count them all"
  :doubled                         => "halve them"
  :tripled                         => "take a third"
  :blurred                         => "can't count"
}

view BandCard(round: Round, band: Size) {
  motif = round.puzzle.motifs()[band]
  name = motif.plural

  <li class="band-card">
    <strong><MotifBadge motif={motif} ware={round.puzzle.ware()} band={band}/>{name}</strong>
    <select
      aria-label="Count of {name.lower_ascii()}"
      value="{round.counts[band] else 0}"
      on.change={game.name_count(band, Count.of(value.to_int() else 0))}
    >
      <option value="0">"?"</option>
      for count in 1..=max_count { <option value="{count}">"{count}"</option> }
    </select>
    if game.shown_rate is some(rate) and evidence.sighting(round, band, rate) is some(seen) {
      <p><LookBadge motion={seen.motion}/><small>{advice(seen.motion.look)}</small></p>
    } else {
      <p><small>"not seen yet"</small></p>
    }
  </li>
}
