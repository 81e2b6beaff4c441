// The plates that the player has solved, newest first.
import extra/data_table/pagination
import ./game
import ./progress { Trophy }
import ./scene
import ./stars { Seal, Stars }
import ./wheel { Wheel }
import ./wording

const plates_a_page = 12

pub view Cabinet(on.play) {
  var wanted_page = 1
  live pages = game.trophies.size.ceil_div(plates_a_page)
  live page_number = min(@wanted_page, max(@pages, 1))  // The saved plates may have been erased.
  live newest_first = game.trophies.reversed()
  live star_count = game.trophies.sum(trophy => trophy.stars())

  <section class="desk">
    <div class="spread">
      <h2>"Your cabinet"</h2>
      <p class="muted totals">
        "{game.trophies.size.with_noun("plate", "plates")}, {@star_count.with_noun("star", "stars")}, "
        {game.seal_count.with_noun("seal", "seals")}
      </p>
    </div>
    if game.trophies.is_empty() {
      <div class="invitation">
        <p>"The shelves are bare. Each plate that you solve is yours to keep."</p>
        <button class="primary" on.click={on.play()}>"Go to the wheel"</button>
      </div>
    }
    first = (@page_number - 1) * plates_a_page
    <ul class="shelves">
      for place in first..min(first + plates_a_page, @newest_first.size) {
        <Exhibit trophy={@newest_first[place]}/>
      }
    </ul>
    if @pages > 1 {
      <pagination.Pagination
        page={@page_number}
        page_count={@pages}
        on.change={@wanted_page = value}
      />
    }
  </section>
}

view Exhibit(trophy: Trophy) {
  <li>
    <div class="shelf">
      <Wheel
        scene={scene.at_rest(trophy.plate)}
        label={trophy.plate.bands.map(wording.counted_band).join(", ")}
      />
    </div>
    <strong>"{trophy.plate.ware.title} {trophy.level.title.lower_ascii()}"</strong>
    <small class="hint">
      "{trophy.plate.speed} turns a second, {trophy.bursts.with_noun("burst", "bursts")}"
    </small>
    if trophy.has_seal { <Seal/> } else { <Stars earned={trophy.stars()}/> }
  </li>
}
