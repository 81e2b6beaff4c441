// The record of how each band looked in each burst.
import fields
import icons { Icon }
import extra/data_table
import ./badges { LookBadge }
import ./evidence
import ./game
import ./plate { Motif }
import ./round { Round }
import ./strobe { Rate }

data Entry { rate: Rate }

pub Entry is fields.Fields

fn columns_for(motifs: [Motif]) -> List<data_table.Column> {
  [data_table.column("rate", "Rate", sortable: false)]
    + motifs.map(motif => data_table.column(motif.name, motif.plural, has_data: false))
}

pub view Notebook(round: Round, showing: Rate?, on.watch: Rate) {
  live motifs = round.puzzle.motifs()
  live entries = round.bursts.map(rate => Entry { rate })
  live table = data_table.table(@entries, entry => "{entry.rate}", columns_for(@motifs))

  fn watch_again(rate: Rate) {
    on.watch(rate)
    Window.scroll_into_view("stage")
  }

  <section class="step notebook">
    <h3>"Notebook"</h3>
    if @entries.is_empty() {
      <p class="hint">"Each burst that you fire is written down here."</p>
    } else {
      <data_table.Table table={@table} label="Bursts" cards={false}>
        view cell(entry, field) {
          if @motifs.find_where(motif => motif.name == field) is some(band) {
            if evidence.sighting(round, band, entry.rate) is some(seen) {
              <LookBadge motion={seen.motion}/>
            }
          } else {
            <button
              class="small ghost"
              aria-label="Watch {entry.rate} again"
              aria-pressed={showing == entry.rate}
              on.click={watch_again(entry.rate)}
            >
              <Icon name={icons.play}/>"{entry.rate}"
            </button>
          }
        }
      </data_table.Table>
    }
  </section>
}
