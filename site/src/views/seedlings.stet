// The seedlings that two families have had so far, with their rows of the chart.
import fields
import extra/data_table { Query }
import ../game
import ../lookups
import ../rules/pairing
import ../rules/plant { FamilyId }
import ../words
import ./planting { Planting }
import ./tables { StopTable, rows_to_a_page, stop_columns }

data Seedling { family: FamilyId, name: Text, origin: Text, is_lost: Bool }

Seedling is fields.Fields

pub view Seedlings(one: FamilyId, other: FamilyId) {
  var query = Query { page_size: rows_to_a_page }

  live living = game.current.living()
  live listed = pairing.seedlings(game.current, one, other).map(family => Seedling {
    family,
    name: game.current.families[family].name,
    origin: words.origin(game.current, family),
    is_lost: not @living.has(family),
  })

  live columns = stop_columns("name", "Seedling")
  live table =
    data_table.table(@listed, it => "{it.family}", @columns, @query, on.query: @query = value)

  <section class="seedlings" aria-labelledby="seedlings">
    <h3 id="seedlings">"Their seedlings"</h3>
    if @listed.is_empty() {
      <p>"These two have had none yet."</p>
    } else {
      <StopTable table={@table} label="Seedlings">
        view heading(it) {
          <strong>{it.name}</strong>
          <small class="origin">{it.origin}</small>
          if it.is_lost { <small class="lost">"Lost"</small> }
        }
        view at(it, station) {
          <Planting station={station} cell={lookups.row(it.family)?.at(station)}/>
        }
      </StopTable>
      if @listed.size > rows_to_a_page { <data_table.Footer table={@table}/> }
    }
  </section>
}
