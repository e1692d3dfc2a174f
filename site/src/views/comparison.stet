// The comparison chart, with a row for each family and a column for each station.
import fields
import icons { Icon }
import extra/data_table { Query }
import ../art/prizes { Rosette }
import ../game
import ../lookups
import ../rules/chart
import ../rules/genes { Charm }
import ../rules/plant { FamilyId }
import ../rules/stations { Station }
import ../words
import ./charms { Badge }
import ./family
import ./planner
import ./planting { Planting }
import ./tables { rows_to_a_page }

// What the table sorts by. The pictures are looked up from the family.
data Entry { family: FamilyId, name: Text, lovely_stops: Int, plants: Int }

Entry is fields.Fields

fn entry(row: chart.Row) -> Entry {
  Entry {
    family: row.family,
    name: game.current.families[row.family].name,
    lovely_stops: row.lovely_stops(),
    plants: game.current.places_of(row.family).size,
  }
}

pub view Comparison() {
  var shows_lost = false
  var query = Query { page_size: rows_to_a_page }

  live entries = lookups.rows.reversed().map(row => entry(row))
  live lost = @entries.count(it => it.plants == 0)
  live listed = @entries.filter(it => @shows_lost or it.plants > 0)
  live columns = [data_table.column("name", "Family")]
    + Station.all.map(it => data_table.column(it.name, it.title, has_data: false))
    + [data_table.column("lovely_stops", "Lovely at")]
  live table =
    data_table.table(@listed, it => "{it.family}", @columns, @query, on.query: @query = value)

  <section class="comparison" aria-labelledby="chart">
    <header>
      <h2 id="chart">"Comparison chart"</h2>
      if @lost > 0 {
        <label>
          <input type="checkbox" checked={edit @shows_lost}/>
          "Show {@lost.with_noun("lost family", "lost families")}"
        </label>
      }
      <button on.click={planner.open()}><Icon name={icons.pencil}/>"Plan a cross"</button>
    </header>
    <Legend/>
    <data_table.Table table={@table} label="Plantings" cards={false} class="pin-first">
      view header(index, column) {
        if Station.from_name(column.field) is some(station) {
          <th scope="col">
            {station.title}<small class="climate">{words.climate(station)}</small>
          </th>
        } else {
          <data_table.Header table={@table} index={index} column={column}/>
        }
      }
      view cell(it, field) { <Cell entry={it} field={field}/> }
    </data_table.Table>
    if @listed.size > rows_to_a_page { <data_table.Footer table={@table}/> }
  </section>
}

view Legend() {
  <p class="legend">
    for charm in Charm.all { <span><Badge charm={charm}/>{charm.title}</span> }
    <span>"♥ Lovely: any three of the four"</span>
    <span>"? Not tried there yet"</span>
  </p>
}

view Cell(entry: Entry, field: Str) {
  if Station.from_name(field) is some(station) {
    <Planting station={station} cell={lookups.row(entry.family)?.at(station)}/>
  } else if field == "name" {
    <div class="family">
      <button class="name link" on.click={family.open(entry.family)}>{entry.name}</button>
      if lookups.row(entry.family)?.rosette() is some(kind) { <Rosette kind={kind} size={22}/> }
      <small class="origin">{words.origin(game.current, entry.family)}</small>
      <small class="living">{entry.plants.with_noun("plant", "plants")}</small>
    </div>
  } else {
    <span class="score">"{entry.lovely_stops} of {Station.all.size}"</span>
  }
}
