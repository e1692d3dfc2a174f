// One cell of the chart: how a family looked at a station, if it has been tried there.
import ../art/plants
import ../rules/genes { Form }
import ../rules/stations { Station }
import ../words
import ./charms { Charms }

// A small picture has fewer leaves, which keeps it clear and keeps a long chart quick.
pub view Planting(station: Station, cell: Form?, is_large: Bool = false) {
  if cell is some(form) {
    <div
      class="planting at-{station.name}"
      class.lovely={form.is_lovely()}
      role="img"
      aria-label="{station.title}: {words.verdict(form)}"
    >
      <svg viewBox={if is_large { "-112 -112 224 132" } else { "-88 -84 176 96" }}>
        <plants.Specimen form={form} leaves={if is_large { 24 } else { 14 }}/>
      </svg>
      <Charms form={form}/>
      if form.is_lovely() { <span class="heart">"♥"</span> }
    </div>
  } else {
    <div class="planting untried" role="img" aria-label="{station.title}: not tried">"?"</div>
  }
}
