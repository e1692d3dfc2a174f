// What a seed of two families could be: each charm at each stop, and its chance of a prize.
import fields
import icons { Icon }
import extra/data_table
import ../art/prizes { Rosette }
import ../game
import ../lookups
import ../rules/deduction { Known }
import ../rules/forecast { Mark }
import ../rules/genes { Charm }
import ../rules/odds
import ../rules/plant { FamilyId }
import ../words
import ./charms { Badge }
import ./tables { StopTable, stop_columns }

pub view Outlook(one: FamilyId, other: FamilyId, children: view()) {
  live mother = lookups.deduced[one]
  live father = lookups.deduced[other]

  <section class="outlook" aria-labelledby="forecast">
    <h3 id="forecast">"Forecast for a seed"</h3>
    <div class="marks">
      <Marks mother={@mother} father={@father}/>
      <ul class="key" aria-label="Key">
        for mark in Mark.all { <li><Pencilled mark={mark}/>{meaning(mark)}</li> }
      </ul>
    </div>
    <div class="summary"><Chances mother={@mother} father={@father}/>children()</div>
  </section>
}

data CharmRow { charm: Charm }

CharmRow is fields.Fields

view Marks(mother: Known, father: Known) {
  live rows = Charm.all.map(charm => CharmRow { charm })
  live table = data_table.table(@rows, it => "{it.charm.name}", stop_columns("charm", "Charm"))

  <StopTable table={@table} label="Forecast">
    view heading(row) {
      <span class="heading"><Badge charm={row.charm}/>{row.charm.title}</span>
    }
    view at(row, station) {
      <Pencilled mark={forecast.mark(mother.pairs(row.charm), father.pairs(row.charm), station)}/>
    }
  </StopTable>
}

table title(mark: Mark) -> Str {
  :sure      => "Sure"
  :likely    => "Likely"
  :unknown   => "Unknown"
  :ruled_out => "Never"
}

table meaning(mark: Mark) -> Str {
  :sure      => "Every possible seed shows it."
  :likely    => "One parent is known to show it."
  :unknown   => "Some possible seeds show it."
  :ruled_out => "No possible seed shows it."
}

// A mark has a shape and a word of its own, and nothing of a planting's tile or picture.
view Pencilled(mark: Mark) {
  <span class="mark is-{mark.name}">
    match mark {
      :sure => <Icon name={icons.check_check}/>
      :likely => <Icon name={icons.check}/>
      :unknown => <Icon name={icons.ellipsis}/>
      :ruled_out => <Icon name={icons.x}/>
    }
    {title(mark)}
  </span>
}

view Chances(mother: Known, father: Known) {
  live rosette = odds.of_winning(:lovely, mother, father)
  live gold = odds.of_winning(:flawless, mother, father)

  <p class="at-best">{words.at_best(forecast.at_best(mother, father))}</p>
  <p class="hint">"That's the most stops at which one seed could be lovely."</p>
  <dl class="chances">
    <div>
      <dt><Rosette kind={:lovely} size={22}/>"Rosette"</dt>
      <dd>{words.chance(@rosette)}</dd>
    </div>
    <div>
      <dt><Rosette kind={:flawless} size={22}/>"Gold"</dt>
      <dd>{words.chance(@gold)}</dd>
    </div>
  </dl>
  if @rosette == :not_known or @gold == :not_known {
    <p class="hint suggestion">
      "More plantings may tell. Try these families, or their seedlings, at more stops."
    </p>
  }
}
