// The selected plant: where its leaves grew, and what can be done with it.
import icons { Icon }
import widgets/menus
import ../game
import ../lookups
import ../rules/chart { Row }
import ../rules/forecast
import ../rules/places { Place }
import ../rules/plant { Growth, Plant }
import ../rules/stations { Station }
import ../tending
import ../words
import ./charms { Charms }
import ./family
import ./planting { Planting }

pub view Inspector() {
  <section class="inspector" aria-label="Selected plant" tabindex="-1">
    if tending.selected is some(place) and game.current.plants.get(place) is some(it) {
      <header>
        <h2>{lookups.name_at(place)}</h2>
        <p class="origin">{words.origin(game.current, it.family)}</p>
        <button class="link end" on.click={family.open(it.family)}>"Family notes"</button>
      </header>
      if lookups.row(it.family) is some(row) { <Strip row={row}/> }
      <Leaves of={it} is_potted={place is :pot(_)}/>
      <Actions place={place}/>
    } else {
      <p class="nothing">"Choose a plant in the bed, or a pot on the tram."</p>
    }
  </section>
}

view Leaves(of: Plant, is_potted: Bool) {
  <div class="leaves">
    <ul>
      for position, growth in of.history() key position { <Run of={of} growth={growth}/> }
    </ul>
    if is_potted {
      <p>"It rests in its pot, and won't grow until it's planted."</p>
    } else if of.leaves.last() != game.current.tram {
      <p>"It has no new leaves here yet. Wait a day, or ride on."</p>
    }
  </div>
}

view Run(of: Plant, growth: Growth) {
  live form = game.current.leaf_form(of.family, growth.station)

  <li class="at-{growth.station.name}">
    <span class="grown">"{growth.leaves} leaves from {growth.station.title}"</span>
    <span class="shown" aria-hidden="true">{words.charms(@form)}</span>
    <Charms form={@form}/>
  </li>
}

// The family's row of the chart, so that it's to hand while choosing.
view Strip(row: Row) {
  <div class="strip" role="group" aria-label="This family at each stop">
    for station in Station.all {
      <div><Planting station={station} cell={row.at(station)}/>{station.title}</div>
    }
  </div>
}

view Actions(place: Place) {
  <div class="actions">
    if place is :pot(_) {
      <button class="primary" on.click={tending.plant_out(place)}>
        <Icon name={icons.shovel}/>
        "Plant at {game.current.tram.title}"
      </button>
    } else {
      <button class="primary" on.click={tending.take_cutting(place)}>
        <Icon name={icons.scissors}/>
        "Take a cutting"
      </button>
      <CrossMenu place={place}/>
      <button on.click={tending.lift(place)}>"Dig up"</button>
    }
    <button class="ghost end costly" on.click={tending.compost(place)}>"Compost"</button>
  </div>
}

view CrossMenu(place: Place) {
  <menus.Menu>
    view label() {
      <Icon name={icons.heart}/>
      "Cross with…"
    }
    for other in tending.partners(place) key other { <Partner one={place} other={other}/> }
    if tending.partners(place).is_empty() { <NoPartner/> }
  </menus.Menu>
}

// This is drawn as the menu opens, and refuses that press. In a tab that was behind it may be
// wrong, so the menu closes.
view NoPartner() {
  task close_if_behind {
    if game.catch_up() { menus.close_menu() }
  }

  <menus.MenuItem disabled>"Bring a second plant to this bed first"</menus.MenuItem>
}

view Partner(one: Place, other: Place) {
  mother = lookups.known_at(one) else return
  father = lookups.known_at(other) else return
  label = "{lookups.name_at(other)} in {words.place(other)}"
  best = words.at_best(forecast.at_best(mother, father))

  <menus.MenuItem aria-label={label} aria-description={best} on.click={tending.cross(one, other)}>
    <span class="partner">{label}</span>
    <span class="at-best">{best}</span>
  </menus.MenuItem>
}
