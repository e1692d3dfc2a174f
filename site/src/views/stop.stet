// The station where the tram stands, with its sign and its flower bed.
import icons { Icon }
import ../art/plants
import ../art/prizes { Bunting }
import ../art/scenery { Scenery }
import ../game
import ../lookups
import ../rules/places { Place }
import ../rules/stations { Level, Station }
import ../tending
import ../words
import ./marker { Marker }

pub view Stop() {
  live station = game.current.tram

  <section class="stop at-{@station.name}" aria-label="This stop">
    <Scenery station={@station}/>
    if lookups.rows.any(row => row.rosette() is not none) { <Bunting/> }
    <Sign station={@station}/>
    <ul class="bed" aria-label="Flower bed" tabindex="-1">
      for place in places.bed_at(@station) key place { <Plot place={place}/> }
    </ul>
    <div class="path">
      <button class="weed costly" on.click={tending.weed()}>
        <Icon name={icons.sprout}/>
        "Weed this bed"
      </button>
    </div>
  </section>
}

view Sign(station: Station) {
  <header class="sign">
    <h2>
      <span class="title">{station.title}</span><small>"{station.meters.with_commas()} m"</small>
    </h2>
    <div class="weather">
      <Gauge label="Cold" level={station.cold}><Icon name={icons.snowflake}/></Gauge>
      <Gauge label="Fog" level={station.fog}><Icon name={icons.cloud_fog}/></Gauge>
      <Gauge label="Sun" level={station.sun}><Icon name={icons.sun}/></Gauge>
    </div>
  </header>
}

view Gauge(label: Str, level: Level, children: view()) {
  <span class="gauge" role="img" aria-label="{label}: {level} of 4">
    children()
    {label}
    <span class="pips">
      for pip in 0..4 { <i class.lit={pip < level}></i> }
    </span>
  </span>
}

view Plot(place: Place) {
  <li class="plot">
    if game.current.plants.get(place) is some(plant) {
      <button
        class="plain"
        aria-label="{lookups.name_at(place)}, {words.place(place)}"
        aria-pressed={tending.selected == place}
        on.click={tending.select(place)}
      >
        <svg viewBox="-85 -115 170 125" preserveAspectRatio="xMidYMax" aria-hidden="true">
          <plants.Living garden={game.current} plant={plant}/>
        </svg>
        <Marker place={place}/>
        <span class="tag name">{lookups.name_at(place)}</span>
      </button>
    } else {
      <EmptyPlot place={place}/>
    }
  </li>
}

view EmptyPlot(place: Place) {
  <button
    class="plain vacant"
    class.inviting={tending.next_to_plant is not none}
    aria-label="Plant in {words.place(place)}"
    on.click={tending.plant_in(place)}
  >
    <svg viewBox="-85 -115 170 125" preserveAspectRatio="xMidYMax" aria-hidden="true">
      <ellipse class="hole" rx="26" ry="6"/>
      <path class="plus" d="M0 -56v22M-11 -45h22M0 -68a23 23 0 1 0 0.1 0"/>
    </svg>
    <Marker place={place}/>
    <span class="tag">"Plant here"</span>
  </button>
}
