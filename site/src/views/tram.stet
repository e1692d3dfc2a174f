// The tram, with a pot in each of its windows.
import ../art/plants
import ../game
import ../lookups
import ../rules/places { Place }
import ../tending
import ../words
import ./marker { Marker }

pub view Tram() {
  <section class="tram" class.moving={game.ride.running} aria-label="The tram">
    <div class="car">
      <ul>
        for pot in places.pots key pot { <li class="window"><Pot place={pot}/></li> }
      </ul>
      <h2>"{lookups.pots_aboard} of {places.pots_on_the_tram} pots aboard"</h2>
    </div>
    <div class="wheels"><i></i><i></i><i></i><i></i></div>
  </section>
}

view Pot(place: Place) {
  if game.current.plants.get(place) is some(plant) {
    <button
      class="plain"
      aria-label="{lookups.name_at(place)}, {words.place(place)}"
      aria-pressed={tending.selected == place}
      on.click={tending.select(place)}
    >
      // A cutting or a seed is drawn closer up than a full plant.
      <svg viewBox="-60 -90 120 130" aria-hidden="true">
        <Terracotta/>
        <g transform="scale({if plant.is_grown() { 0.6 } else { 1.0 }})">
          <plants.Living garden={game.current} plant={plant}/>
        </g>
      </svg>
      <Marker place={place}/>
      <span class="name">{lookups.name_at(place)}</span>
    </button>
  } else {
    <svg class="spare" viewBox="-60 -90 120 130" aria-hidden="true"><Terracotta/></svg>
    <Marker place={place}/>
    <span class="spare-label">"Empty"</span>
  }
}

view Terracotta() {
  <path d="M-23 8H23L17 40H-17Z" fill="#c06a3e"/>
  <rect x="-27" y="0" width="54" height="11" rx="2" fill="#d9814f"/>
}
