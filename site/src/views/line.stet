// The map of the line, on which a press on a station sends the tram there.
import ../art/mountain { LittleTram, Mountain }
import ../game
import ../lookups
import ../rules/places
import ../rules/stations { Station }

pub view Line() {
  live tram = mountain.position(game.current.tram)

  <nav class="line" aria-label="The line">
    <svg viewBox="0 0 {mountain.width} {mountain.height}" aria-hidden="true">
      <Mountain/>
      <g class="little-tram" style.translate="{@tram.0}px {@tram.1}px">
        <LittleTram pots={lookups.pots_aboard}/>
      </g>
    </svg>
    for station in Station.all.reversed() { <Halt station={station}/> }
  </nav>
}

view Halt(station: Station) {
  live is_here = game.current.tram == station
  live spot = mountain.position(station)

  <button
    class="halt plain at-{station.name}"
    style.left="{100.0 * @spot.0 / mountain.width}%"
    style.top="{100.0 * @spot.1 / mountain.height}%"
    aria-label="Ride to {station.title}"
    aria-current={if @is_here { some("location") } else { none }}
    on.click={game.ride(station)}
  >
    {station.title}
    <span class="tufts">
      for place in places.bed_at(station) key place { <Tuft place={place}/> }
    </span>
  </button>
}

// A plot in miniature, in the color of its plant's newest leaf.
view Tuft(place: places.Place) {
  live plant = game.current.plants.get(place)
  live newest = if @plant is some(plant) and plant.leaves.last() is some(leaf) {
    some(game.current.leaf_form(plant.family, leaf))
  } else {
    none
  }

  <i
    class.planted={@plant is not none}
    class.silver={@newest is some(form) and form.shows(:silver)}
  ></i>
}
