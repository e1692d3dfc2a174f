// Gardens for tests to start from, which are reached by legal moves alone.
import ./garden { Garden }
import ./places { Place }
import ./stations { Station }

// These tosses hand down the mother's second gene for frills, and the father's second for flowers.
const best_luck: u16 = (1 << 4) | (1 << 7)

pub fn travel(edit it: Garden, goal: Station) {
  while it.tram != goal { it.pass_day(goal) }
}

// Plants what's in a pot in the first free plot at `stop`, and waits until it's grown.
fn raise(edit it: Garden, pot: Place, stop: Station) -> Place {
  travel(edit it, stop)
  plot = it.first_free(places.bed_at(stop)) else panic("the bed is full")
  it.move(pot, plot)
  while not it.plants[plot].is_grown() { it.pass_day(stop) }
  plot
}

fn spread(edit it: Garden, from: Place, stop: Station) -> Place {
  travel(edit it, from.station() else panic("a pot gives no cutting"))
  pot = it.take_cutting(from)
  raise(edit it, pot, stop)
}

// Takes a cutting of one plant to the other's bed, and raises their seed there.
fn breed(edit it: Garden, visitor: Place, host: Place, luck: u16 = 0) -> Place {
  stop = host.station() else panic("a pot gives no seed")
  mother = spread(edit it, visitor, stop)
  seed = it.cross(mother, host, luck)
  it.compost(mother)
  raise(edit it, seed, stop)
}

// Carries what's in a pot to all five stops, and gives it a day in each bed.
pub fn tour(edit it: Garden, pot: Place) {
  for stop in Station.all {
    travel(edit it, stop)
    plot = it.first_free(places.bed_at(stop)) else panic("the bed is full")
    it.move(pot, plot)
    it.pass_day(stop)
    it.move(plot, pot)
  }
}

// The wild families from these stops have been tried everywhere.
pub fn toured(take it: Garden, homes: [Station]) -> Garden {
  for home in homes {
    travel(edit it, home)
    pot = it.take_cutting(:bed(home, 2))
    tour(edit it, pot)
    it.compost(pot)
  }

  it
}

// Crosses a cutting of one wild plant with another in its own bed, and returns the seed's pot.
pub fn cross_wild(edit it: Garden, visitor: Station, host: Station, luck: u16 = 0) -> Place {
  mother = spread(edit it, :bed(visitor, 2), host)
  seed = it.cross(mother, :bed(host, 2), luck)
  it.compost(mother)
  seed
}

// The summit has two grown plants, and there's a cutting aboard, so every press can do something.
pub fn ready_for_anything() -> Garden {
  var it = Garden()
  it.move(it.take_cutting(:bed(:summit, 2)), :bed(:summit, 0))
  it.pass_day(:summit)
  _ = it.take_cutting(:bed(:summit, 2))
  it
}

// The tram is at Cloud Gate, with a grown Moon Cushion in plot 1 and Ghost Velvet in plot 3.
pub fn ready_to_cross() -> Garden {
  var it = Garden()
  _ = spread(edit it, :bed(:summit, 2), :clouds)
  it
}

// Maiden Lace and Meadow Button have been tried everywhere. Their seed, Morning Bell, is in pot 2.
pub fn with_morning_bell(is_toured: Bool = true) -> Garden {
  var it = toured(Garden(), [:ferns, :meadow])
  it.move(cross_wild(edit it, :ferns, :meadow), :pot(1))
  if is_toured { tour(edit it, :pot(1)) }
  it
}

// The newest family has been tried everywhere but the summit, where the tram now stands with a
// cutting of it. It's lovely at every stop, and with `is_flawless` it has every charm too.
pub fn one_stop_from_a_rosette(is_flawless: Bool) -> Garden {
  var it = Garden()
  sunny = breed(edit it, :bed(:meadow, 2), :bed(:orchard, 2))
  mate: Place = if is_flawless {
    breed(edit it, :bed(:clouds, 2), :bed(:ferns, 2))
  } else {
    :bed(:ferns, 2)
  }

  var latest = breed(edit it, mate, sunny, luck: best_luck)
  for stop in Station.all[1..4] { latest = spread(edit it, latest, stop) }
  _ = it.take_cutting(latest)
  travel(edit it, :summit)
  it
}

// Every plot and pot has the last plant of its family, as it will if each seed is kept. The tram is
// at the summit, with three seeds aboard.
pub fn hoard() -> Garden {
  var it = Garden()
  for stop in Station.all {
    travel(edit it, stop)
    host: Place = :bed(stop, 2)
    first = breed(edit it, host, host)
    while it.first_free(places.bed_at(stop)) is not none {
      seed = it.cross(host, first, 0)
      _ = raise(edit it, seed, stop)
    }
  }

  for _ in places.pots { _ = it.cross(:bed(:summit, 2), :bed(:summit, 0), 0) }
  it
}

// That many seeds have just been planted at the summit.
pub fn sown(seeds: Int) -> Garden {
  (mother, father) = (Place.bed(:summit, 4), Place.bed(:summit, 2))
  var it = Garden()
  it.move(it.take_cutting(father), mother)
  it.pass_day(:summit)
  for seed in 0..seeds {
    pot = it.cross(mother, father, 0)
    if seed < 3 {
      it.move(pot, it.first_free(places.bed_at(:summit)) else panic("there's room"))
    }
  }

  // The last two take their parents' plots.
  if seeds >= 4 {
    it.compost(mother)
    it.move(:pot(0), mother)
  }

  if seeds == 5 {
    it.move(father, :pot(0))
    it.move(:pot(1), father)
  }

  it
}

// At Orchard Halt, where none of them is lovely, Little Bonnet is in plots 1 and 5, Morning Bell is
// in plot 2 and Orchard Star is in plot 3. They have no plants anywhere else.
pub fn plain_seedlings() -> Garden {
  var it = Garden()
  bed = places.bed_at(:orchard)
  it.move(breed(edit it, bed[2], bed[2]), bed[1])
  _ = spread(edit it, breed(edit it, bed[2], bed[2]), :orchard)
  it.move(bed[3], bed[4])
  it
}

// The same, but every bred family there has a cutting aboard, so neither Compost nor Weed this bed
// would ask.
pub fn weedy() -> Garden {
  var it = plain_seedlings()
  for plot in [0, 1] { _ = it.take_cutting(:bed(:orchard, plot)) }
  it
}
