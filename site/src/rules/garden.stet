// The whole state of a game, and everything that the conductor can do to it.
import json { Json }
import ./genes { Form, Genes }
import ./places { Place }
import ./plant { FamilyId, Plant }
import ./stations { Station }
import ./wild

pub data Family { name: Text, genes: Genes }

// A family has spent at least one day in a station's bed.
pub data Trial { family: FamilyId, station: Station }

pub type Refusal = nothing_there | out_of_reach | occupied | no_free_pot | not_in_a_bed | too_small

pub type Garden {
  pub readonly day: Size,
  pub readonly tram: Station,
  // A family's id is its position here. The wild ones come first, from the valley up.
  pub readonly families: List<Family>,
  pub readonly plants: Map<Place, Plant>,
  pub readonly trials: Set<Trial>,
}
  claim every _, it in @plants { it.family < @families.size }
  // Nothing that anyone does changes a family's genes.
  claim every method { keeps_genes(old @families, @families) }
  // A planting is tried only by letting a day pass.
  claim every method except [pass_day] { @trials == old @trials }

pub Garden is Json

spec fn keeps_genes(before: [Family], after: [Family]) -> Bool {
  before.size <= after.size and (every id in 0..before.size { after[id].genes == before[id].genes })
}

// The tram is at the summit, and each wild plant is in the middle of the bed at its own stop.
pub fn Garden.new() -> Garden {
  var families = List<Family>(), plants = Map<Place, Plant>(), trials = Set<Trial>()
  for id, home in Station.all {
    families.push(Family { name: wild.name(home), genes: wild.genes_of(home) })
    plants[:bed(home, 2)] = Plant { family: id, leaves: List.filled(plant.most_leaves, home) }
    trials.add(Trial { family: id, station: home })
  }

  Garden { day: 1, tram: :summit, families, plants, trials }
}

// The form of a leaf that this family grew at that station.
pub fn Garden.leaf_form(self, family: FamilyId, leaf: Station) -> Form {
  @families[family].genes.form_at(leaf)
}

// The tram goes one stop toward `goal`, or waits if it's there. Meanwhile each plant in a bed grows
// leaves in that station's weather, and those in pots rest.
pub fn Garden.pass_day(edit self, goal: Station) {
  claim @day == old @day + 1 and @tram == (old @tram).toward(goal)
  claim every place: Place { @plants.has(place) == old @plants.has(place) }
  claim every place, before in old @plants {
    match place {
      :bed(station, _) => plant.has_grown_a_day(before, @plants[place], station)
      :pot(_) => @plants[place] == before
    }
  }

  claim every trial: Trial {
    @trials.has(trial) == (old @trials.has(trial) or is_under_way(trial, old @plants))
  }

  for place, edit it in @plants {
    station = place.station() else continue
    it.grow(station)
    @trials.add(Trial { family: it.family, station })
  }

  @tram = @tram.toward(goal)
  @day += 1
}

spec fn is_under_way(trial: Trial, plants: Map<Place, Plant>) -> Bool {
  any place, it in plants {
    place.station() == trial.station and it.family == trial.family
  }
}

// Moves a plant, just as it is, between the tram's pots and the bed where the tram stands.
pub fn Garden.move(edit self, from: Place, to: Place) {
  claim succeeds
    == (old @plants.has(from)
      and not old @plants.has(to)
      and from.is_within_reach(@tram)
      and to.is_within_reach(@tram))
  claim if fails { identical(self, old self) }
  claim if succeeds {
    @plants.get(to) == old @plants.get(from) and not @plants.has(from)
  }

  claim every place: Place {
    place == from or place == to or @plants.get(place) == old @plants.get(place)
  }

  moved = copy @plant_at(from)
  if not to.is_within_reach(@tram) { fail Refusal.out_of_reach }
  if @plants.has(to) { fail Refusal.occupied }
  _ = @plants.swap_remove(from)
  @plants[to] = moved
}

// Puts a cutting in a free pot, and returns that pot.
pub fn Garden.take_cutting(edit self, from: Place) -> Place {
  claim succeeds == (old @can_breed_from(from) and old @has_free_pot())
  claim if fails { identical(self, old self) }
  claim if succeeds { result is :pot(_) and not old @plants.has(result) }
  claim if succeeds { @plants[result].family == old @plants[from].family }
  claim if succeeds { @plants[result] == old @plants[from].cutting() }
  claim if succeeds { is_same_except(old @plants, @plants, result) }

  cutting = @parent_at(from).cutting()
  pot = @first_free(places.pots) else fail Refusal.no_free_pot
  @plants[pot] = cutting
  pot
}

spec fn is_same_except(
  before: Map<Place, Plant>,
  after: Map<Place, Plant>,
  changed: Place,
) -> Bool {
  every place: Place { place == changed or after.get(place) == before.get(place) }
}

spec fn Garden.has_free_pot(self) -> Bool {
  any pot: places.Pot { not @plants.has(:pot(pot)) }
}

spec fn Garden.can_breed_from(self, place: Place) -> Bool {
  place.station() == @tram and @plants.has(place) and @plants[place].is_grown()
}

pub fn Garden.first_free(self, among: [Place]) -> Place? {
  among.first_where(place => not @plants.has(place))
}

fn Garden.plant_at(self, place: Place) -> read Plant {
  if not place.is_within_reach(@tram) { fail Refusal.out_of_reach }
  @plants.get(place) else fail Refusal.nothing_there
}

// A plant that's fit to give a cutting or a seed.
fn Garden.parent_at(self, place: Place) -> read Plant {
  parent = @plant_at(place)
  if place is :pot(_) { fail Refusal.not_in_a_bed }
  if not parent.is_grown() { fail Refusal.too_small }
  parent
}
