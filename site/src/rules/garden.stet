// The whole state of a game, and everything that the conductor can do to it.
import json { Json }
import ./genes { Form, Genes }
import ./names
import ./places { Place }
import ./plant { FamilyId, Plant }
import ./stations { Station }
import ./weeding
import ./wild

pub data Parents { mother: FamilyId, father: FamilyId }

// A wild family has no parents. The genes are private, so that nothing outside this file can work
// out an untried planting from them.
pub type Family { pub name: Text, genes: Genes, pub parents: Parents? = none }

pub Family is Json

// A family has spent at least one day in a station's bed.
pub data Trial { family: FamilyId, station: Station }

pub type Refusal =
  | nothing_there
  | out_of_reach
  | occupied
  | no_free_pot
  | no_free_plot
  | nothing_aboard
  | not_in_a_bed
  | too_small
  | same_plant
  | last_wild_plant
  | nothing_to_weed
  | unfit_name
  | name_taken(Text)  // It's spelled as the family that has it spells it.
  | out_of_date

pub type Garden {
  pub readonly day: Size,
  pub readonly tram: Station,
  // A family's id is its position here. The wild ones come first, from the valley up.
  pub readonly families: List<Family>,
  pub readonly plants: Map<Place, Plant>,
  pub readonly trials: Set<Trial>,
}
  claim every _, it in @plants { it.family < @families.size }
  claim every trial in @trials { trial.family < @families.size }
  claim every id, family in @families {
    if family.parents is some(parents) { parents.mother < id and parents.father < id }
  }
  // A seedling's charms come from its parents, which is what lets one be deduced from the others.
  claim every family in @families {
    if family.parents is some(parents) {
      family.genes.could_come_from(@families[parents.mother].genes, @families[parents.father].genes)
    }
  }
  claim @families.size >= 5
    and (every id, family in @families { (family.parents is none) == (id < 5) })
  // No wild family ever dies out, so no gene is lost for good.
  // allow(slow-guard): The inner loop runs for five families, over at most 28 plants.
  claim every id, family in @families {
    if family.parents is none {
      any _, it in @plants { it.family == id }
    }
  }
  // The chart misses nothing: every leaf on every plant is from a planting that's on record.
  // allow(slow-guard): There are at most 28 plants, each with 24 leaves.
  claim every _, it in @plants {
    every station in it.leaves { @trials.has(Trial { family: it.family, station }) }
  }
  // Nothing that anyone does changes a family's genes or its parents.
  claim every method { keeps_descent(old @families, @families) }
  claim every method except [rename] { keeps_names(old @families, @families) }
  // No family is ever given a name that another has. An old save may have two of one name already,
  // so this is a rule for moves, and not for gardens.
  claim every method { gives_only_free_names(old @families, @families) }
  claim every method except [cross] { @families.size == old @families.size }
  // A family can be lost in just these two ways, for which the page has to ask first.
  claim every method except [compost, weed] {
    every _, before in old @plants {
      any _, after in @plants { after.family == before.family }
    }
  }
  // A planting is tried only by letting a day pass, and nothing else takes time or moves the tram.
  claim every method except [pass_day] { @trials == old @trials }
  claim every method except [pass_day] { @day == old @day and @tram == old @tram }

pub Garden is Json

spec fn keeps_descent(before: [Family], after: [Family]) -> Bool {
  before.size <= after.size
    and (every id, it in before {
      after[id].genes == it.genes and after[id].parents == it.parents
    })
}

spec fn keeps_names(before: [Family], after: [Family]) -> Bool {
  before.size <= after.size and (every id, it in before { after[id].name == it.name })
}

spec fn gives_only_free_names(before: [Family], after: [Family]) -> Bool {
  every id, it in after {
    (id < before.size and before[id].name == it.name) or is_free_for(id, it.name, after)
  }
}

// No family has that name, unless it's this one.
spec fn is_free_for(family: Int, name: Str, among: [Family]) -> Bool {
  every id, it in among { id == family or names.key(it.name) != names.key(name) }
}

// The tram is at the summit, and each wild plant is in the middle of the bed at its own stop.
pub fn Garden.new() -> Garden {
  claim result.day == 1 and result.tram == :summit and result.families.size == 5
  claim every home: Station { result.families[Int(home)].genes == wild.genes_of(home) }
  claim every place: Place { result.plants.has(place) == (place is :bed(_, 2)) }
  claim every home: Station { result.plants[:bed(home, 2)].family == Int(home) }
  claim every trial: Trial {
    result.trials.has(trial) == (trial.family == Int(trial.station))
  }

  claim every trial in result.trials { is_under_way(trial, result.plants) }

  var families = List<Family>(), plants = Map<Place, Plant>(), trials = Set<Trial>()
  for id, home in Station.all {
    families.push(Family { name: wild.name(home), genes: wild.genes_of(home) })
    plants[:bed(home, 2)] = Plant { family: id, leaves: List.filled(plant.most_leaves, home) }
    trials.add(Trial { family: id, station: home })
  }

  Garden { day: 1, tram: :summit, families, plants, trials }
}

// How a family looked at a station, or none if it hasn't been tried there. It's all that the rest
// of the page learns of the genes.
pub fn Garden.form_seen(self, family: FamilyId, station: Station) -> Form? {
  claim (result is not none) == @trials.has(Trial { family, station })
  claim if result is some(form) { form == @genes_of(family).form_at(station) }

  if @trials.has(Trial { family, station }) {
    @families[family].genes.form_at(station)
  } else {
    none
  }
}

// The form of a leaf that this family grew at that station.
pub fn Garden.leaf_form(self, family: FamilyId, leaf: Station) -> Form {
  claim @form_seen(family, leaf) == result

  @form_seen(family, leaf) else panic("every leaf is from a planting that's on record")
}

// The tram goes one stop toward `goal`, or waits if it's there. Meanwhile each plant in a bed grows
// leaves in that station's weather, and those in pots rest.
pub fn Garden.pass_day(edit self, goal: Station) {
  claim @day == old @day + 1 and @tram == (old @tram).toward(goal)
  claim every place: Place { @plants.has(place) == old @plants.has(place) }
  claim every place, before in old @plants {
    match place {
      :bed(station, _) => plant.has_grown_a_day(before, @plants[place], station)
      :pot(_) => @plants[place] == before
    }
  }

  claim every trial: Trial {
    @trials.has(trial) == (old @trials.has(trial) or is_under_way(trial, old @plants))
  }

  for place, edit it in @plants {
    station = place.station() else continue
    it.grow(station)
    @trials.add(Trial { family: it.family, station })
  }

  @tram = @tram.toward(goal)
  @day += 1
}

spec fn is_under_way(trial: Trial, plants: Map<Place, Plant>) -> Bool {
  any place, it in plants {
    place.station() == trial.station and it.family == trial.family
  }
}

// Moves a plant, just as it is, between the tram's pots and the bed where the tram stands.
pub fn Garden.move(edit self, from: Place, to: Place) {
  claim succeeds
    == (old @plants.has(from)
      and not old @plants.has(to)
      and from.is_within_reach(@tram)
      and to.is_within_reach(@tram))
  claim if fails { identical(self, old self) }
  claim if succeeds {
    @plants.get(to) == old @plants.get(from) and not @plants.has(from)
  }

  claim every place: Place {
    place == from or place == to or @plants.get(place) == old @plants.get(place)
  }

  claim if fails why {
    match why {
      :nothing_there => not @plants.has(from)
      :occupied => @plants.has(to)
      else => why == :out_of_reach and (@bears_out(why, from) or @bears_out(why, to))
    }
  }

  claim never panics

  moved = copy @plant_at(from)
  if not to.is_within_reach(@tram) { fail Refusal.out_of_reach }
  if @plants.has(to) { fail Refusal.occupied }
  _ = @plants.swap_remove(from)
  @plants[to] = moved
}

// Puts a cutting in a free pot, and returns that pot.
pub fn Garden.take_cutting(edit self, from: Place) -> Place {
  claim succeeds == (old @can_breed_from(from) and old @has_free_pot())
  claim if fails { identical(self, old self) }
  claim if succeeds { result is :pot(_) and not old @plants.has(result) }
  claim if succeeds { @genes_at(result) == old @genes_at(from) }
  claim if succeeds { @plants[result] == old @plants[from].cutting() }
  claim if succeeds { is_same_except(old @plants, @plants, result) }
  claim if fails why { @bears_out(why, from) }
  claim never panics

  cutting = @parent_at(from).cutting()
  pot = @first_free(places.pots) else fail Refusal.no_free_pot
  @plants[pot] = cutting
  pot
}

// Puts a seed of a new family in a free pot, and returns that pot.
pub fn Garden.cross(edit self, one: Place, other: Place, luck: u16) -> Place {
  claim succeeds
    == (one != other and old (@can_breed_from(one) and @can_breed_from(other) and @has_free_pot()))
  claim if fails { identical(self, old self) }
  claim if succeeds { result is :pot(_) and not old @plants.has(result) }
  claim if succeeds { @plants[result] == Plant { family: old @families.size } }
  claim if succeeds { @families.size == old @families.size + 1 }
  claim if succeeds {
    @families[@plants[result].family].parents
      == Parents { mother: old @plants[one].family, father: old @plants[other].family }
  }

  claim if succeeds {
    genes.is_child(@genes_at(result), old @genes_at(one), old @genes_at(other))
  }

  claim if succeeds { is_same_except(old @plants, @plants, result) }
  claim if succeeds {
    @families[@plants[result].family].name == old @name_for_seed()
  }

  claim if fails why {
    if why == :same_plant { one == other } else { @bears_out(why, one) or @bears_out(why, other) }
  }

  claim never panics

  if one == other { fail Refusal.same_plant }
  parents = Parents { mother: @parent_at(one).family, father: @parent_at(other).family }
  pot = @first_free(places.pots) else fail Refusal.no_free_pot
  seed = genes.cross(@families[parents.mother].genes, @families[parents.father].genes, luck)
  name = @name_for_seed()
  @plants[pot] = Plant { family: @families.size }
  @families.push(Family { name, genes: seed, parents })
  pot
}

// The next seedling's own name, or else the first after it that no family has.
fn Garden.name_for_seed(self) -> Text {
  claim is_free_for(@families.size, result, @families)
  claim any number: Size {
    result == names.for_seedling(number)
      and number >= @seedling_count()
      and (every passed in @seedling_count()..number {
        not is_free_for(@families.size, names.for_seedling(passed), @families)
      })
  }

  taken = Set.of(@families.map(it => names.key(it.name)))
  names.for_seedling(names.first_free(@seedling_count(), taken))
}

// Throws a plant away. Its family stays on record.
pub fn Garden.compost(edit self, place: Place) {
  claim succeeds == old @can_compost(place)
  claim if fails { identical(self, old self) } else { not @plants.has(place) }
  claim is_same_except(old @plants, @plants, place)
  claim if fails why { @bears_out(why, place) }
  claim never panics

  family = @plant_at(place).family
  if not @is_bred(family) and @is_last_of_family(place) { fail Refusal.last_wild_plant }

  _ = @plants.swap_remove(place)
}

// Composts the weeds in the bed where the tram stands, and returns the plots that it emptied.
pub fn Garden.weed(edit self) -> List<Place> {
  claim succeeds == (any place: Place { weeding.should_go(old self, place) })
  claim if fails why { why == :nothing_to_weed and identical(self, old self) }
  claim every place: Place {
    @plants.get(place)
      == if weeding.should_go(old self, place) { none } else { old @plants.get(place) }
  }

  // A lovely plant is never lost, and nor is one in a pot or in another bed.
  claim every place, it in old @plants {
    if weeding.is_lovely_here(old self, it.family) or place.station() != @tram {
      @plants.get(place) == it
    }
  }

  claim if succeeds {
    weeding.is_in_order(result)
      and (every place: Place {
        result.has(place) == (old @plants.has(place) and not @plants.has(place))
      })
  }

  claim never panics

  weeds = weeding.weeds(self)
  if weeds.is_empty() { fail Refusal.nothing_to_weed }
  @plants.retain((place, _) => not weeds.has(place))
  weeds
}

pub fn Garden.rename(edit self, family: FamilyId, typed: Str) {
  claim succeeds
    == (family < @families.size
      and names.tidy(typed) is some(tidied)
      and is_free_for(family, tidied, old @families))
  claim if fails { identical(self, old self) } else { names.tidy(typed) == @families[family].name }
  claim every id, it in old @families { id == family or @families[id].name == it.name }
  claim @plants == old @plants
  claim if fails why {
    match why {
      :nothing_there => family >= @families.size
      :name_taken(spelling) => names.tidy(typed) is some(tidied)
        and names.key(spelling) == names.key(tidied)
        and (any id, it in @families { id != family and it.name == spelling })
      else => why == :unfit_name and names.tidy(typed) is none
    }
  }

  claim never panics

  if family >= @families.size { fail Refusal.nothing_there }
  name = names.tidy(typed) else fail Refusal.unfit_name
  for id, it in @families {
    if id != family and names.key(it.name) == names.key(name) { fail Refusal.name_taken(it.name) }
  }

  @families[family].name = name
}

// It came from a cross, and so isn't one of the five wild families.
pub fn Garden.is_bred(self, family: FamilyId) -> Bool {
  require family < @families.size
  claim result == (family >= 5)

  @families[family].parents is not none
}

// Where the family's plants are. A seed in a pot is a plant too.
pub fn Garden.places_of(self, family: FamilyId) -> List<Place> {
  claim every place in result { @plants.has(place) and @plants[place].family == family }
  claim every place, it in @plants { it.family != family or result.has(place) }

  var found = List<Place>()
  for place, it in @plants {
    if it.family == family { found.push(place) }
  }

  found
}

pub fn Garden.is_alive(self, family: FamilyId) -> Bool {
  claim result == (any _, it in @plants { it.family == family })

  @plants.any((_, it) => it.family == family)
}

// The families that are alive, with the newest first.
pub fn Garden.living(self) -> List<FamilyId> {
  claim every family: FamilyId {
    result.has(family) == (any _, it in @plants { it.family == family })
  }

  Set.of(@plants.values().map(it => it.family)).keys().sorted().reversed()
}

pub fn Garden.is_last_of_family(self, place: Place) -> Bool {
  family = (@plants.get(place) else return false).family
  not @plants.any((other, it) => other != place and it.family == family)
}

pub fn Garden.seedling_count(self) -> Size { @families.count(family => family.parents is not none) }

// Only a claim can ask this.
pub spec fn Garden.genes_of(self, family: FamilyId) -> Genes { @families[family].genes }

spec fn Garden.genes_at(self, place: Place) -> Genes { @families[@plants[place].family].genes }

spec fn is_same_except(
  before: Map<Place, Plant>,
  after: Map<Place, Plant>,
  changed: Place,
) -> Bool {
  every place: Place { place == changed or after.get(place) == before.get(place) }
}

// The reason that's given is true of that place.
spec fn Garden.bears_out(self, why: Refusal, place: Place) -> Bool {
  match why {
    :nothing_there => not @plants.has(place)
    :out_of_reach => place is :bed(station, _) and station != @tram
    :no_free_pot => not @has_free_pot()
    :not_in_a_bed => place is :pot(_)
    :too_small => @plants.get(place) is some(it) and it.leaves.size < 8
    :last_wild_plant => @plants.get(place) is some(it)
      and it.family < 5
      and (every other, kin in @plants { other == place or kin.family != it.family })
    else => false
  }
}

pub spec fn Garden.has_free_pot(self) -> Bool {
  any pot: places.Pot { not @plants.has(:pot(pot)) }
}

pub spec fn Garden.can_breed_from(self, place: Place) -> Bool {
  place.station() == @tram and @plants.has(place) and @plants[place].is_grown()
}

pub spec fn Garden.can_compost(self, place: Place) -> Bool {
  place.is_within_reach(@tram)
    and @plants.get(place) is some(it)
    and (@families[it.family].parents is not none
      or (any other, kin in @plants { other != place and kin.family == it.family }))
}

pub spec fn Garden.has_last_seedling_at(self, place: Place) -> Bool {
  @plants.get(place) is some(it)
    and @families[it.family].parents is not none
    and (every other, kin in @plants { other == place or kin.family != it.family })
}

pub fn Garden.first_free(self, among: [Place]) -> Place? {
  among.first_where(place => not @plants.has(place))
}

fn Garden.plant_at(self, place: Place) -> read Plant {
  if not place.is_within_reach(@tram) { fail Refusal.out_of_reach }
  @plants.get(place) else fail Refusal.nothing_there
}

// A plant that's fit to give a cutting or a seed.
fn Garden.parent_at(self, place: Place) -> read Plant {
  parent = @plant_at(place)
  if place is :pot(_) { fail Refusal.not_in_a_bed }
  if not parent.is_grown() { fail Refusal.too_small }
  parent
}

// Nothing that a player has seen could tell these two gardens apart, though their genes may differ.
pub spec fn look_alike(one: Garden, other: Garden) -> Bool {
  one.day == other.day
    and one.tram == other.tram
    and identical(one.plants, other.plants)
    and identical(one.trials, other.trials)
    and one.families.size == other.families.size
    and (every id, it in one.families {
      other.families[id].name == it.name and other.families[id].parents == it.parents
    })
    and (every trial in one.trials {
      one.genes_of(trial.family).form_at(trial.station)
        == other.genes_of(trial.family).form_at(trial.station)
    })
}
