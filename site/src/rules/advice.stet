// What a player might do next. It goes only by what they can see, and never looks at a gene.
import ./chart { Rosette }
import ./garden { Garden, Trial }
import ./places { Place }
import ./plant { FamilyId }
import ./stations { Station }

// After this many plantings, the wild five included, it's time to mention crosses.
const plantings_before_crossing = 9

pub type Advice =
  | take_a_cutting(FamilyId, Source)
  | ride_away(FamilyId)
  | plant_it(FamilyId)
  | make_room(FamilyId, Remedy)
  | free_a_pot(Remedy)
  | let_it_grow(FamilyId)
  | compare_more
  | make_a_cross
  | cross_again
  | follow_up(FamilyId, Source)
  | keep_breeding
  | won(Rosette)

// Where a plant of some family can be had, to try at another stop.
pub type Source = aboard | ready(Place) | too_small | away(Station)

// What to do about a full bed, or full pots.
pub type Remedy = compost(Place) | dig_up | plant_out | ride_on | thin_out

// The player has each plant that the advice sends them to use, and the garden will allow what it
// asks. What it can't see to, such as the size of two parents not yet chosen, its words mention.
spec fn can_be_followed(advice: Advice, of: Garden) -> Bool {
  match advice {
    :take_a_cutting(family, source) | :follow_up(family, source) =>
      is_found_at(source, of, family) and (source == :aboard or of.has_free_pot())
    :ride_away(family) => has_plant(of, family, none)
    :plant_it(family) => has_plant(of, family, none) and has_free_plot(of, of.tram)
    :make_room(family, remedy) =>
      has_plant(of, family, none) and not has_free_plot(of, of.tram) and helps(remedy, of, of.tram)
    :free_a_pot(remedy) => not of.has_free_pot() and helps(remedy, of, none)
    :let_it_grow(family) => has_plant(of, family, of.tram)
    :compare_more | :make_a_cross => of.has_free_pot()
    :cross_again | :keep_breeding =>
      of.has_free_pot() and (any _, it in of.plants { of.families[it.family].parents is not none })
    :won(_) => true
  }
}

spec fn is_found_at(source: Source, of: Garden, family: FamilyId) -> Bool {
  match source {
    :aboard => has_plant(of, family, none)
    :ready(plot) => of.can_breed_from(plot) and of.plants[plot].family == family
    :too_small => has_plant(of, family, of.tram)
      and (every place, it in of.plants { it.family != family or not of.can_breed_from(place) })
    :away(station) => station != of.tram and has_plant(of, family, station)
  }
}

// The remedy isn't refused, and leads to room. It never picks the last of a family for the compost
// heap, and leaves that choice to the player only if there's no room anywhere. `full` is none for
// the pots.
spec fn helps(remedy: Remedy, of: Garden, full: Station?) -> Bool {
  match remedy {
    :compost(spare) => spare.station() == full
      and of.can_compost(spare)
      and (any place, it in of.plants { place != spare and it.family == of.plants[spare].family })
    :dig_up => full is not none and of.has_free_pot()
    :plant_out => full is none and has_free_plot(of, of.tram)
    :ride_on => any station: Station { station != of.tram and has_free_plot(of, station) }
    :thin_out =>
      (every place: Place { of.plants.has(place) }) and (any place: Place { of.can_compost(place) })
  }
}

// In that station's bed, or with none in a pot.
spec fn has_plant(of: Garden, family: FamilyId, station: Station?) -> Bool {
  any place, it in of.plants { it.family == family and place.station() == station }
}

spec fn has_free_plot(of: Garden, station: Station) -> Bool {
  any plot: places.Plot { not of.plants.has(:bed(station, plot)) }
}

// What the advice says of a planting is what the chart shows.
spec fn agrees_with_the_chart(advice: Advice, of: Garden) -> Bool {
  match advice {
    :plant_it(family) | :make_room(family, _) | :let_it_grow(family) =>
      not of.trials.has(Trial { family, station: of.tram })
    :follow_up(family, _) => every station: Station {
      not of.trials.has(Trial { family, station })
        or of.genes_of(family).form_at(station).is_lovely()
    }
    :won(rosette) => any row in chart.rows(of) { row.rosette() == rosette }
    else => true
  }
}

pub fn next(of: Garden) -> Advice {
  claim can_be_followed(result, of)
  claim agrees_with_the_chart(result, of)
  claim never panics

  rows = chart.rows(of)
  if rows.any(row => row.rosette() == :flawless) { return :won(:flawless) }
  if rows.any(row => row.rosette() == :lovely) { return :won(:lovely) }
  if untried_here(of, in_a_pot: false) is some(family) { return :let_it_grow(family) }
  if untried_here(of, in_a_pot: true) is some(family) {
    if has_room(of, places.bed_at(of.tram)) { return :plant_it(family) }
    return :make_room(family, for_a_full_bed(of))
  }

  aim = if of.seedling_count() == 0 { before_any_cross(of) } else { after_a_cross(of, rows) }
  if needs_a_pot(aim) and not has_room(of, places.pots) { return :free_a_pot(for_full_pots(of)) }
  aim
}

fn needs_a_pot(aim: Advice) -> Bool { aim is not (:ride_away(_) | :follow_up(_, :aboard)) }

fn after_a_cross(of: Garden, rows: [chart.Row]) -> Advice {
  if not of.plants.any((_, it) => of.is_bred(it.family)) { return :make_a_cross }

  hopefuls = rows.filter(row => is_hopeful(of, row))
  if hopefuls.max_by(row => row.lovely_stops()) is some(row) {
    return :follow_up(row.family, source_of(of, row.family))
  }

  if has_grandchild(of) { :keep_breeding } else { :cross_again }
}

fn before_any_cross(of: Garden) -> Advice {
  if of.trials.size >= plantings_before_crossing { return :make_a_cross }
  if of.trials.size > Station.all.size and has_room(of, places.pots) { return :compare_more }
  if families_in(of, places.pots).first() is some(family) { return :ride_away(family) }
  if families_in(of, places.bed_at(of.tram)).first() is some(family) {
    return :take_a_cutting(family, source_of(of, family))
  }

  // Only a save that has been edited gets here, with nothing tried and no plant within reach.
  :compare_more
}

// The handiest plant of a family that's still alive.
fn source_of(of: Garden, family: FamilyId) -> Source {
  require of.is_alive(family)
  claim is_found_at(result, of, family)

  homes = of.places_of(family)
  if homes.any(place => place is :pot(_)) { return :aboard }

  here = homes.filter(place => place.station() == of.tram)
  if here.first_where(plot => of.plants[plot].is_grown()) is some(plot) { return :ready(plot) }
  if not here.is_empty() { return :too_small }
  :away(homes[0].station() else panic("none of them is in a pot"))
}

fn has_room(of: Garden, among: [Place]) -> Bool { of.first_free(among) is not none }

fn for_a_full_bed(of: Garden) -> Remedy {
  proved require not has_free_plot(of, of.tram)
  claim helps(result, of, of.tram)

  if spare(of, places.bed_at(of.tram)) is some(plot) { return :compost(plot) }
  if has_room(of, places.pots) { :dig_up } else { for_no_room_here(of) }
}

fn for_full_pots(of: Garden) -> Remedy {
  proved require not of.has_free_pot()
  claim helps(result, of, none)

  if has_room(of, places.bed_at(of.tram)) { return :plant_out }
  if spare(of, places.pots) is some(pot) { :compost(pot) } else { for_no_room_here(of) }
}

fn for_no_room_here(of: Garden) -> Remedy {
  proved require not of.has_free_pot() and not has_free_plot(of, of.tram)
  claim helps(result, of, none) and helps(result, of, of.tram)

  if Station.all.any(station => has_room(of, places.bed_at(station))) { return :ride_on }
  prove every station: Station { not has_free_plot(of, station) }

  // Of six plants, at most five are the last of a wild family.
  prove of.can_compost(:pot(0)) or (any plot: places.Plot { of.can_compost(:bed(of.tram, plot)) })
  :thin_out
}

// A plant whose family would live on without it.
fn spare(of: Garden, among: [Place]) -> Place? {
  among.first_where(place => of.plants.has(place) and not of.is_last_of_family(place))
}

fn families_in(of: Garden, among: [Place]) -> List<FamilyId> {
  among.filter_map(place => of.plants.get(place)?.family)
}

// A family that's on the tram, or else in the bed beside it, and isn't yet charted at this stop.
fn untried_here(of: Garden, in_a_pot: Bool = false) -> FamilyId? {
  claim if result is some(family) {
    has_plant(of, family, if in_a_pot { none } else { some(of.tram) })
  }

  families_in(of, if in_a_pot { places.pots } else { places.bed_at(of.tram) })
    .first_where(family => not of.trials.has(Trial { family, station: of.tram }))
}

// A living seedling that has been lovely wherever it's been tried.
fn is_hopeful(of: Garden, row: chart.Row) -> Bool {
  claim if result {
    every station: Station {
      if row.at(station) is some(form) { form.is_lovely() }
    }
  }

  of.is_bred(row.family) and row.lovely_stops() == row.tried().size and of.is_alive(row.family)
}

fn has_grandchild(of: Garden) -> Bool {
  of.families.any(it => {
    it.parents is some(parents) and (of.is_bred(parents.mother) or of.is_bred(parents.father))
  })
}

// The advice is the same, whatever the untried plantings would show.
pub proof fn gives_nothing_away(one: Garden, other: Garden) {
  require garden.look_alike(one, other)
  claim next(one) == next(other)

  chart.gives_nothing_away(one, other)
  prove one.seedling_count() == other.seedling_count()
  prove has_grandchild(one) == has_grandchild(other)
  prove every row in chart.rows(one) { is_hopeful(one, row) == is_hopeful(other, row) }
  filter_same(chart.rows(one), row => is_hopeful(one, row), row => is_hopeful(other, row))
  prove chart.rows(one).filter(row => is_hopeful(one, row))
    == chart.rows(other).filter(row => is_hopeful(other, row))
  prove before_any_cross(one) == before_any_cross(other)
}
