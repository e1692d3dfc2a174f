// Which families can be planned with, and what it takes to cross two of them.
import ./garden { Garden, Parents }
import ./places { Place }
import ./plant { FamilyId }

// The families that have a plant anywhere, even a seed in a pot, with the newest first.
pub fn living(of: Garden) -> List<FamilyId> {
  alive = Set.of(of.plants.values().map(it => it.family))
  newest_first(of).filter(family => alive.has(family))
}

fn newest_first(of: Garden) -> List<FamilyId> {
  List.filled_by(of.families.size, age => of.families.size - 1 - age)
}

// The seedlings of these two, whichever was the mother, lost ones too, with the newest first.
pub fn seedlings(of: Garden, one: FamilyId, other: FamilyId) -> List<FamilyId> {
  (this_way, that_way) =
    (Parents { mother: one, father: other }, Parents { mother: other, father: one })
  newest_first(of)
    .filter(id => of.families[id].parents == this_way or of.families[id].parents == that_way)
}

// What stands in the way of a cross.
pub type Lack = no_plant(FamilyId) | no_second_plant(FamilyId) | too_small(FamilyId) | no_free_pot

pub type Readiness = ready(Place, Place) | lacking(List<Lack>)

// The plots to cross in the bed where the tram stands, or else all that's missing.
pub fn readiness(of: Garden, one: FamilyId, other: FamilyId) -> Readiness {
  var lacks = lacks_of(of, one, needed: if one == other { 2 } else { 1 })
  if one != other { lacks.append(lacks_of(of, other, needed: 1)) }
  if of.first_free(places.pots) is none { lacks.push(:no_free_pot) }
  if not lacks.is_empty() { return :lacking(lacks) }
  :ready(grown(of, one)[0], grown(of, other)[if one == other { 1 } else { 0 }])
}

fn lacks_of(of: Garden, family: FamilyId, needed: Int) -> List<Lack> {
  here = planted(of, family).size
  if here == 0 { return [:no_plant(family)] }

  var lacks = List<Lack>()
  if here < needed { lacks.push(:no_second_plant(family)) }
  if grown(of, family).size < min(here, needed) { lacks.push(:too_small(family)) }
  lacks
}

// The family's plots in this bed, from the lowest number up.
fn planted(of: Garden, family: FamilyId) -> List<Place> {
  places.bed_at(of.tram).filter(plot => of.plants.get(plot)?.family == family)
}

fn grown(of: Garden, family: FamilyId) -> List<Place> {
  planted(of, family).filter(plot => of.plants[plot].is_grown())
}
