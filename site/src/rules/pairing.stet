// The seedlings that two families have had, and what it takes to cross them.
import ./garden { Garden, Parents }
import ./places { Place, Plot }
import ./plant { FamilyId }

// The seedlings of these two, whichever was the mother, lost ones too, with the newest first.
pub fn seedlings(of: Garden, one: FamilyId, other: FamilyId) -> List<FamilyId> {
  claim every id: FamilyId {
    result.has(id)
      == (id < of.families.size
        and of.families[id].parents is some(it)
        and ((it.mother, it.father) == (one, other) or (it.father, it.mother) == (one, other)))
  }

  claim every later in 1..result.size { result[later - 1] > result[later] }

  (this_way, that_way) =
    (Parents { mother: one, father: other }, Parents { mother: other, father: one })
  newest_first(of)
    .filter(id => of.families[id].parents == this_way or of.families[id].parents == that_way)
}

fn newest_first(of: Garden) -> List<FamilyId> {
  claim every family: FamilyId { result.has(family) == (family < of.families.size) }
  claim every later in 0..result.size {
    every earlier in 0..later { result[earlier] > result[later] }
  }

  List.filled_by(of.families.size, family => FamilyId(family)).reversed()
}

// What stands in the way of a cross.
pub type Lack = no_plant(FamilyId) | no_second_plant(FamilyId) | too_small(FamilyId) | no_free_pot

pub type Readiness = ready(Place, Place) | lacking(List<Lack>)

// The plots to cross in the bed where the tram stands, or else all that's missing.
pub fn readiness(of: Garden, one: FamilyId, other: FamilyId) -> Readiness {
  // The cross is offered just when the garden would allow one, and the reasons given are true.
  claim (result is :ready(_, _))
    == (of.has_free_pot()
      and (any hers: Plot {
        any his: Plot {
          hers != his and is_fit(of, one, hers) and is_fit(of, other, his)
        }
      }))

  claim match result {
    :ready(mother, father) => mother is :bed(here, hers)
      and father is :bed(there, his)
      and here == of.tram
      and there == of.tram
      and hers != his
      and is_fit(of, one, hers)
      and is_fit(of, other, his)
      and (every plot: Plot { plot >= hers or not is_fit(of, one, plot) })
      and (every plot: Plot { plot >= his or plot == hers or not is_fit(of, other, plot) })
    :lacking(lacks) => lacks.size > 0 and (every it in lacks { is_true(it, of, one, other) })
  }

  claim never panics

  var lacks = lacks_of(of, one, needed: if one == other { 2 } else { 1 })
  if one != other { lacks.append(lacks_of(of, other, needed: 1)) }
  if of.first_free(places.pots) is none { lacks.push(:no_free_pot) }
  if not lacks.is_empty() { return :lacking(lacks) }
  (first, second) = (grown(of, one)[0], grown(of, other)[if one == other { 1 } else { 0 }])
  prove first != second and is_fit(of, one, first) and is_fit(of, other, second)
  :ready(:bed(of.tram, first), :bed(of.tram, second))
}

spec fn is_in(of: Garden, family: FamilyId, plot: Plot) -> Bool {
  of.plants.get(:bed(of.tram, plot)) is some(it) and it.family == family
}

spec fn is_fit(of: Garden, family: FamilyId, plot: Plot) -> Bool {
  is_in(of, family, plot) and of.can_breed_from(:bed(of.tram, plot))
}

spec fn is_true(lack: Lack, of: Garden, one: FamilyId, other: FamilyId) -> Bool {
  match lack {
    :no_plant(family) =>
      (family == one or family == other) and (every plot: Plot { not is_in(of, family, plot) })
    :no_second_plant(family) =>
      family == one == other and plots.count(plot => is_in(of, family, plot)) == 1
    :too_small(family) => (family == one or family == other)
      and (any plot: Plot { is_in(of, family, plot) and not is_fit(of, family, plot) })
    :no_free_pot => not of.has_free_pot()
  }
}

fn lacks_of(of: Garden, family: FamilyId, needed: Int) -> List<Lack> {
  here = planted(of, family).size
  if here == 0 { return [:no_plant(family)] }

  var lacks = List<Lack>()
  if here < needed { lacks.push(:no_second_plant(family)) }
  if grown(of, family).size < min(here, needed) { lacks.push(:too_small(family)) }
  lacks
}

const plots: List<Plot> = [0, 1, 2, 3, 4]

// The family's plots in this bed, from the lowest number up.
fn planted(of: Garden, family: FamilyId) -> List<Plot> {
  plots.filter(plot => of.plants.get(:bed(of.tram, plot))?.family == family)
}

fn grown(of: Garden, family: FamilyId) -> List<Plot> {
  claim every plot: Plot { result.has(plot) == is_fit(of, family, plot) }
  claim every later in 0..result.size {
    every earlier in 0..later { result[earlier] < result[later] }
  }

  planted(of, family).filter(plot => of.plants[:bed(of.tram, plot)].is_grown())
}
