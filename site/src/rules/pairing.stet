// Which families can be planned with, and what it takes to cross two of them.
import ./garden { Garden, Parents }
import ./plant { FamilyId }

// The families that have a plant anywhere, even a seed in a pot, with the newest first.
pub fn living(of: Garden) -> List<FamilyId> {
  alive = Set.of(of.plants.values().map(it => it.family))
  newest_first(of).filter(family => alive.has(family))
}

fn newest_first(of: Garden) -> List<FamilyId> {
  List.filled_by(of.families.size, age => of.families.size - 1 - age)
}

// The seedlings of these two, whichever was the mother, lost ones too, with the newest first.
pub fn seedlings(of: Garden, one: FamilyId, other: FamilyId) -> List<FamilyId> {
  (this_way, that_way) = (Parents { mother: one, father: other }, Parents { mother: other, father: one })
  newest_first(of).filter(id => of.families[id].parents == this_way or of.families[id].parents == that_way)
}
