// Which families can be planned with, and what it takes to cross two of them.
import ./garden { Garden }
import ./plant { FamilyId }

// The families that have a plant anywhere, even a seed in a pot, with the newest first.
pub fn living(of: Garden) -> List<FamilyId> {
  alive = Set.of(of.plants.values().map(it => it.family))
  newest_first(of).filter(family => alive.has(family))
}

fn newest_first(of: Garden) -> List<FamilyId> {
  List.filled_by(of.families.size, age => of.families.size - 1 - age)
}
