// What the page looks up in the garden that's showing.
import ./game
import ./rules/chart
import ./rules/deduction { Known }
import ./rules/places { Place }
import ./rules/plant { FamilyId }

pub live rows = chart.rows(game.current)

// What can be deduced of each family's genes. It's worked out only while something shows it.
pub live deduced = deduction.known(game.current)

pub live pots_aboard = places.pots.count(pot => game.current.plants.has(pot))

// The name of the family of the plant that's there.
pub fn name_at(place: Place) -> Text {
  plant = game.current.plants.get(place) else return "Nothing"
  game.current.families[plant.family].name
}

// What can be deduced of the plant that's there.
pub fn known_at(place: Place) -> Known? { @deduced[(try game.current.plants.get(place)).family] }

// A view may hold a family's id for a moment after a new game has done away with it.
pub fn row(family: FamilyId) -> chart.Row? {
  if family < game.current.families.size { chart.row(game.current, family) } else { none }
}
