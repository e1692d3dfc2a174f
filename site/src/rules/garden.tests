import ./breeding { ready_to_cross, travel }
import ./plant { Growth }
import ./wild { ghost, moon }

const moon_at_home: Place = :bed(:summit, 2)

test "a cutting rests in its pot, and then grows the leaves of its new home" {
  var garden = Garden()
  pot = garden.take_cutting(moon_at_home)
  travel(edit garden, :orchard)
  expect garden.day == 5
  expect garden.plants[pot].history() == [Growth { station: :summit, leaves: 4 }]

  garden.move(pot, :bed(:orchard, 0))
  expect not garden.trials.has(Trial { family: moon, station: :orchard })
  garden.pass_day(:orchard)
  expect garden.plants[:bed(:orchard, 0)].history()
    == [Growth { station: :orchard, leaves: 4 }, Growth { station: :summit, leaves: 4 }]
  expect Station.all.filter(station => garden.trials.has(Trial { family: moon, station }))
    == [:orchard, :summit]
}

test "the tram has room for three pots" {
  var garden = Garden()
  for _ in 0..3 { _ = garden.take_cutting(moon_at_home) }
  expect garden.take_cutting(moon_at_home) fails Refusal.no_free_pot
  expect garden.move(moon_at_home, :pot(1)) fails Refusal.occupied
}

test "only the bed where the tram stands can be tended" {
  var garden = Garden()
  expect garden.take_cutting(:bed(:clouds, 2)) fails Refusal.out_of_reach
  expect garden.move(moon_at_home, :bed(:clouds, 0)) fails Refusal.out_of_reach
  expect garden.move(:bed(:summit, 0), :pot(0)) fails Refusal.nothing_there
}

test "a cutting needs a day in a bed before it can give another" {
  var garden = Garden()
  pot = garden.take_cutting(moon_at_home)
  expect garden.take_cutting(pot) fails Refusal.not_in_a_bed
  garden.move(pot, :bed(:summit, 0))
  expect garden.take_cutting(:bed(:summit, 0)) fails Refusal.too_small
  garden.pass_day(:summit)
  expect garden.take_cutting(:bed(:summit, 0)) == pot
}

pub fn hidden_genes(garden: Garden, family: FamilyId) -> Genes { garden.families[family].genes }

// No move does this. It's for asking what would change if the genes were different.
pub fn with_genes(take garden: Garden, family: FamilyId, others: Genes) -> Garden {
  garden.families[family].genes = others
  garden
}

// The same for all the families at once, so that seedlings can change along with their parents.
pub fn with_all_genes(take garden: Garden, others: [Genes]) -> Garden {
  for family, it in others { garden.families[family].genes = it }
  garden
}

// A seedling that was bred and composted, without the journeys that would take.
pub fn with_lost_seedling(take garden: Garden, parents: Parents, luck: u16) -> Garden {
  (mother, father) = (garden.families[parents.mother], garden.families[parents.father])
  name = names.for_seedling(garden.families.size - 5)
  garden.families.push(Family {
    name,
    genes: genes.cross(mother.genes, father.genes, luck),
    parents,
  })

  garden
}

pub fn with_trial(take garden: Garden, trial: Trial) -> Garden {
  garden.trials.add(trial)
  garden
}

// A save from before names had to differ could have any name here.
pub fn with_name(take garden: Garden, family: FamilyId, name: Str) -> Garden {
  garden.families[family].name = name
  garden
}

test "a cross starts a new family, as a seed in a pot" {
  var garden = ready_to_cross()
  expect garden.cross(:bed(:clouds, 0), :bed(:clouds, 0), 0) fails Refusal.same_plant
  pot = garden.cross(:bed(:clouds, 0), :bed(:clouds, 2), 0)
  expect garden.plants[pot] == Plant { family: 5 }
  expect garden.families[5].name == "Morning Bell"
  expect garden.families[5].parents == Parents { mother: moon, father: ghost }
  expect garden.families[5].genes.petals == genes.Pair { first: :rose, second: :coral }
}

test "anything can be composted but the last plant of a wild family" {
  var garden = ready_to_cross()
  seed = garden.cross(:bed(:clouds, 0), :bed(:clouds, 2), 0)
  garden.compost(seed)
  garden.compost(:bed(:clouds, 0))
  expect garden.compost(:bed(:clouds, 2)) fails Refusal.last_wild_plant
  expect garden.plants.size == 5 and garden.families.size == 6
}

test "a family is alive while it has a plant anywhere, and each is listed once, newest first" {
  var garden = ready_to_cross()
  for _ in 0..2 { _ = garden.cross(:bed(:clouds, 0), :bed(:clouds, 2), 0) }
  garden.compost(:pot(0))
  _ = garden.take_cutting(:bed(:clouds, 2))
  expect garden.living() == [6, moon, ghost, 2, 1, 0]
  expect garden.is_alive(6) and not garden.is_alive(5)
  expect garden.places_of(moon) == [moon_at_home, :bed(:clouds, 0)] and garden.places_of(5) == []
}

test "a family can be renamed, but not to nothing" {
  var garden = Garden()
  garden.rename(moon, " Pincushion ")
  expect garden.rename(moon, "  ") fails Refusal.unfit_name
  expect garden.families[moon].name == "Pincushion"
}

test "a name that an old save has twice is taken for both, until one gives it up" {
  var garden = with_name(Garden(), moon, "Ghost Velvet")
  expect garden.rename(moon, "GHOST VELVET") fails Refusal.name_taken("Ghost Velvet")
  garden.rename(ghost, "Shroud")
  expect garden.rename(moon, "GHOST VELVET") succeeds
}

fn next_seed(edit garden: Garden) -> Text {
  garden.compost(garden.cross(:bed(:clouds, 0), :bed(:clouds, 2), 0))
  garden.families[garden.families.size - 1].name
}

test "a seed passes over a run of taken names, and doesn't go back for one that's given up" {
  var garden = ready_to_cross()
  expect next_seed(edit garden) == "Morning Bell"
  for family in 0..6 {
    garden.rename(family, names.for_seedling(family + 1).upper_ascii())
  }

  expect next_seed(edit garden) == "Velvet Penny"
  garden.rename(0, "Doily")
  garden.rename(2, "Antimacassar")
  expect next_seed(edit garden) == "Lantern Waltz"
}

test "a seed's name is found even when the pairs of words have all been used" {
  var garden = ready_to_cross()
  garden.rename(moon, "morning  bell 2")
  seeds = List.filled_by(143, number => names.for_seedling(number))
  for name in seeds { expect next_seed(edit garden) == name }
  expect next_seed(edit garden) == "Little Bonnet 2"
}

test "a garden reads back as it was saved" {
  var garden = ready_to_cross()
  _ = garden.cross(:bed(:clouds, 0), :bed(:clouds, 2), 0)
  expect json.try_decode<Garden>(json.encode(garden)) == garden
}

test "a saved garden whose plant has no family is turned away" {
  damaged = json.encode(Garden()).replace(`"family":4,"leaves"`, `"family":9,"leaves"`)
  expect json.try_decode<Garden>(damaged) is none
}

test "a saved garden with a sixth wild family is turned away" {
  var garden = ready_to_cross()
  _ = garden.cross(:bed(:clouds, 0), :bed(:clouds, 2), 0)
  damaged = json.encode(garden).replace(`"parents":{"mother":4,"father":3}`, `"parents":null`)
  expect damaged != json.encode(garden)
  expect json.try_decode<Garden>(damaged) is none
}

test "a saved seedling is turned away if its parents couldn't have given it its genes" {
  var garden = ready_to_cross()
  _ = garden.cross(:bed(:clouds, 0), :bed(:clouds, 2), 0)
  (cold, fog) = (genes.Response.follows(:cold), genes.Response.follows(:fog))
  (first, second, is_possible) = each(
    (cold, fog, true),
    (fog, cold, true),
    (cold, cold, false),
    (genes.Response.steady, fog, false),
  )

  saved = json.encode(garden.families[5])
  silver = genes.Pair { first, second }
  edited = Family { ..garden.families[5], genes: Genes { ..garden.families[5].genes, silver } }
  read_back = json.try_decode<Garden>(json.encode(garden).replace(saved, json.encode(edited)))
  expect read_back?.families.last() == if is_possible { some(edited) } else { none }
}

test "the garden won't say how a family would look where it hasn't been tried" {
  expect Station.all.filter(station => Garden().form_seen(moon, station) is not none) == [:summit]
}
