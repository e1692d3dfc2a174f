import ./plant { Growth }

const moon = 4
const moon_at_home: Place = :bed(:summit, 2)

fn ride(edit garden: Garden, goal: Station) {
  while garden.tram != goal { garden.pass_day(goal) }
}

test "a cutting rests in its pot, and then grows the leaves of its new home" {
  var garden = Garden()
  pot = garden.take_cutting(moon_at_home)
  ride(edit garden, :orchard)
  expect garden.day == 5
  expect garden.plants[pot].history() == [Growth { station: :summit, leaves: 4 }]

  garden.move(pot, :bed(:orchard, 0))
  expect not garden.trials.has(Trial { family: moon, station: :orchard })
  garden.pass_day(:orchard)
  expect garden.plants[:bed(:orchard, 0)].history()
    == [Growth { station: :orchard, leaves: 4 }, Growth { station: :summit, leaves: 4 }]
  expect Station.all.filter(station => garden.trials.has(Trial { family: moon, station }))
    == [:orchard, :summit]
}

test "the tram has room for three pots" {
  var garden = Garden()
  for _ in 0..3 { _ = garden.take_cutting(moon_at_home) }
  expect garden.take_cutting(moon_at_home) fails Refusal.no_free_pot
  expect garden.move(moon_at_home, :pot(1)) fails Refusal.occupied
}

test "only the bed where the tram stands can be tended" {
  var garden = Garden()
  expect garden.take_cutting(:bed(:clouds, 2)) fails Refusal.out_of_reach
  expect garden.move(moon_at_home, :bed(:clouds, 0)) fails Refusal.out_of_reach
  expect garden.move(:bed(:summit, 0), :pot(0)) fails Refusal.nothing_there
}

test "a cutting needs a day in a bed before it can give another" {
  var garden = Garden()
  pot = garden.take_cutting(moon_at_home)
  expect garden.take_cutting(pot) fails Refusal.not_in_a_bed
  garden.move(pot, :bed(:summit, 0))
  expect garden.take_cutting(:bed(:summit, 0)) fails Refusal.too_small
  garden.pass_day(:summit)
  expect garden.take_cutting(:bed(:summit, 0)) == pot
}
