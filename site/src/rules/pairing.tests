import ./wild { ghost, moon }

fn plot(number: places.Plot) -> Place { :bed(:summit, number) }

test "one family takes its lowest two plants of eight leaves, and each lack is named" {
  var it = Garden()
  expect readiness(it, moon, moon) == :lacking([:no_second_plant(moon)])
  expect readiness(it, ghost, ghost) == :lacking([:no_plant(ghost)])
  for _ in 0..3 { _ = it.take_cutting(plot(2)) }
  expect readiness(it, 0, ghost) == :lacking([:no_plant(0), :no_plant(ghost), :no_free_pot])

  it.move(:pot(0), plot(4))
  it.move(:pot(1), plot(3))
  expect readiness(it, moon, moon) == :lacking([:too_small(moon)])
  it.pass_day(:summit)
  it.move(:pot(2), plot(0))
  expect readiness(it, moon, moon) == :ready(plot(2), plot(3))
}

test "two families give their lowest grown plants, with the first chosen first" {
  var it = Garden()
  it.move(it.take_cutting(plot(2)), plot(1))
  it.pass_day(:summit)
  seed = it.cross(plot(1), plot(2), 0)
  expect readiness(it, 5, moon) == :lacking([:no_plant(5)])
  it.move(seed, plot(4))
  expect readiness(it, 5, 5) == :lacking([:no_second_plant(5), :too_small(5)])
  for _ in 0..2 {
    expect readiness(it, moon, 5) == :lacking([:too_small(5)])
    it.pass_day(:summit)
  }

  it.move(it.take_cutting(plot(4)), plot(0))
  expect readiness(it, 5, moon) == :ready(plot(4), plot(1))
  expect readiness(it, moon, 5) == :ready(plot(1), plot(4))
}
