import ./breeding { plain_seedlings, sown, travel }
import ./chart
import ./garden { Refusal }
import ./stations { Station }
import ./wandering

fn plots(at: Station, numbers: [Plot]) -> List<Place> { numbers.map(plot => Place.bed(at, plot)) }

test "a wild family keeps one plant, unless it has another in a pot or another bed" {
  var it = Garden()
  travel(edit it, :clouds)
  expect it.weed() fails Refusal.nothing_to_weed
  for plot in plots(:clouds, [3, 0]) { it.move(it.take_cutting(:bed(:clouds, 2)), plot) }
  expect weeds(it) == plots(:clouds, [0, 2])

  pot = it.take_cutting(:bed(:clouds, 2))
  expect weeds(it) == plots(:clouds, [0, 2, 3])
  travel(edit it, :summit)
  it.move(pot, :bed(:summit, 0))
  travel(edit it, :clouds)
  expect it.weed() == plots(:clouds, [0, 2, 3])
  expect it.plants.has(:bed(:summit, 0))
}

test "a plant stays until its family has been tried here, and then even a new cutting goes" {
  var it = Garden()
  for _ in 0..2 { _ = it.take_cutting(:bed(:summit, 2)) }
  travel(edit it, :clouds)
  it.move(:pot(0), :bed(:clouds, 4))
  expect weeds(it) == []
  it.pass_day(:clouds)
  it.move(:pot(1), :bed(:clouds, 0))
  expect weeds(it) == plots(:clouds, [0, 4])
}

test "a bred family is lost just when all its plants are weeds, and is named once" {
  var it = sown(2)
  expect weeds(it) == []
  for _ in 0..2 { it.pass_day(:summit) }
  expect weeds(it) == [] and families_lost(it) == []

  it = plain_seedlings()
  expect weeds(it) == plots(:orchard, [0, 1, 4]) and families_lost(it) == [6, 5]
  _ = it.take_cutting(:bed(:orchard, 1))
  expect weeds(it) == plots(:orchard, [0, 1, 4]) and families_lost(it) == [6]
}

// What a conductor would do by hand: look each plant up in the chart, and try to compost the plain.
fn weed_by_hand(edit it: Garden) -> List<Place> {
  var gone = List<Place>()
  for place in places.bed_at(it.tram) {
    family = (it.plants.get(place) else continue).family
    form = chart.row(it, family).at(it.tram) else continue
    if form.charms().size >= 3 { continue }
    it.compost(place) catch _ { continue }
    gone.push(place)
  }

  gone
}

test "weeding does what composting by the chart would, one plant at a time" {
  set_time_limit(120s)
  var counts = Set<Int>()
  for seed in 0..30 {
    for before in wandering.gardens(seed) {
      var by_hand = copy before, at_once = copy before
      gone = at_once.weed() catch _ { [] }
      expect gone == weed_by_hand(edit by_hand) and at_once == by_hand
      lost = before.living().filter(family => not by_hand.living().has(family))
      expect families_lost(before) == lost
      counts.add(gone.size)
    }
  }

  expect counts.size == 6
}
