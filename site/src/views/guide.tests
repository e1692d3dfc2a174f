import test_tabs { BrowserTab, css, open_tab, wait }
import ../helpers { cross_at_cloud_gate, open_saved, ride }
import ../rules/breeding { hoard, one_stop_from_a_rosette, travel }
import ../rules/garden { Garden }
import ../rules/places

with test_tabs

fn advises(tab: BrowserTab, words: Str) -> Bool { tab.has_text(css(".advice"), words) }

test "following the advice leads from a first cutting to crossing" {
  tab = open_tab("/")
  expect advises(tab, "Take a cutting") and tab.is_visible("Your best so far: 1 of 5")
  tab.click("Take a cutting")
  expect advises(tab, "Choose a stop")
  ride(tab, "Orchard Halt")
  expect advises(tab, "Moon Cushion hasn't been tried at this stop")
  tab.click("Plant in plot 1")
  expect advises(tab, "Wait a day or ride on, and Moon Cushion")
  tab.click("Wait a day")
  for stop in ["Fern Bridge", "Larch Meadow", "Cloud Gate"] {
    expect advises(tab, "Try the other wild plants")
    tab.click("Take a cutting")
    ride(tab, stop)
    tab.click("Plant in plot 1")
    tab.click("Wait a day")
  }

  expect advises(tab, "cross them")
}

test "a seedling is worth following up until it disappoints" {
  tab = open_tab("/")
  cross_at_cloud_gate(tab)
  tab.click("Plant in plot 5")
  tab.click("Wait a day")
  expect advises(tab, "Morning Bell has been lovely wherever you've tried it")
  tab.click("Dig up")
  ride(tab, "Larch Meadow")
  tab.click("Plant in plot 1")
  tab.click("Wait a day")
  expect advises(tab, "One cross won't be enough")
  tab.click("Cross with…")
  tab.click("Meadow Button in plot 3")
  tab.click("Little Bonnet, pot 1")
  tab.click("Compost")
  tab.click("Compost it")
  expect advises(tab, "Seeds of one cross can differ")
}

test "the hearts count the best family's lovely stops" {
  tab = open_saved(one_stop_from_a_rosette(false))
  expect tab.is_visible("Your best so far: 4 of 5") and tab.count(css(".hearts .won")) == 4
  tab.click("Plant in plot 1")
  tab.click("Wait a day")
  tab.click("Keep gardening")
  expect tab.is_visible("Your best so far: 5 of 5") and advises(tab, "For the gold rosette")
}

test "the instructions open and close" {
  tab = open_tab("/")
  tab.click("How to play")
  expect tab.count(css(".instructions li")) == 4
  expect tab.has_text(css(".instructions"), "Press Plan a cross")
  expect tab.has_text(css(".instructions"), "Press Weed this bed")
  tab.click("Close")
  expect tab.count(css(".instructions")) == 0
}

test "the first advice calls a plant lovely only where it is" {
  tab = open_tab("/")
  expect advises(tab, "Take a cutting") and advises(tab, "Three charms") and advises(tab, "lovely")
  for stop in ["Cloud Gate", "Larch Meadow", "Fern Bridge", "Orchard Halt"] {
    ride(tab, stop)
    expect advises(tab, "Take a cutting")
    expect not advises(tab, "lovely") and not advises(tab, "Three charms")
  }
}

test "with nothing selected, the advice names the plant that it means" {
  tab = open_tab("/")
  tab.click("Take a cutting")
  ride(tab, "Cloud Gate")
  tab.click("Moon Cushion, pot 1")
  tab.click("Compost")
  expect tab.is_visible("Choose a plant in the bed, or a pot on the tram.")
  expect not advises(tab, "this plant")
  expect advises(tab, "Ghost Velvet") and advises(tab, "Take a cutting")
}

test "a plant that's been dug up isn't called a cutting" {
  tab = open_tab("/")
  tab.click("Dig up")
  expect advises(tab, "Choose a stop") and not advises(tab, "cutting")
}

test "a full bed needs room before anything can be planted" {
  tab = open_tab("/")
  for plot in [1, 2, 4, 5] {
    tab.click("Moon Cushion, plot 3")
    tab.click("Take a cutting")
    tab.click("Plant in plot {plot}")
  }

  ride(tab, "Cloud Gate")
  tab.click("Take a cutting")
  ride(tab, "Summit")
  expect not advises(tab, "plant it here")
  expect advises(tab, "the bed is full") and advises(tab, "Compost Moon Cushion in plot 1")
  tab.click("Moon Cushion, plot 1")
  tab.click("Compost")
  expect advises(tab, "Ghost Velvet hasn't been tried") and advises(tab, "plant it here")
}

test "with no seedling left, the advice is to make a cross" {
  tab = open_tab("/")
  cross_at_cloud_gate(tab)
  tab.click("Morning Bell, pot 1")
  tab.click("Compost")
  tab.click("Compost it")
  expect not advises(tab, "seedling") and advises(tab, "cross them")
}

test "a first cutting is asked only of a plant that's big enough" {
  tab = open_tab("/")
  tab.click("Take a cutting")
  tab.click("Plant in plot 1")
  expect advises(tab, "Take a cutting from plot 3")
  tab.click("Moon Cushion, plot 3")
  tab.click("Compost")
  expect not advises(tab, "Take a cutting") and advises(tab, "Wait a day")
  tab.click("Wait a day")
  expect advises(tab, "Take a cutting from plot 1")
}

test "a promising seedling is grown, fetched or carried, as it needs" {
  tab = open_tab("/")
  cross_at_cloud_gate(tab)
  tab.click("Plant in plot 5")
  tab.click("Wait a day")
  expect advises(tab, "Morning Bell has been lovely") and advises(tab, "Wait a day")
  ride(tab, "Summit")
  expect advises(tab, "Morning Bell has been lovely") and advises(tab, "Ride to Cloud Gate")
  ride(tab, "Cloud Gate")
  expect advises(tab, "Take cuttings from plot 5")
  tab.click("Dig up")
  expect advises(tab, "Morning Bell has been lovely") and advises(tab, "Carry it")
}

test "full pots are mentioned before a cutting or a cross is asked for" {
  tab = open_tab("/")
  cross_at_cloud_gate(tab)
  tab.click("Plant in plot 5")
  for _ in 0..2 { tab.click("Wait a day") }
  tab.click("Ghost Velvet, plot 3")
  for _ in 0..3 { tab.click("Take a cutting") }
  expect advises(tab, "All three pots are full") and advises(tab, "Plant one here")
  tab.click("Plant in plot 2")
  expect advises(tab, "Take cuttings from plot 5")
}

test "nothing is asked for while the tram is moving" {
  tab = open_tab("/")
  tab.click("Take a cutting")
  tab.click("Ride to Larch Meadow")
  expect tab.is_disabled("Plant in plot 1") and not advises(tab, "plant it here")
  wait(1s)
  expect tab.is_enabled("Plant in plot 1") and advises(tab, "plant it here")
}

test "the last of a family is never offered for the compost heap" {
  var it = Garden()
  for home in Station.all[..4] {
    travel(edit it, home)
    it.move(:bed(home, 2), :pot(0))
    travel(edit it, :summit)
    it.move(:pot(0), it.first_free(places.bed_at(:summit)) else panic("the bed is full"))
  }

  it.pass_day(:summit)
  _ = it.cross(:bed(:summit, 0), :bed(:summit, 1), 0)
  tab = open_saved(it)
  expect advises(tab, "the bed is full. Dig up a plant")
  for _ in 0..2 {
    tab.click("Cross with…")
    tab.click("Maiden Lace in plot 2")
  }

  expect advises(tab, "the bed is full. Ride on")
}

test "with every bed full, the ticket doesn't send the tram to look for room" {
  tab = open_saved(hoard())
  for stop in ["Summit", "Cloud Gate", "Larch Meadow", "Fern Bridge", "Orchard Halt"] {
    ride(tab, stop)
    expect tab.count(css(".vacant")) == 0
    expect not advises(tab, "look for room") and advises(tab, "compost a seedling")
  }

  tab.click("Compost")
  tab.click("Compost it")
  expect advises(tab, "plant it here")
}
