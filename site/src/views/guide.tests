import test_tabs { BrowserTab, css, open_tab }
import ../helpers { cross_at_cloud_gate, open_saved, ride }
import ../rules/breeding { one_stop_from_a_rosette }

with test_tabs

fn advises(tab: BrowserTab, words: Str) -> Bool { tab.has_text(css(".advice"), words) }

test "following the advice leads from a first cutting to crossing" {
  tab = open_tab("/")
  expect advises(tab, "Take a cutting") and tab.is_visible("Your best so far: 1 of 5")
  tab.click("Take a cutting")
  expect advises(tab, "Choose a stop")
  ride(tab, "Orchard Halt")
  expect advises(tab, "Moon Cushion hasn't been tried at this stop")
  tab.click("Plant in plot 1")
  expect advises(tab, "Wait a day or ride on, and Moon Cushion")
  tab.click("Wait a day")
  for stop in ["Fern Bridge", "Larch Meadow", "Cloud Gate"] {
    expect advises(tab, "Try the other wild plants")
    tab.click("Take a cutting")
    ride(tab, stop)
    tab.click("Plant in plot 1")
    tab.click("Wait a day")
  }

  expect advises(tab, "cross them")
}

test "a seedling is worth following up until it disappoints" {
  tab = open_tab("/")
  cross_at_cloud_gate(tab)
  tab.click("Plant in plot 5")
  tab.click("Wait a day")
  expect advises(tab, "Morning Bell has been lovely wherever you've tried it")
  tab.click("Dig up")
  ride(tab, "Larch Meadow")
  tab.click("Plant in plot 1")
  tab.click("Wait a day")
  expect advises(tab, "One cross won't be enough")
  tab.click("Cross with…")
  tab.click("Meadow Button in plot 3")
  tab.click("Little Bonnet, pot 1")
  tab.click("Compost")
  tab.click("Compost it")
  expect advises(tab, "Seeds of one cross can differ")
}

test "the hearts count the best family's lovely stops" {
  tab = open_saved(one_stop_from_a_rosette(false))
  expect tab.is_visible("Your best so far: 4 of 5") and tab.count(css(".hearts .won")) == 4
  tab.click("Plant in plot 1")
  tab.click("Wait a day")
  tab.click("Keep gardening")
  expect tab.is_visible("Your best so far: 5 of 5") and advises(tab, "For the gold rosette")
}

test "the instructions open and close" {
  tab = open_tab("/")
  tab.click("How to play")
  expect tab.count(css(".instructions li")) == 4
  tab.click("Close")
  expect tab.count(css(".instructions")) == 0
}

test "the first advice calls a plant lovely only where it is" {
  tab = open_tab("/")
  expect advises(tab, "Take a cutting") and advises(tab, "Three charms") and advises(tab, "lovely")
  for stop in ["Cloud Gate", "Larch Meadow", "Fern Bridge", "Orchard Halt"] {
    ride(tab, stop)
    expect advises(tab, "Take a cutting")
    expect not advises(tab, "lovely") and not advises(tab, "Three charms")
  }
}

test "with nothing selected, the advice names the plant that it means" {
  tab = open_tab("/")
  tab.click("Take a cutting")
  ride(tab, "Cloud Gate")
  tab.click("Moon Cushion, pot 1")
  tab.click("Compost")
  expect tab.is_visible("Choose a plant in the bed, or a pot on the tram.")
  expect not advises(tab, "this plant")
  expect advises(tab, "Ghost Velvet") and advises(tab, "Take a cutting")
}

test "a plant that's been dug up isn't called a cutting" {
  tab = open_tab("/")
  tab.click("Dig up")
  expect advises(tab, "Choose a stop") and not advises(tab, "cutting")
}
