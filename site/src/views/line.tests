import test_tabs { css, open_tab, role, wait }
import ../helpers { ride, whereabouts }

with test_tabs

test "each stop on a ride takes a day, and so does waiting" {
  tab = open_tab("/")
  ride(tab, "Fern Bridge")
  expect whereabouts(tab) == "Day 4 at Fern Bridge"
  expect tab.texts(css(".halt[aria-current]")) == ["Fern Bridge"]
  expect tab.texts(css(".bed .name")) == ["Maiden Lace"]
  expect tab.attribute(css(".little-tram"), "style")?.contains("268px 456px") == true
  expect ["Cold: 1 of 4", "Fog: 3 of 4", "Sun: 1 of 4"].all(it => tab.is_visible(role(:img, it)))
  tab.click("Wait a day")
  expect whereabouts(tab) == "Day 5 at Fern Bridge"
}

test "the sign tells cold from sun" {
  tab = open_tab("/")
  ride(tab, "Cloud Gate")
  expect ["Cold: 3 of 4", "Fog: 4 of 4", "Sun: 0 of 4"].all(it => tab.is_visible(role(:img, it)))
  ride(tab, "Larch Meadow")
  expect ["Cold: 2 of 4", "Fog: 1 of 4", "Sun: 3 of 4"].all(it => tab.is_visible(role(:img, it)))
  ride(tab, "Orchard Halt")
  expect ["Cold: 0 of 4", "Fog: 1 of 4", "Sun: 3 of 4"].all(it => tab.is_visible(role(:img, it)))
}

test "a press on the stop where the tram is takes no time" {
  tab = open_tab("/")
  ride(tab, "Summit")
  expect whereabouts(tab) == "Day 1 at Summit"
}

test "the tram can be turned round on the way" {
  tab = open_tab("/")
  tab.click("Ride to Orchard Halt")
  wait(700ms)
  expect whereabouts(tab) == "Day 3 at Larch Meadow" and tab.is_disabled("Wait a day")
  ride(tab, "Cloud Gate")
  expect whereabouts(tab) == "Day 4 at Cloud Gate"
}

test "a reload in the middle of a ride leaves the tram at the last stop it reached" {
  tab = open_tab("/")
  tab.click("Ride to Orchard Halt")
  tab.reload()
  wait(3s)
  expect whereabouts(tab) == "Day 2 at Cloud Gate"
}

test "two tabs that send the tram opposite ways both come to rest" {
  (one, other) = (open_tab("/"), open_tab("/"))
  one.click("Ride to Orchard Halt")
  wait(700ms)
  other.click("Ride to Summit")
  wait(20s)
  expect one.is_enabled("Wait a day") and other.is_enabled("Wait a day")
  expect whereabouts(one) == whereabouts(other)
}

test "a tuft on the map has the color of its plant's newest leaf" {
  tab = open_tab("/")
  tab.click("Take a cutting")
  ride(tab, "Orchard Halt")
  tab.click("Plant in plot 1")
  expect tab.count(css(".halt.at-orchard .silver")) == 1
  tab.click("Wait a day")
  expect tab.count(css(".halt.at-orchard .planted")) == 2
  expect tab.count(css(".halt.at-orchard .silver")) == 0
}
