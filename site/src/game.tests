// A tab that's frozen, or in the back/forward cache, misses what another tab saves. These tests
// play on in such a tab.
import json
import test_tabs { BrowserTab, css, open_tab }
import ./helpers { bed, cross_at_cloud_gate, open_saved, saved_garden, whereabouts }
import ./rules/breeding { one_stop_from_a_rosette }

with test_tabs

fn save_unheard(tab: BrowserTab, newer: Garden) {
  tab.store(:local, "garden", json.encode(newer), is_heard: false)
}

test "a tab that's behind doesn't compost the last of a family without asking" {
  tab = open_tab("/")
  cross_at_cloud_gate(tab)
  tab.click("Plant in plot 5")
  for _ in 0..2 { tab.click("Wait a day") }
  tab.click("Take a cutting")

  var newer = saved_garden(tab)
  newer.compost(:pot(0))
  save_unheard(tab, newer)
  tab.click("Compost")
  expect bed(tab) == ["Moon Cushion", "Ghost Velvet", "Morning Bell"]
  tab.click("Compost")
  expect tab.is_visible("Compost the last Morning Bell?")
}

test "waiting in a tab that's behind doesn't move the tram" {
  tab = open_tab("/")
  var newer = Garden()
  newer.pass_day(:clouds)
  save_unheard(tab, newer)
  tab.click("Wait a day")
  expect whereabouts(tab).ends_with("at Cloud Gate")
}

test "a tab that's behind doesn't give a rosette again" {
  var newer = one_stop_from_a_rosette(false)
  tab = open_saved(newer)
  newer.move(:pot(0), :bed(:summit, 0))
  newer.pass_day(:summit)
  save_unheard(tab, newer)
  tab.click("Wait a day")
  expect tab.count(css(".bunting")) == 1 and tab.count(css(".prize")) == 0
}
