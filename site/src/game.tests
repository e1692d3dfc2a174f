// A tab that's frozen, or in the back/forward cache, misses what another tab saves. These tests
// play on in such a tab.
import json
import test_tabs { BrowserTab, css, open_tab, wait }
import ./helpers { bed, choose, cross_at_cloud_gate, open_saved, pots, saved_garden, whereabouts }
import ./rules/breeding { one_stop_from_a_rosette, plain_seedlings }
import ./rules/wandering

with test_tabs

fn save_unheard(tab: BrowserTab, newer: Garden) {
  tab.store(:local, "garden", json.encode(newer), is_heard: false)
}

test "a tab that's behind doesn't compost the last of a family without asking" {
  tab = open_tab("/")
  cross_at_cloud_gate(tab)
  tab.click("Plant in plot 5")
  for _ in 0..2 { tab.click("Wait a day") }
  tab.click("Take a cutting")

  var newer = saved_garden(tab)
  newer.compost(:pot(0))
  save_unheard(tab, newer)
  tab.click("Compost")
  expect bed(tab) == ["Moon Cushion", "Ghost Velvet", "Morning Bell"]
  tab.click("Compost")
  expect tab.is_visible("Compost the last Morning Bell?")
}

test "waiting in a tab that's behind doesn't move the tram" {
  tab = open_tab("/")
  var newer = Garden()
  newer.pass_day(:clouds)
  save_unheard(tab, newer)
  tab.click("Wait a day")
  expect whereabouts(tab).ends_with("at Cloud Gate")
}

test "a tab that's behind doesn't give a rosette again" {
  var newer = one_stop_from_a_rosette(false)
  tab = open_saved(newer)
  newer.move(:pot(0), :bed(:summit, 0))
  newer.pass_day(:summit)
  save_unheard(tab, newer)
  tab.click("Wait a day")
  expect tab.count(css(".bunting")) == 1 and tab.count(css(".prize")) == 0
}

type Press =
  | wait
  | ride
  | take_a_cutting
  | dig_up
  | cross
  | planned_cross
  | compost
  | plant
  | rename

// The summit has two grown plants, and there's a cutting aboard, so every press can do something.
fn ready_for_anything() -> Garden {
  var it = Garden()
  it.move(it.take_cutting(:bed(:summit, 2)), :bed(:summit, 0))
  it.pass_day(:summit)
  _ = it.take_cutting(:bed(:summit, 2))
  it
}

fn make(press: Press, tab: BrowserTab) {
  labels: List<Str> = match press {
    :wait => ["Wait a day"]
    :ride => ["Ride to Orchard Halt"]
    :take_a_cutting => ["Take a cutting"]
    :dig_up => ["Dig up"]
    :cross => ["Cross with…", "Moon Cushion in plot 3"]
    :planned_cross => ["Plan a cross"]
    :compost => ["Compost"]
    :plant => ["Plant in plot 5"]
    :rename => ["Family notes"]
  }

  for label in labels { tab.click(label) }
  if press == :planned_cross {
    choose(tab, "Moon Cushion", "Moon Cushion")
    tab.click("Make this cross")
    tab.click("Close")
  }

  if press == :rename {
    tab.type("New name", "Doily")
    tab.press("enter")
  }

  wait(3s)
}

test "a press changes only the garden that was showing, and a tab that's behind catches up" {
  (press, shown) = (each(Press.all), ready_for_anything())
  tab = open_saved(shown)
  make(press, tab)
  expect saved_garden(tab) != shown

  var renamed = copy shown
  renamed.rename(4, "Pincushion")
  for newer in [renamed, wandering.gardens(Int(press))[20]] {
    tab.store(:local, "garden", json.encode(shown))
    tab.reload()
    save_unheard(tab, newer)
    make(press, tab)
    expect saved_garden(tab) == newer
    expect whereabouts(tab) == "Day {newer.day} at {newer.tram.title}"
    expect tab.is_visible(newer.families[4].name)
    expect tab.has_text(css(".toast"), "another tab")
  }
}

test "a tab that's behind weeds nothing, whether or not it showed any weeds" {
  var weedy = plain_seedlings()
  for plot in [0, 1] { _ = weedy.take_cutting(:bed(:orchard, plot)) }
  tab = open_saved(if each(false, true) { weedy } else { Garden() })
  save_unheard(tab, plain_seedlings())
  tab.click("Weed this bed")
  expect saved_garden(tab) == plain_seedlings() and tab.has_text(css(".toast"), "another tab")
  tab.click("Weed this bed")
  expect tab.is_visible("Weed out the last Little Bonnet and Morning Bell?")
}

test "moves that couldn't be saved outlast a refusal, and are saved once there's room" {
  tab = open_tab("/")
  tab.click("Wait a day")
  tab.set_storage_full(true)
  for _ in 0..4 { tab.click("Take a cutting") }
  expect tab.is_visible("All three pots are full. Plant or compost one first.")
  tab.set_storage_full(false)
  tab.click("Wait a day")
  tab.reload()
  expect whereabouts(tab) == "Day 3 at Summit" and pots(tab).size == 3
}
