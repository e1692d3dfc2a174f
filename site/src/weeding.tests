// Weed this bed, as a player presses it.
import json
import test_tabs { BrowserTab, css, open_blank_tab, open_tab, wait }
import ./helpers {
  Pointer, bed, open_for, open_saved, pots, ride, saved_garden, store, whereabouts,
}
import ./rules/breeding { hoard, plain_seedlings, travel }
import ./rules/garden { Garden }

with test_tabs

// Lets the old notices fade, presses these, and returns the notices that they bring, less their ×.
fn notices_from(tab: BrowserTab, labels: [Str]) -> List<Text> {
  wait(20s)
  for label in labels { tab.click(label) }
  tab.texts(css(".toast")).map(it => it.replace(" ×", ""))
}

fn weed(tab: BrowserTab) -> List<Text> { notices_from(tab, ["Weed this bed"]) }

// Such as "3 Moon Cushion".
fn planted(tab: BrowserTab) -> List<Text> { tab.texts(css(".plot:has(.name)")) }

// What the chart says of a family at the summit.
fn at_summit(tab: BrowserTab, family: Str) -> Text {
  row = tab.texts(css("tbody .name")).find(family) else panic("it's not in the chart")
  helpers.chart_row(tab, row + 1)[4]
}

test "a lovely plant leaves nothing to weed" {
  tab = open_tab("/")
  expect weed(tab) == ["Nothing to weed here."]
  expect planted(tab) == ["3 Moon Cushion"] and whereabouts(tab) == "Day 1 at Summit"
}

test "plain plants go, young or old, and are named in the order of their plots" {
  tab = open_tab("/")
  ride(tab, "Larch Meadow")
  tab.click("Take a cutting")
  ride(tab, "Cloud Gate")
  for _ in 0..2 { tab.click("Take a cutting") }
  ride(tab, "Summit")
  for label in ["Plant in plot 4", "Ghost Velvet, pot 2", "Plant in plot 1", "Wait a day"] {
    tab.click(label)
  }

  expect weed(tab) == ["Weeded out: Ghost Velvet (plot 1), Meadow Button (plot 4)."]
  expect planted(tab) == ["3 Moon Cushion"] and whereabouts(tab) == "Day 6 at Summit"
  expect tab.texts(css(".window")) == ["1 Empty", "2 Empty", "3 Ghost Velvet"]
  expect at_summit(tab, "Ghost Velvet") == "Summit: Frills."
  expect at_summit(tab, "Meadow Button") == "Summit: Cushion, Silver."
  expect weed(tab) == ["Nothing to weed here."]

  tab.click("Plant in plot 5")
  for _ in 0..5 { tab.click("Wait a day") }
  expect helpers.drawn(tab, 5, ".leaf") == 24
  expect weed(tab) == ["Weeded out: Ghost Velvet (plot 5)."]
  tab.click(css("tbody .name", text: "Ghost Velvet"))
  expect tab.has_text(css(".notebook"), "Find it at: Cloud Gate.")
}

// Moon Cushion has spent a day in plot 1 at Cloud Gate, and a cutting of Ghost Velvet is aboard.
fn moon_cushion_at_cloud_gate() -> BrowserTab {
  tab = open_tab("/")
  tab.click("Take a cutting")
  ride(tab, "Cloud Gate")
  for label in ["Plant in plot 1", "Ghost Velvet, plot 3", "Take a cutting", "Wait a day"] {
    tab.click(label)
  }

  tab
}

test "lovely old leaves don't save a plant, and a weeding outlasts a reload" {
  tab = moon_cushion_at_cloud_gate()
  expect weed(tab) == ["Weeded out: Moon Cushion (plot 1), Ghost Velvet (plot 3)."]
  for _ in 0..2 {
    expect bed(tab) == [] and whereabouts(tab) == "Day 3 at Cloud Gate"
    expect tab.texts(css(".window")) == ["1 Ghost Velvet", "2 Empty", "3 Empty"]
    expect tab.count(css(".halt.at-summit .planted")) == 1
    tab.reload()
  }

  expect weed(tab) == ["Nothing to weed here."]
  ride(tab, "Summit")
  expect planted(tab) == ["3 Moon Cushion"]
}

test "plain new leaves don't doom a plant that's lovely here" {
  tab = moon_cushion_at_cloud_gate()
  for label in ["Moon Cushion, plot 1", "Dig up"] { tab.click(label) }
  ride(tab, "Summit")
  tab.click("Plant in plot 1")
  expect tab.texts(css(".inspector .grown"))[0] == "4 leaves from Cloud Gate"
  expect weed(tab) == ["Nothing to weed here."]
  expect planted(tab) == ["1 Moon Cushion", "3 Moon Cushion"]
}

test "weeding waits for the tram to stop" {
  tab = open_tab("/")
  tab.click("Ride to Orchard Halt")
  expect tab.is_disabled("Weed this bed")
  wait(1500ms)
  expect whereabouts(tab) == "Day 4 at Fern Bridge" and tab.is_disabled("Weed this bed")
  wait(1s)
  expect whereabouts(tab) == "Day 5 at Orchard Halt" and tab.is_enabled("Weed this bed")
}

test "the button keeps a finger's slip away from every plot and pot, and fits the page" {
  set_time_limit(120s)
  tab = open_for(each(Pointer.all))
  store(tab, if each(false, true) { hoard() } else { Garden() })
  for width in [360, 390, 768, 1280] {
    tab.resize(width, 900)
    (button, frame) = (tab.bounding_box("Weed this bed"), tab.bounding_box(css(".stop")))
    expect frame.x <= button.x and button.x + button.width <= frame.x + frame.width
    for it in tab.bounding_boxes(css(".plot, .plot .foliage, .plot .tag, .plot .marker")) {
      expect it.y + it.height + 14.0 <= button.y
    }

    for it in tab.bounding_boxes(css(".window")) { expect button.y + button.height + 14.0 <= it.y }
    expect not tab.overflows_horizontally(css("html"))
  }
}

test "the last of a wild family stays, and the notice doesn't name it" {
  tab = open_tab("/")
  ride(tab, "Cloud Gate")
  expect weed(tab) == ["Nothing to weed here."]
  for label in ["Take a cutting", "Plant in plot 1"] { tab.click(label) }
  expect weed(tab) == ["Weeded out: Ghost Velvet (plot 1)."]
  expect planted(tab) == ["3 Ghost Velvet"]
}

test "bred families are weeded out for good only after a yes, and a no weeds nothing" {
  tab = open_saved(plain_seedlings())
  expect weed(tab) == []
  expect tab.is_visible("Weed out the last Little Bonnet and Morning Bell?")
  tab.press("escape")
  expect saved_garden(tab) == plain_seedlings() and tab.count(css(".toast")) == 0

  expect notices_from(tab, ["Weed this bed", "Weed anyway"])
    == ["Weeded out: Little Bonnet (plot 1), Morning Bell (plot 2), Little Bonnet (plot 5)."]
  expect planted(tab) == ["3 Orchard Star"]
}

test "one question names every family that would be lost" {
  var it = hoard()
  travel(edit it, :orchard)
  tab = open_saved(it)
  tab.click("Weed this bed")
  expect tab.texts(css("dialog h2")) == [
    "Weed out the last {[8, 7, 6].map(id => it.families[id].name).join(", ")} and Morning Bell?",
  ]
}

test "a bred family with a cutting aboard isn't asked about" {
  tab = open_saved(plain_seedlings())
  for label in ["Take a cutting", "Weed this bed"] { tab.click(label) }
  expect tab.is_visible("Weed out the last Morning Bell?")
  for label in ["Cancel", "Morning Bell, plot 2", "Dig up", "Little Bonnet, pot 1"] {
    tab.click(label)
  }

  expect weed(tab) == ["Weeded out: Little Bonnet (plot 1), Little Bonnet (plot 5)."]
  expect pots(tab) == ["Little Bonnet", "Morning Bell"]
}

test "a yes doesn't cover a family whose spare another tab has composted since" {
  tab = open_saved(plain_seedlings())
  for label in ["Take a cutting", "Weed this bed"] { tab.click(label) }
  other = open_tab("/")
  for label in ["Little Bonnet, pot 1", "Compost"] { other.click(label) }
  tab.click("Weed anyway")
  expect tab.has_text(css(".toast"), "another tab")
  expect bed(tab) == ["Little Bonnet", "Morning Bell", "Orchard Star", "Little Bonnet"]
}
