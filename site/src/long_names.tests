// The longest names on the narrowest screen. These need layout, so they run in Chromium.
import test_tabs { BrowserTab, css }
import ./helpers { bed, open_saved, saved_garden, store }
import ./rules/breeding { hoard, one_stop_from_a_rosette, travel }
import ./rules/garden { Garden, with_name }
import ./rules/names
import ./rules/wild { moon }

with test_tabs

const widest_name: Text = "W".repeat(names.longest_name)

test "a long name doesn't push the ticket off a phone's screen" {
  var it = Garden()
  it.rename(moon, widest_name)
  tab = open_saved(it)
  tab.resize(320, 800)
  expect not tab.overflows_horizontally(css("html"))
}

// Nothing that holds words is wider inside than out, apart from the tags in the bed, which are cut
// short.
fn expect_to_fit(tab: BrowserTab) {
  parts = ["html", "dialog", "p:not(.sr-only)", "h2", "[role=menuitem]", ".toast"]
  expect parts.filter(it => tab.count(css(it)) > 0 and tab.overflows_horizontally(css(it))) == []
}

test "wherever a name is shown on a phone, the longest one fits" {
  set_time_limit(120s)
  var it = one_stop_from_a_rosette(false)
  for family in 0..it.families.size { it = with_name(it, family, widest_name) }
  tab = open_saved(it)
  tab.resize(320, 800)
  expect_to_fit(tab)
  for label in [
    "Plant in plot 1",
    "Family notes",
    "Close",
    "Wait a day",
    "Keep gardening",
    "Cross with…",
    "{widest_name} in plot 3",
  ] {
    tab.click(label)
    expect_to_fit(tab)
  }

  // The seed is the last of its family, so the question names it.
  it = saved_garden(tab)
  it = with_name(it, it.families.size - 1, widest_name)
  store(tab, it)
  for label in ["{widest_name}, pot 1", "Plant at Summit", "Wait a day", "Compost"] {
    tab.click(label)
    expect_to_fit(tab)
  }
}

test "on a phone, a bed of the longest names can be asked about and weeded out" {
  var it = hoard()
  travel(edit it, :orchard)
  it.compost(:pot(0))
  _ = it.take_cutting(:bed(:orchard, 2))
  for family in 0..it.families.size { it = with_name(it, family, widest_name) }
  tab = open_saved(it)
  tab.resize(320, 800)
  for label in ["Weed this bed", "Weed anyway"] {
    tab.click(label)
    expect_to_fit(tab)
  }

  expect bed(tab) == []
  expect not tab.bounding_box(css(".toast")).overlaps(tab.bounding_box("Weed this bed"))
}
