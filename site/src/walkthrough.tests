// README.md's "A first experiment" and "A first cross", press by press. Change the two together.
import test_tabs { css, open_tab }
import ./helpers { ride, whereabouts }
import ./rules/breeding { ready_to_cross }
import ./rules/garden { Trial }
import ./words

const seedlings_news = "Morning Bell at Cloud Gate: Cushion, Silver, Frills. Lovely!"
const seedlings_promise = "Morning Bell has been lovely wherever you've tried it."

test "the first experiment and the first cross run as README.md shows" with test_tabs {
  tab = open_tab("/")
  expect whereabouts(tab) == "Day 1 at Summit" and tab.is_visible("Moon Cushion, plot 3")
  expect tab.texts(css(".inspector h2, .inspector .shown"))
    == ["Moon Cushion", "Cushion, Silver, Flowers"]
  tab.click("Take a cutting")
  expect tab.is_visible("1 of 3 pots aboard") and tab.is_visible("Moon Cushion, pot 1")
  ride(tab, "Cloud Gate")
  expect whereabouts(tab) == "Day 2 at Cloud Gate"
  expect tab.is_visible("Moon Cushion hasn't been tried at this stop. You could plant it here.")
  tab.click("Plant in plot 1")
  expect tab.texts(css(".inspector .grown")) == ["4 leaves from Summit"]
  tab.click("Wait a day")
  expect whereabouts(tab) == "Day 3 at Cloud Gate"
  expect tab.is_visible("Moon Cushion at Cloud Gate: Cushion, Silver.")
  expect helpers.chart_row(tab, 1)[3] == "Cloud Gate: Cushion, Silver."
  expect tab.texts(css(".inspector .grown")) == ["4 leaves from Cloud Gate", "4 leaves from Summit"]
  tab.click("Family notes")
  findings = tab.texts(css(".findings dd"))
  expect findings[0] == "Seen at each of the 2 stops tried. It may be the plant's own."
  expect findings[3] == "It belongs to the altitude, and may come where it's sunny."
  tab.click("Close")

  tab.click("Cross with…")
  expect tab.texts(css(".partner")) == ["Ghost Velvet in plot 3"]
  tab.click("Ghost Velvet in plot 3")
  expect tab.is_visible("A new family! The seed of Morning Bell is in pot 1.")
  tab.click("Plant in plot 5")
  expect tab.texts(css(".inspector h2, .inspector .origin"))
    == ["Morning Bell", "Moon Cushion × Ghost Velvet"]
  tab.click("Wait a day")
  expect whereabouts(tab) == "Day 4 at Cloud Gate" and tab.is_visible(seedlings_news)
  expect tab.texts(css("tbody .name"))[0] == "Morning Bell"
  expect tab.has_text(css(".advice"), seedlings_promise)
}

// A seed's genes take twelve tosses of a coin.
test "the first cross turns out as README.md says, whatever the seed" {
  before = ready_to_cross()
  for luck in 0..(1 << 12) {
    var it = copy before
    it.move(it.cross(:bed(:clouds, 0), :bed(:clouds, 2), u16(luck)), :bed(:clouds, 4))
    it.pass_day(:clouds)
    expect words.planting(it, Trial { family: 5, station: :clouds }) == seedlings_news
    expect words.ticket(it).starts_with(seedlings_promise)
  }
}
