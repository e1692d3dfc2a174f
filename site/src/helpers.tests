// Steps and questions that the page's tests share.
import json
import test_tabs { BrowserTab, css, open_tab, wait }
import ./rules/garden { Garden }

pub fn ride(tab: BrowserTab, stop: Str) {
  tab.click("Ride to {stop}")
  wait(3s)
}

// Such as "Day 2 at Cloud Gate".
pub fn whereabouts(tab: BrowserTab) -> Text {
  "{tab.texts(css(".day"))[0]} at {tab.texts(css(".sign .title"))[0]}"
}

// The names on the tags in the bed, from left to right.
pub fn bed(tab: BrowserTab) -> List<Text> { tab.texts(css(".bed .name")) }

pub fn pots(tab: BrowserTab) -> List<Text> { tab.texts(css(".tram .name")) }

// How many of the leaves, or the flowers, that match `part` are drawn in a plot.
pub fn drawn(tab: BrowserTab, plot: Int, part: Str) -> Int {
  tab.count(css(".plot:nth-child({plot}) {part}"))
}

// Plays a new game up to its first cross, which leaves a seed of Morning Bell in pot 1.
pub fn cross_at_cloud_gate(tab: BrowserTab) {
  tab.click("Take a cutting")
  ride(tab, "Cloud Gate")
  tab.click("Plant in plot 1")
  tab.click("Wait a day")
  tab.click("Cross with…")
  tab.click("Ghost Velvet in plot 3")
}

// What the chart's cells say in one row, counting from 1.
pub fn chart_row(tab: BrowserTab, row: Int) -> List<Text> {
  List.filled_by(5, stop => {
    tab.name_of(css("tbody tr:nth-of-type({row}) td:nth-child({stop + 2}) .planting"))
  })
}

// Cushion, Silver, Frills and Flowers, for a family that's in the chart.
pub fn genes_in_notes(tab: BrowserTab, family: Str) -> List<Text> {
  tab.click(css("tbody .name", text: family))
  genes = tab.texts(css(".notebook .genes"))
  tab.click("Close")
  genes
}

// The planner has to be open.
pub fn choose(tab: BrowserTab, first: Str, second: Str) {
  tab.type("First parent", first)
  tab.type("Second parent", second)
}

// Opens the page on a garden that was saved earlier.
pub fn open_saved(saved: Garden) -> BrowserTab {
  tab = open_tab("/")
  tab.store(:unsent, "garden", json.encode(saved))
  tab.reload()
  tab
}

pub fn saved_garden(tab: BrowserTab) -> Garden {
  json.decode<Garden>(tab.stored(:unsent, "garden") else panic("nothing was saved"))
}
