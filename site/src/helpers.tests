// Steps and questions that the page's tests share.
import json
import test_tabs { BrowserTab, TabStorageArea, css, open_blank_tab, open_tab, wait }
import ./rules/garden { Garden }

pub fn ride(tab: BrowserTab, stop: Str) {
  tab.click("Ride to {stop}")
  wait(3s)
}

// Such as "Day 2 at Cloud Gate".
pub fn whereabouts(tab: BrowserTab) -> Text {
  "{tab.texts(css(".day"))[0]} at {tab.texts(css(".sign .title"))[0]}"
}

// The names on the tags in the bed, from left to right.
pub fn bed(tab: BrowserTab) -> List<Text> { tab.texts(css(".bed .name")) }

pub fn pots(tab: BrowserTab) -> List<Text> { tab.texts(css(".tram .name")) }

// How many of the leaves, or the flowers, that match `part` are drawn in a plot.
pub fn drawn(tab: BrowserTab, plot: Int, part: Str) -> Int {
  tab.count(css(".plot:nth-child({plot}) {part}"))
}

// Plays a new game up to its first cross, which leaves a seed of Morning Bell in pot 1.
pub fn cross_at_cloud_gate(tab: BrowserTab) {
  tab.click("Take a cutting")
  ride(tab, "Cloud Gate")
  tab.click("Plant in plot 1")
  tab.click("Wait a day")
  tab.click("Cross with…")
  tab.click("Ghost Velvet in plot 3")
}

// What the chart's cells say in one row, counting from 1.
pub fn chart_row(tab: BrowserTab, row: Int) -> List<Text> {
  List.filled_by(5, stop => {
    tab.name_of(css("tbody tr:nth-of-type({row}) td:nth-child({stop + 2}) .planting"))
  })
}

// Cushion, Silver, Frills and Flowers, for a family that's in the chart.
pub fn genes_in_notes(tab: BrowserTab, family: Str) -> List<Text> {
  tab.click(css("tbody .name", text: family))
  genes = tab.texts(css(".notebook .genes"))
  tab.click("Close")
  genes
}

// The planner has to be open.
pub fn choose(tab: BrowserTab, first: Str, second: Str) {
  tab.type("First parent", first)
  tab.type("Second parent", second)
}

pub type Pointer = finger | mouse

// Opens a new game, on a touch screen if it's for a finger.
pub fn open_for(pointer: Pointer) -> BrowserTab {
  tab = open_blank_tab()
  if pointer == :finger { tab.add_touch_screen() }
  tab.visit("/")
  tab
}

// Where players' games are. It's spelled out apart from saves.stet, so that a slip there is caught.
const save_area = TabStorageArea.unsent
const earlier_save_area = TabStorageArea.local
const save_key = "garden"

// Saves a garden as another tab would, and this one hears of it.
pub fn store(tab: BrowserTab, it: Garden) { store_text(tab, json.encode(it)) }

pub fn store_text(tab: BrowserTab, text: Str) { tab.store(save_area, save_key, text) }

// The same, but this tab misses it, and so falls behind.
pub fn store_unheard(tab: BrowserTab, it: Garden) {
  tab.store(save_area, save_key, json.encode(it), is_heard: false)
}

// Saves as an earlier version of the page did.
pub fn store_earlier(tab: BrowserTab, text: Str) { tab.store(earlier_save_area, save_key, text) }

// Reloads the page on a garden that was saved before.
pub fn load(tab: BrowserTab, saved: Garden) {
  store(tab, saved)
  tab.reload()
}

pub fn open_saved(saved: Garden) -> BrowserTab {
  tab = open_tab("/")
  load(tab, saved)
  tab
}

pub fn saved_garden(tab: BrowserTab) -> Garden {
  json.decode<Garden>(saved_text(tab) else panic("nothing was saved"))
}

pub fn saved_text(tab: BrowserTab) -> Text? { tab.stored(save_area, save_key) }

pub fn earlier_text(tab: BrowserTab) -> Text? { tab.stored(earlier_save_area, save_key) }

// A save that couldn't be read, once a move has taken its place.
pub fn set_aside_text(tab: BrowserTab) -> Text? { tab.stored(save_area, "{save_key}.unread") }

pub fn has_saved_nothing(tab: BrowserTab) -> Bool {
  tab.stored_keys(save_area) == [] and tab.stored_keys(earlier_save_area) == []
}
