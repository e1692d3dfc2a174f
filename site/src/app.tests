import json
import test_tabs { BoundingBox, BrowserTab, css, open_blank_tab, open_tab, role, wait }
import ./helpers {
  Pointer, open_for, open_saved, pots, ride, saved_garden, saved_text, set_aside_text, store,
  store_text, whereabouts,
}
import ./rules/breeding { hoard, one_stop_from_a_rosette, travel }
import ./rules/garden { with_name }
import ./rules/names
import ./rules/wild { moon }

with test_tabs

test "the game opens at the summit, with a silver cushion in flower" {
  tab = open_tab("/")
  expect tab.texts(css(".sign h2")) == ["Summit2,760 m"]
  expect tab.is_visible(role(:img, "Cold: 4 of 4")) and tab.is_visible(role(:img, "Fog: 0 of 4"))
  expect tab.count(css(".pips .lit")) == 8
  expect tab.is_visible("Moon Cushion")
  expect tab.count(css(".plot .leaf.silver.cushion")) == 24
  expect tab.count(css(".plot .flower")) == 10 and tab.count(css(".plot .frill")) == 0
}

test "a new game is started only after asking, and stops a ride" {
  tab = open_tab("/")
  tab.click("Take a cutting")
  tab.click("New game")
  tab.press("escape")
  expect pots(tab) == ["Moon Cushion"]

  tab.click("Moon Cushion, pot 1")
  tab.click("Ride to Orchard Halt")
  tab.click("New game")
  tab.click("Start over")
  wait(5s)
  expect whereabouts(tab) == "Day 1 at Summit" and pots(tab) == []
  expect tab.is_enabled("Take a cutting")
}

test "a new game in another tab takes away the notes of a family that's no more" {
  tab = open_saved(one_stop_from_a_rosette(false))
  tab.click(css("tbody .name", text: "Little Bonnet"))
  other = open_tab("/")
  other.click("New game")
  other.click("Start over")
  expect tab.count(css(".notebook")) == 0 and tab.count(css("tbody .name")) == 5
  store(tab, one_stop_from_a_rosette(false))
  expect tab.count(css(".notebook")) == 0 and tab.count(css("tbody .name")) == 7
}

test "a new game in another tab ends a prize-giving, and the tram runs again" {
  tab = open_saved(one_stop_from_a_rosette(false))
  tab.click("Plant in plot 1")
  tab.click("Wait a day")
  other = open_tab("/")
  other.click("New game")
  other.click("Start over")
  ride(tab, "Cloud Gate")
  expect whereabouts(tab) == "Day 2 at Cloud Gate"
}

test "nothing that's pressed at random breaks the page" {
  set_time_limit(120s)
  tab = open_saved(one_stop_from_a_rosette(false))
  expect tab.run_random_steps(150) succeeds
}

test "a save that can't be read gives a new game, and the page says so" {
  tab = open_tab("/")
  store_text(tab, `{"day": "soon"}`)
  tab.reload()
  expect tab.has_text(css("main"), "couldn't be read")
  tab.click("Wait a day")
  expect whereabouts(tab) == "Day 2 at Summit"
}

test "a save is either shown, or else owned up to and set aside whole" {
  whole = json.encode(one_stop_from_a_rosette(false))
  damaged = each([
    Text(""),
    Text(whole.first_bytes(whole.size / 2)),
    whole.replace(`"summit"`, `"glacier"`),
    whole.replace(`"family":6`, `"family":60`),
    whole.replace(`"trials"`, `"plantings"`),
  ])

  tab = open_tab("/")
  expect tab.texts(role(:alert)) == []
  store_text(tab, whole)
  expect whereabouts(tab) == "Day 20 at Summit" and tab.texts(role(:alert)) == []

  // A tab that's open keeps the garden that it has, so nothing is lost until it's reloaded.
  store_text(tab, damaged)
  expect whereabouts(tab) == "Day 20 at Summit" and tab.texts(role(:alert)) == []
  tab.reload()
  expect whereabouts(tab) == "Day 1 at Summit" and tab.has_text(role(:alert), "couldn't be read")
  if each(false, true) {
    tab.click("New game")
    tab.click("Start over")
    expect saved_text(tab) == damaged
  }

  tab.click("Wait a day")
  expect set_aside_text(tab) == damaged and tab.texts(role(:alert)) == []
}

test "the page and all five stops of the chart fit the screen" {
  width = each(320, 390, 920, 1280)
  tab = open_saved(one_stop_from_a_rosette(false))
  tab.resize(width, 800)
  expect not tab.overflows_horizontally(css("html"))
  expect tab.bounding_boxes(css("tbody .planting")).all(it => it.x + it.width <= F64(width))
  cells = tab.bounding_boxes(css("tbody .planting"))
  expect tab.bounding_boxes(css("tbody .name")).all(name => not cells.any(it => it.overlaps(name)))
}

const widest_name: Text = "W".repeat(names.longest_name)

test "a long name doesn't push the ticket off a phone's screen" {
  var it = Garden()
  it.rename(moon, widest_name)
  tab = open_saved(it)
  tab.resize(320, 800)
  expect not tab.overflows_horizontally(css("html"))
}

// Nothing that holds words is wider inside than out, apart from the tags in the bed, which are cut
// short.
fn expect_to_fit(tab: BrowserTab) {
  parts = ["html", "dialog", "p:not(.sr-only)", "h2", "[role=menuitem]", ".toast"]
  expect parts.filter(it => tab.count(css(it)) > 0 and tab.overflows_horizontally(css(it))) == []
}

test "wherever a name is shown on a phone, the longest one fits" {
  set_time_limit(120s)
  var it = one_stop_from_a_rosette(false)
  for family in 0..it.families.size { it = with_name(it, family, widest_name) }
  tab = open_saved(it)
  tab.resize(320, 800)
  expect_to_fit(tab)
  for label in [
    "Plant in plot 1",
    "Family notes",
    "Close",
    "Wait a day",
    "Keep gardening",
    "Cross with…",
    "{widest_name} in plot 3",
  ] {
    tab.click(label)
    expect_to_fit(tab)
  }

  // The seed is the last of its family, so the question names it.
  it = saved_garden(tab)
  it = with_name(it, it.families.size - 1, widest_name)
  store(tab, it)
  for label in ["{widest_name}, pot 1", "Plant at Summit", "Wait a day", "Compost"] {
    tab.click(label)
    expect_to_fit(tab)
  }
}

test "on a phone, a bed of the longest names can be asked about and weeded out" {
  var it = hoard()
  travel(edit it, :orchard)
  it.compost(:pot(0))
  _ = it.take_cutting(:bed(:orchard, 2))
  for family in 0..it.families.size { it = with_name(it, family, widest_name) }
  tab = open_saved(it)
  tab.resize(320, 800)
  for label in ["Weed this bed", "Weed anyway"] {
    tab.click(label)
    expect_to_fit(tab)
  }

  expect helpers.bed(tab) == []
  expect not tab.bounding_box(css(".toast")).overlaps(tab.bounding_box("Weed this bed"))
}

test "on a phone, the day's news doesn't cover the button that brought it" {
  tab = open_tab("/")
  tab.resize(390, 1000)
  tab.click("Take a cutting")
  ride(tab, "Cloud Gate")
  tab.click("Plant in plot 1")
  tab.click("Wait a day")
  expect not tab.bounding_box(css(".toast")).overlaps(tab.bounding_box("Wait a day"))
}

test "on a phone, refusals don't pile up over the button that brings them" {
  tab = open_tab("/")
  tab.resize(390, 800)
  for _ in 0..20 { tab.press_in("Take a cutting", "enter") }
  expect tab.is_visible("All three pots are full. Plant or compost one first.")
  button = tab.bounding_box("Take a cutting")
  expect not tab.bounding_boxes(css(".toast")).any(it => it.overlaps(button))
}

fn set_day(tab: BrowserTab, day: Int) {
  store_text(tab, json.encode(Garden()).replace(`"day":1,`, "\"day\":{day},"))
  expect tab.texts(css(".day")) == ["Day {day}"]
}

fn wait_and_summit(tab: BrowserTab) -> List<BoundingBox> {
  tab.bounding_boxes(css(".wait, .halt.at-summit"))
}

test "Wait a day and the Summit keep their places as the day gains a digit" {
  set_time_limit(120s)
  tab = open_for(each(Pointer.all))
  for width in [360, 390, 768, 1280] {
    tab.resize(width, 800)
    set_day(tab, 9)
    places = wait_and_summit(tab)
    for day in [9, 99, 998] {
      set_day(tab, day)
      expect (width, day, wait_and_summit(tab)) == (width, day, places)
      tab.click("Wait a day")
      expect (width, day + 1, wait_and_summit(tab)) == (width, day + 1, places)
    }
  }
}

// A digit is wider than the step between these widths, so no width at which one wraps is passed
// over.
test "at any width, no button moves for the date, up to day 999" {
  set_time_limit(4m)
  tab = open_for(each(Pointer.all))
  widths = List.filled_by(70, step => 360 + 8 * step) + [1280, 1920]
  var on_day_one = Map<Int, List<BoundingBox>>()
  for day in [1, 11, 80, 111, 400, 999] {
    set_day(tab, day)
    for width in widths {
      tab.resize(width, 800)
      boxes = tab.bounding_boxes(css(".masthead button, .halt"))
      expect (day, width, boxes) == (day, width, on_day_one.get_or_insert(width, boxes))
    }
  }
}
