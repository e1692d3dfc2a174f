// A tab that's frozen, or in the back/forward cache, misses what another tab saves. These tests
// play on in such a tab.
import test_tabs { BrowserTab, css, open_tab, wait }
import ./helpers {
  bed, choose, cross_at_cloud_gate, load, open_saved, pots, saved_garden, store, store_unheard,
  whereabouts,
}
import ./rules/breeding {
  hoard, one_stop_from_a_rosette, plain_seedlings, ready_for_anything, sown, weedy,
}
import ./rules/places
import ./rules/wandering
import ./rules/wild { moon }

with test_tabs

test "a tab that's behind doesn't compost the last of a family without asking" {
  tab = open_tab("/")
  cross_at_cloud_gate(tab)
  tab.click("Plant in plot 5")
  for _ in 0..2 { tab.click("Wait a day") }
  tab.click("Take a cutting")

  var newer = saved_garden(tab)
  newer.compost(:pot(0))
  store_unheard(tab, newer)
  tab.click("Compost")
  expect bed(tab) == ["Moon Cushion", "Ghost Velvet", "Morning Bell"]
  tab.click("Compost")
  expect tab.is_visible("Compost the last Morning Bell?")
}

test "waiting in a tab that's behind doesn't move the tram" {
  tab = open_tab("/")
  var newer = Garden()
  newer.pass_day(:clouds)
  store_unheard(tab, newer)
  tab.click("Wait a day")
  expect whereabouts(tab).ends_with("at Cloud Gate")
}

test "a tab that's behind doesn't give a rosette again" {
  var newer = one_stop_from_a_rosette(false)
  tab = open_saved(newer)
  newer.move(:pot(0), :bed(:summit, 0))
  newer.pass_day(:summit)
  store_unheard(tab, newer)
  tab.click("Wait a day")
  expect tab.count(css(".bunting")) == 1 and tab.count(css(".prize")) == 0
}

type Press =
  | wait
  | ride
  | take_a_cutting
  | dig_up
  | cross
  | planned_cross
  | compost
  | plant
  | rename

fn make(press: Press, tab: BrowserTab) {
  labels: List<Str> = match press {
    :wait => ["Wait a day"]
    :ride => ["Ride to Orchard Halt"]
    :take_a_cutting => ["Take a cutting"]
    :dig_up => ["Dig up"]
    :cross => ["Cross with…", "Moon Cushion in plot 3"]
    :planned_cross => ["Plan a cross"]
    :compost => ["Compost"]
    :plant => ["Plant in plot 5"]
    :rename => ["Family notes"]
  }

  for label in labels { tab.click(label) }
  if press == :planned_cross {
    choose(tab, "Moon Cushion", "Moon Cushion")
    tab.click("Make this cross")
    tab.click("Close")
  }

  if press == :rename {
    tab.type("New name", "Doily")
    tab.press("enter")
  }

  wait(3s)
}

test "a press changes only the garden that was showing, and a tab that's behind catches up" {
  (press, shown) = (each(Press.all), ready_for_anything())
  tab = open_saved(shown)
  make(press, tab)
  expect saved_garden(tab) != shown

  var renamed = copy shown
  renamed.rename(moon, "Pincushion")
  for newer in [renamed, wandering.gardens(Int(press))[20]] {
    load(tab, shown)
    store_unheard(tab, newer)
    make(press, tab)
    expect saved_garden(tab) == newer
    expect whereabouts(tab) == "Day {newer.day} at {newer.tram.title}"
    expect tab.is_visible(newer.families[moon].name)
    expect tab.has_text(css(".toast"), "another tab")
  }
}

test "a tab that's behind weeds nothing, whether or not it showed any weeds" {
  tab = open_saved(if each(false, true) { weedy() } else { Garden() })
  store_unheard(tab, plain_seedlings())
  tab.click("Weed this bed")
  expect saved_garden(tab) == plain_seedlings() and tab.has_text(css(".toast"), "another tab")
  tab.click("Weed this bed")
  expect tab.is_visible("Weed out the last Little Bonnet and Morning Bell?")
}

const caught_up = "The garden had changed in another tab, so that wasn't done. Here it is now. ×"

test "a tab that missed a cutting doesn't say that the pots are empty" {
  tab = open_tab("/")
  tab.click("Wait a day")
  var newer = saved_garden(tab)
  _ = newer.take_cutting(:bed(:summit, 2))
  store_unheard(tab, newer)
  tab.click("Plant in plot 1")
  expect tab.texts(css(".toast")) == [caught_up]
  expect pots(tab) == ["Moon Cushion"] and bed(tab) == ["Moon Cushion"]
  tab.click("Plant in plot 1")
  expect pots(tab) == [] and tab.is_visible("Moon Cushion, plot 1")
}

test "a tab that missed a composting doesn't say that the pots are full" {
  tab = open_tab("/")
  for _ in 0..3 { tab.click("Take a cutting") }
  tab.click("Dig up")
  expect tab.texts(css(".toast")) == ["All three pots are full. Plant or compost one first. ×"]
  wait(10s)

  var newer = saved_garden(tab)
  newer.compost(:pot(0))
  store_unheard(tab, newer)
  tab.click("Dig up")
  expect tab.texts(css(".toast")) == [caught_up]
  expect tab.texts(css(".window")) == ["1 Empty", "2 Moon Cushion", "3 Moon Cushion"]
  expect tab.texts(css(".plot:has(.name)")) == ["3 Moon Cushion"]
}

test "a tab that missed a composting doesn't say that the bed is full" {
  var newer = hoard()
  tab = open_saved(newer)
  tab.click(css(".window:first-child button"))
  newer.compost(:bed(:summit, 0))
  store_unheard(tab, newer)
  tab.click("Plant at Summit")
  expect tab.texts(css(".toast")) == [caught_up] and bed(tab).size == 4 and pots(tab).size == 3
}

// The tab shows day 2 at the Summit, and has missed the tram's going to Cloud Gate.
fn miss_a_ride() -> BrowserTab {
  tab = open_tab("/")
  tab.click("Wait a day")
  var newer = saved_garden(tab)
  newer.pass_day(:clouds)
  store_unheard(tab, newer)
  tab
}

test "selecting and reading don't catch a tab up, but Rename does, and keeps what was typed" {
  tab = miss_a_ride()
  for label in ["Moon Cushion, plot 3", "Family notes"] { tab.click(label) }
  expect whereabouts(tab) == "Day 2 at Summit" and tab.count(css(".toast")) == 0
  tab.type("New name", "Doily")
  tab.click("Rename")
  expect tab.texts(css(".toast")) == [caught_up] and whereabouts(tab) == "Day 3 at Cloud Gate"
  expect tab.texts(css(".notebook h2")) == ["Moon Cushion"] and tab.value("New name") == "Doily"
}

test "New game in a tab that's behind asks as usual, and erases the moves that it missed" {
  tab = miss_a_ride()
  tab.click("New game")
  expect tab.texts(css("dialog h2")) == ["Start a new game?"]
  expect tab.is_visible("Your families and your chart will be gone for good.")
  tab.click("Start over")
  expect tab.count(css(".toast")) == 0
  tab.reload()
  expect whereabouts(tab) == "Day 1 at Summit"
}

// Gets as far as a press that would change the garden, ask about it or refuse, and makes that one
// in a tab that has just fallen behind.
fn expect_only_to_catch_up(tab: BrowserTab, shown: Garden, ready: fn(), last_press: fn()) {
  store(tab, shown)
  wait(20s)
  ready()
  var newer = copy shown
  newer.pass_day(shown.tram)
  store_unheard(tab, newer)
  last_press()
  wait(3s)
  expect tab.texts(css(".toast")) == [caught_up] and tab.count(css(".confirm, [role=menu]")) == 0
  expect saved_garden(tab) == newer and tab.texts(css(".day")) == ["Day {newer.day}"]
}

test "whatever the old garden would make of a press, a tab that's behind only catches up" {
  set_time_limit(4m)
  shown = each(
    [Garden(), hoard(), plain_seedlings(), sown(2)]
      + [1, 2, 3].map(seed => wandering.gardens(seed)[40])
  )
  tab = open_saved(shown)
  var buttons = Station.all.map(it => css(".halt.at-{it.name}")) + [css(".wait"), css(".weed")]
  for plot, place in places.bed_at(shown.tram) {
    if not shown.plants.has(place) { buttons.push(css(".plot:nth-child({plot + 1}) button")) }
  }

  for button in buttons {
    expect_only_to_catch_up(tab, shown, () => {}, () => tab.click(button))
  }

  for place in places.bed_at(shown.tram) + places.pots {
    plant = shown.plants.get(place) else continue
    label = "{shown.families[plant.family].name}, {words.place(place)}"
    tab.click(label)
    for button in tab.texts(css(".actions > button")) {
      expect_only_to_catch_up(
        tab,
        shown,
        () => tab.click(label),
        () => {
          tab.click(button)
          if tab.count(css(".partner")) > 0 { tab.click(css("[role=menuitem]:first-child")) }
        },
      )
    }
  }

  tab.click("Plan a cross")
  for family in [0, Int(shown.tram)] {
    name = shown.families[family].name
    expect_only_to_catch_up(
      tab,
      shown,
      () => choose(tab, name, name),
      () => { tab.press_in("Make this cross", "enter") },
    )
  }
}
