// The page as a whole, and New game.
import test_tabs { css, open_tab, role, wait }
import ./helpers { open_saved, pots, ride, store, whereabouts }
import ./rules/breeding { one_stop_from_a_rosette }

with test_tabs

test "the game opens at the summit, with a silver cushion in flower" {
  tab = open_tab("/")
  expect tab.texts(css(".sign h2")) == ["Summit2,760 m"]
  expect tab.is_visible(role(:img, "Cold: 4 of 4")) and tab.is_visible(role(:img, "Fog: 0 of 4"))
  expect tab.count(css(".pips .lit")) == 8
  expect tab.is_visible("Moon Cushion")
  expect tab.count(css(".plot .leaf.silver.cushion")) == 24
  expect tab.count(css(".plot .flower")) == 10 and tab.count(css(".plot .frill")) == 0
}

test "a new game is started only after asking, and stops a ride" {
  tab = open_tab("/")
  tab.click("Take a cutting")
  tab.click("New game")
  tab.press("escape")
  expect pots(tab) == ["Moon Cushion"]

  tab.click("Moon Cushion, pot 1")
  tab.click("Ride to Orchard Halt")
  tab.click("New game")
  tab.click("Start over")
  wait(5s)
  expect whereabouts(tab) == "Day 1 at Summit" and pots(tab) == []
  expect tab.is_enabled("Take a cutting")
}

test "a new game in another tab takes away the notes of a family that's no more" {
  tab = open_saved(one_stop_from_a_rosette(false))
  tab.click(css("tbody .name", text: "Little Bonnet"))
  other = open_tab("/")
  other.click("New game")
  other.click("Start over")
  expect tab.count(css(".notebook")) == 0 and tab.count(css("tbody .name")) == 5
  store(tab, one_stop_from_a_rosette(false))
  expect tab.count(css(".notebook")) == 0 and tab.count(css("tbody .name")) == 7
}

test "a new game in another tab ends a prize-giving, and the tram runs again" {
  tab = open_saved(one_stop_from_a_rosette(false))
  tab.click("Plant in plot 1")
  tab.click("Wait a day")
  other = open_tab("/")
  other.click("New game")
  other.click("Start over")
  ride(tab, "Cloud Gate")
  expect whereabouts(tab) == "Day 2 at Cloud Gate"
}

test "nothing that's pressed at random breaks the page" {
  set_time_limit(120s)
  tab = open_saved(one_stop_from_a_rosette(false))
  expect tab.run_random_steps(150) succeeds
}

test "the page and all five stops of the chart fit the screen" {
  width = each(320, 390, 920, 1280)
  tab = open_saved(one_stop_from_a_rosette(false))
  tab.resize(width, 800)
  expect not tab.overflows_horizontally(css("html"))
  expect tab.bounding_boxes(css("tbody .planting")).all(it => it.x + it.width <= F64(width))
  cells = tab.bounding_boxes(css("tbody .planting"))
  expect tab.bounding_boxes(css("tbody .name")).all(name => not cells.any(it => it.overlaps(name)))
}
