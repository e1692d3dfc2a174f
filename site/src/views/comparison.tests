import test_tabs { css, open_tab, role, wait }
import ../helpers { chart_row, cross_at_cloud_gate, open_saved, ride }
import ../rules/garden { Garden }

with test_tabs

test "at first the chart has only the five plants that are in the beds" {
  tab = open_tab("/")
  expect tab.texts(css("tbody .name"))
    == ["Moon Cushion", "Ghost Velvet", "Meadow Button", "Maiden Lace", "Orchard Star"]
  expect tab.texts(css("tbody .score")) == ["1 of 5", "0 of 5", "0 of 5", "0 of 5", "0 of 5"]
  expect tab.count(css("tbody .untried")) == 20 and tab.count(css("tbody .foliage")) == 5
  expect chart_row(tab, 3)[2] == "Larch Meadow: Cushion, Silver."
}

test "a stop is charted once a plant has grown there, and not for being carried through it" {
  tab = open_tab("/")
  tab.click("Take a cutting")
  ride(tab, "Fern Bridge")
  tab.click("Plant in plot 1")
  expect tab.count(css("tbody .untried")) == 20

  tab.click("Ride to Orchard Halt")
  expect tab.is_visible("Moon Cushion at Fern Bridge: No charms.")
  expect chart_row(tab, 1) == [
    "Orchard Halt: not tried",
    "Fern Bridge: No charms.",
    "Larch Meadow: not tried",
    "Cloud Gate: not tried",
    "Summit: Cushion, Silver, Flowers. Lovely!",
  ]
  expect tab.count(css("tbody tr:nth-of-type(1) .at-ferns .leaf:not(.silver):not(.cushion)")) == 14
  expect tab.count(css("tbody tr:nth-of-type(1) .at-summit .leaf.silver.cushion")) == 14
  expect tab.texts(css("tbody .living"))[0] == "2 plants"
}

test "a plant that's dug up again the same day leaves no mark on the chart" {
  tab = open_tab("/")
  tab.click("Take a cutting")
  ride(tab, "Cloud Gate")
  tab.click("Plant in plot 1")
  tab.click("Dig up")
  tab.click("Wait a day")
  expect tab.count(css("tbody .untried")) == 20
}

test "a family that has died out is put away, and can be shown again" {
  tab = open_tab("/")
  cross_at_cloud_gate(tab)
  tab.click("Plant in plot 5")
  tab.click("Wait a day")
  expect tab.texts(css("tbody .name"))[0] == "Morning Bell"
  tab.click("Compost")
  tab.click("Compost it")
  expect tab.count(css("tbody .name")) == 5
  tab.click("Show 1 lost family")
  expect chart_row(tab, 1)[3] == "Cloud Gate: Cushion, Silver, Frills. Lovely!"
  expect tab.texts(css("tbody .living"))[0] == "0 plants"
}

test "a long chart is in pages, and can be sorted" {
  var bred = Garden()
  bred.move(bred.take_cutting(:bed(:summit, 2)), :bed(:summit, 0))
  bred.pass_day(:summit)
  for luck in 0..30 {
    bred.move(bred.cross(:bed(:summit, 0), :bed(:summit, 2), u16(luck)), :bed(:summit, 1))
    bred.pass_day(:summit)
    bred.compost(:bed(:summit, 1))
  }

  tab = open_saved(bred)
  tab.click("Show 30 lost families")
  expect tab.count(css("tbody .name")) == 10
  tab.click("Lovely at")
  expect tab.texts(css("tbody .name"))[..2] == ["Ghost Velvet", "Meadow Button"]
  tab.click("Next page")
  tab.click("Show 30 lost families")
  expect tab.count(css("tbody .name")) == 5
}

test "a badge says which charm it stands for" {
  tab = open_tab("/")
  tab.hover(css("tbody .at-summit .is-silver"))
  wait(1s)
  expect tab.texts(role(:tooltip)) == ["Silver"]
}
