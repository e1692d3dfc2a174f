import test_tabs { css, role, wait }
import ../helpers { open_saved, ride, whereabouts }
import ../rules/breeding { one_stop_from_a_rosette, travel }
import ../rules/garden { Garden, hidden_genes, with_genes }
import ../rules/stations { Station }
import ../rules/wild { ghost, moon }

with test_tabs

test "the fifth lovely stop wins a rosette, once" {
  tab = open_saved(one_stop_from_a_rosette(false))
  expect tab.texts(css("tbody .score"))[0] == "4 of 5"
  tab.click("Plant in plot 1")
  expect tab.count(css(".rosette")) == 0 and tab.count(css(".bunting")) == 0

  tab.click("Wait a day")
  expect tab.texts(css(".prize h2")) == ["Little Bonnet is lovely at every stop"]
  expect tab.has_text(css(".pedigree"), "Maiden Lace × Morning Bell")
  expect tab.count(css(".prize .planting.lovely")) == 5
  tab.click("Keep gardening")
  tab.click("Wait a day")
  tab.reload()
  expect tab.count(css(".prize")) == 0 and tab.count(css(".bunting")) == 1
  expect tab.texts(css("tbody .score"))[0] == "5 of 5" and tab.is_visible(role(:img, "Red rosette"))
}

test "every charm at every stop wins gold, and the tram stops for it" {
  tab = open_saved(one_stop_from_a_rosette(true))
  tab.click("Plant in plot 1")
  ride(tab, "Orchard Halt")
  expect tab.texts(css(".prize h2")) == ["Ticket Thimble is flawless at every stop"]
  expect tab.count(css(".prize .charm:not(.unlit)")) == 20
  tab.press("escape")
  wait(3s)
  expect whereabouts(tab).ends_with("at Cloud Gate") and tab.is_visible(role(:img, "Gold rosette"))
}

test "two families that win on the same day each get their rosette" {
  bred = one_stop_from_a_rosette(true)
  best = hidden_genes(bred, bred.families.size - 1)
  var it = with_genes(with_genes(Garden(), ghost, best), moon, best)
  it.move(:bed(:summit, 2), :pot(0))
  travel(edit it, :clouds)
  it.move(:bed(:clouds, 2), :pot(1))
  for stop in Station.all.reversed() {
    travel(edit it, stop)
    for plot in [0, 1] { it.move(:pot(plot), :bed(stop, plot)) }
    if stop == :orchard { break }
    it.pass_day(stop)
    for plot in [0, 1] { it.move(:bed(stop, plot), :pot(plot)) }
  }

  tab = open_saved(it)
  tab.click("Wait a day")
  var winners = List<Text>()
  for _ in 0..2 {
    winners.append(tab.texts(css(".prize em")))
    wait(1s)
    tab.click("Keep gardening")
  }

  expect winners.sorted() == ["Ghost Velvet", "Moon Cushion"] and tab.count(css(".prize")) == 0
}
