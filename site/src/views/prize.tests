import test_tabs { css, role, wait }
import ../helpers { open_saved, ride, whereabouts }
import ../rules/breeding { one_stop_from_a_rosette }

with test_tabs

test "the fifth lovely stop wins a rosette, once" {
  tab = open_saved(one_stop_from_a_rosette(false))
  expect tab.texts(css("tbody .score"))[0] == "4 of 5"
  tab.click("Plant in plot 1")
  expect tab.count(css(".rosette")) == 0 and tab.count(css(".bunting")) == 0

  tab.click("Wait a day")
  expect tab.texts(css(".prize h2")) == ["Little Bonnet is lovely at every stop"]
  expect tab.has_text(css(".pedigree"), "Maiden Lace × Morning Bell")
  expect tab.count(css(".prize .planting.lovely")) == 5
  tab.click("Keep gardening")
  tab.click("Wait a day")
  tab.reload()
  expect tab.count(css(".prize")) == 0 and tab.count(css(".bunting")) == 1
  expect tab.texts(css("tbody .score"))[0] == "5 of 5" and tab.is_visible(role(:img, "Red rosette"))
}

test "every charm at every stop wins gold, and the tram stops for it" {
  tab = open_saved(one_stop_from_a_rosette(true))
  tab.click("Plant in plot 1")
  ride(tab, "Orchard Halt")
  expect tab.texts(css(".prize h2")) == ["Ticket Thimble is flawless at every stop"]
  expect tab.count(css(".prize .charm:not(.unlit)")) == 20
  tab.press("escape")
  wait(3s)
  expect whereabouts(tab).ends_with("at Cloud Gate") and tab.is_visible(role(:img, "Gold rosette"))
}
