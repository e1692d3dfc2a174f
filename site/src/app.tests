import test_tabs { css, open_tab, role }

with test_tabs

test "the game opens at the summit, with a silver cushion in flower" {
  tab = open_tab("/")
  expect tab.texts(css(".sign h2")) == ["Summit2,760 m"]
  expect tab.is_visible(role(:img, "Cold: 4 of 4")) and tab.is_visible(role(:img, "Fog: 0 of 4"))
  expect tab.count(css(".pips .lit")) == 8
  expect tab.is_visible("Moon Cushion")
  expect tab.count(css(".plot .leaf.silver.cushion")) == 24
  expect tab.count(css(".plot .flower")) == 10 and tab.count(css(".plot .frill")) == 0
}
