import test_tabs { BrowserTab, css, open_tab }
import ../helpers { open_saved, ride }
import ../rules/breeding { one_stop_from_a_rosette }

with test_tabs

// The pairs of numbers in a path.
fn points(tab: BrowserTab, selector: Str) -> List<(F64, F64)> {
  path = tab.attribute(css(selector), "d") else panic("that isn't a path")
  spaced = path.replace("M", " ").replace("Q", " ").replace("L", " ")
  numbers = spaced.words().list().filter_map(word => word.to_float())
  List.filled_by(numbers.size / 2, pair => (numbers[2 * pair], numbers[2 * pair + 1]))
}

// The length of the outermost stalk of the wild plant at this stop.
fn reach(tab: BrowserTab) -> F64 {
  (x, y) = points(tab, ".plot .leaf:first-child .stalk")[2]
  x.hypot(y)
}

// How far the middle of a lobe stands out from the notch beside it, on a leaf's middle leaflet.
fn ruffle(tab: BrowserTab) -> F64 {
  outline = points(tab, ".plot .leaf:first-child .blade")
  outline[39].0 - outline[40].0
}

test "a cushion's stalks are short, and a sprawl's long, though both plants are silver" {
  tab = open_tab("/")
  expect 45.0 < reach(tab) < 65.0
  ride(tab, "Cloud Gate")
  expect 80.0 < reach(tab) < 100.0
}

test "a frilled leaf is notched, and a smooth one isn't" {
  tab = open_tab("/")
  expect ruffle(tab).abs() < 1.0
  ride(tab, "Cloud Gate")
  expect ruffle(tab) > 5.0
}

test "a flower has its mother's color outside, and its father's inside" {
  tab = open_saved(one_stop_from_a_rosette(false))
  ride(tab, "Orchard Halt")
  expect tab.texts(css(".plot:nth-child(1) .name")) == ["Morning Bell"]
  flower = ".plot:nth-child(1) .flower:last-child"
  expect tab.attribute(css("{flower} path:nth-child(1)"), "fill") == botany.petal_color(:blue)
  expect tab.attribute(css("{flower} path:nth-child(2)"), "fill") == botany.petal_color(:gold)
}

test "a silver sprawl's leaves are frosted, and a plain one's green" {
  tab = open_tab("/")
  outermost = css(".plot .leaf:first-child .blade")
  ride(tab, "Cloud Gate")
  expect tab.attribute(outermost, "fill") == "hsl(184 19% 74%)"
  ride(tab, "Orchard Halt")
  expect tab.attribute(outermost, "fill") == "hsl(122 48% 33%)"
}

test "a flower sits at the tip of its leaf's stalk" {
  tab = open_saved(one_stop_from_a_rosette(false))
  ride(tab, "Orchard Halt")
  (x, y) = points(tab, ".plot:nth-child(1) .leaf:nth-child(24) .stalk")[2]
  placement = tab.attribute(css(".plot:nth-child(1) .flower:last-child > g"), "transform")
  expect placement?.starts_with("translate({x.to_fixed(1)} {y.to_fixed(1)})") == true
}
