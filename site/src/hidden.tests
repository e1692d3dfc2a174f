// These open the page on two gardens that differ only in their untried plantings, and expect that
// nothing on it tells them apart.
import random
import test_tabs { BrowserTab, css }
import ./helpers { choose, open_saved }
import ./rules/breeding { travel }
import ./rules/garden { Garden, hidden_genes }
import ./rules/lookalikes { lookalike, lookalike_until_tomorrow, surprises }
import ./rules/places
import ./rules/wandering
import ./rules/wild { moon }
import ./words

with test_tabs

// All that can be read on the page, with each plant selected in turn and its family's notes open.
fn readings(of: Garden) -> List<Text> {
  tab = open_saved(of)
  var screens: List<Text> = [tab.screen()]
  for place in places.bed_at(of.tram) + places.pots {
    plant = of.plants.get(place) else continue
    tab.click("{of.families[plant.family].name}, {words.place(place)}")
    screens.push(tab.screen())
    tab.click("Family notes")
    screens.push(tab.screen())
    tab.click("Close")
  }

  tab.close()
  screens
}

// The Cross menu, and the plans for four pairs of the newest living families.
fn plans(of: Garden) -> List<Text> {
  tab = open_saved(of)
  var screens = List<Text>()
  if tab.is_visible("Cross with…") {
    tab.click("Cross with…")
    screens.append(tab.texts(css("[role=menuitem]")))
    tab.press("escape")
  }

  tab.click("Plan a cross")
  living = of.living().map(family => of.families[family].name)
  for position, name in living[..4] {
    choose(tab, name, living[position + 1])
    screens.append(tab.texts(css(".planner")))
  }

  tab.close()
  screens
}

// How many notices the next day brings, and the page with those on it.
fn news(of: Garden) -> (Int, Text) {
  tab = open_saved(of)
  tab.click("Wait a day")
  heard = (tab.count(css(".toast")), tab.screen())
  tab.close()
  heard
}

test "the chart, the hearts and the notes read the same, whatever the hidden genes" {
  set_time_limit(8m)
  var rng = random.new(1), compared = 0
  for seed in 0..12 {
    it = wandering.eve_of_news(seed) else continue
    expect readings(lookalike(it, edit rng)) == readings(it)
    compared += 1
  }

  expect compared >= 8
}

test "the planner and the Cross menu read the same, whatever the hidden genes" {
  set_time_limit(4m)
  seed = each(0..6)
  var rng = random.new(seed)
  it = wandering.gardens(seed).last() else Garden()
  other = lookalike(it, edit rng)
  expect other != it and plans(other) == plans(it)
}

test "the day's news tells of that day's plantings, and of no others" {
  set_time_limit(120s)
  var rng = random.new(1), notices = 0
  for seed in 0..12 {
    it = wandering.eve_of_news(seed) else continue
    heard = news(it)
    expect news(lookalike_until_tomorrow(it, edit rng)) == heard
    notices += heard.0
  }

  expect notices >= 8
}

fn after_weeding(of: Garden) -> Text {
  tab = open_saved(of)
  tab.click("Weed this bed")
  screen = tab.screen()
  tab.close()
  screen
}

fn would_be_lovely(of: Garden, family: Size) -> Bool {
  hidden_genes(of, family).form_at(of.tram).is_lovely()
}

test "weeding doesn't tell whether an untried cutting or seed will be lovely" {
  set_time_limit(120s)
  var it = just_arrived()
  it.move(:pot(0), :bed(:meadow, 1))
  seed = 5
  family = each(moon, seed)
  var rng = random.new(1), other = it
  while would_be_lovely(other, family) == would_be_lovely(it, family) {
    other = lookalike(other, edit rng)
  }

  expect after_weeding(other) == after_weeding(it)
}

const looks: List<Text> = ["class", "d", "fill", "stroke", "transform", "style", "data-tip"]

// What an element and all those inside it look like. A day's four leaves share a form, so of a big
// plant's parts it takes every fourth.
fn markup(tab: BrowserTab, path: Str) -> List<Text> {
  var lines =
    looks.filter_map(name => tab.attribute(css(path), name).map(it => "{path} {name}={it}"))
  children = tab.count(css("{path} > *"))
  stride = if children > 8 and tab.count(css("{path}.foliage")) == 1 { 4 } else { 1 }
  lines.push("{path} has {children}")
  for child in 0..children by stride {
    lines.append(markup(tab, "{path} > :nth-child({child + 1})"))
  }

  lines
}

// The tram has just come to Larch Meadow with a seed and two cuttings of Moon Cushion, and has
// planted one of those. So the bed and the pots both hold plants that are untried here.
fn just_arrived() -> Garden {
  var it = Garden()
  it.move(:bed(:summit, 2), :pot(2))
  travel(edit it, :clouds)

  // Moon Cushion itself comes along, but spends no day in a bed.
  it.move(:pot(2), :bed(:clouds, 0))
  _ = it.cross(:bed(:clouds, 0), :bed(:clouds, 2), 0)
  it.move(:bed(:clouds, 0), :pot(2))
  travel(edit it, :meadow)
  it.move(:pot(2), :bed(:meadow, 0))
  for _ in 0..2 { _ = it.take_cutting(:bed(:meadow, 0)) }
  it.compost(:bed(:meadow, 0))
  it.move(:pot(2), :bed(:meadow, 0))
  it
}

fn drawings(of: Garden) -> List<Text> {
  tab = open_saved(of)
  var lines = List<Text>()
  for part in [".hearts", ".tram", ".bed", ".at-meadow .tufts", ".inspector", "tbody"] {
    lines.append(markup(tab, part))
  }

  tab.click("Family notes")
  lines.append(markup(tab, ".notebook"))
  tab.click("Close")
  tab.click("Morning Bell, pot 1")
  tab.click("Plant in plot 2")
  for part in [".plot:nth-child(2)", ".at-meadow .tufts", ".inspector"] {
    lines.append(markup(tab, part))
  }

  tab.close()
  lines
}

test "seeds, cuttings and the chart's pictures are drawn the same, whatever the hidden genes" {
  set_time_limit(6m)
  (it, seed) = (just_arrived(), 5)
  var rng = random.new(1), other = it

  // No gene could bring Moon Cushion frills here, and none at all at the summit.
  while surprises(it, other, moon, :meadow) < 3 or surprises(it, other, seed, :meadow) < 4 {
    other = lookalike(other, edit rng)
  }

  (ours, theirs) = (drawings(it), drawings(other))
  for part in ["class=seed", "class=leaf"] { expect ours.any(line => line.contains(part)) }
  expect theirs.filter(line => not ours.has(line)) == [] and theirs.size == ours.size
}
