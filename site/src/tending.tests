import test_tabs { css, open_tab, role, wait }
import ./helpers { bed, cross_at_cloud_gate, drawn, open_saved, pots, ride, saved_garden, store }
import ./rules/breeding { toured, travel }
import ./rules/garden { Garden, hidden_genes, with_genes }
import ./rules/genes { Genes, Pair, Response }
import ./rules/places
import ./rules/stations { Station }
import ./rules/wild { moon }

with test_tabs

test "a silver cushion's cutting keeps its old leaves in the valley, and grows green ones" {
  tab = open_tab("/")
  tab.click("Take a cutting")
  ride(tab, "Orchard Halt")
  expect tab.count(css(".tram .leaf")) == 4 and tab.count(css(".little-tram .load")) == 1
  tab.click("Plant in plot 2")
  expect bed(tab) == ["Moon Cushion", "Orchard Star"] and pots(tab) == []
  expect drawn(tab, 2, ".leaf") == 4 and drawn(tab, 2, ".leaf.silver.cushion") == 4

  tab.click("Wait a day")
  tab.click("Wait a day")
  expect drawn(tab, 2, ".leaf") == 12 and drawn(tab, 2, ".leaf.silver.cushion") == 4
  expect tab.texts(css(".inspector .grown"))
    == ["8 leaves from Orchard Halt", "4 leaves from Summit"]
  expect tab.texts(css(".inspector .shown")) == ["Flowers", "Cushion, Silver, Flowers"]
  expect tab.count(css(".leaves .charm:not(.unlit)")) == 4
  expect tab.count(css(".strip .charm:not(.unlit)")) == 4
}

test "an old leaf is drawn just as it was, until it drops" {
  tab = open_tab("/")
  tab.click("Dig up")
  ride(tab, "Fern Bridge")
  tab.click("Plant at Fern Bridge")
  last_to_drop = css(".plot:nth-child(1) .leaf:first-child .blade")
  looks = ["d", "fill", "transform"]
  before = looks.map(name => tab.attribute(last_to_drop, name))
  expect before[1] == "hsl(184 19% 74%)"
  for _ in 0..5 { tab.click("Wait a day") }
  expect looks.map(name => tab.attribute(last_to_drop, name)) == before
  expect drawn(tab, 1, ".leaf") == 24 and drawn(tab, 1, ".silver") == 4

  tab.click("Wait a day")
  expect tab.attribute(last_to_drop, "fill") == "hsl(124 47% 35%)"
  expect drawn(tab, 1, ".silver") == 0 and drawn(tab, 1, ".flower") == 0
}

test "a screen reader is told what each press did, and no notice shows" {
  tab = open_tab("/")
  for (label, told) in [
    ("Take a cutting", "A cutting of Moon Cushion is in pot 1."),
    ("Plant in plot 1", "Moon Cushion is in plot 1."),
    ("Dig up", "Moon Cushion is in pot 1."),
    ("Compost", "Moon Cushion is on the compost heap."),
  ] {
    tab.click(label)
    expect tab.texts(css("main > .sr-only[role=status]")) == [told]
    expect tab.count(css(".toast")) == 0
  }
}

test "a plant's panel says why it has no leaves from this stop, until it has some" {
  tab = open_tab("/")
  tab.click("Take a cutting")
  ride(tab, "Orchard Halt")
  tab.click("Moon Cushion, pot 1")
  why = css(".inspector .leaves p")
  expect tab.texts(why) == ["It rests in its pot, and won't grow until it's planted."]
  tab.click("Plant at Orchard Halt")
  expect tab.texts(why) == ["It has no new leaves here yet. Wait a day, or ride on."]
  tab.click("Wait a day")
  expect tab.texts(why) == [] and tab.texts(css(".day")) == ["Day 6"]
  expect tab.texts(css(".toast")) == ["Moon Cushion at Orchard Halt: Flowers. ×"]
}

test "a fourth pot is refused" {
  tab = open_tab("/")
  for _ in 0..4 { tab.click("Take a cutting") }
  expect tab.is_visible("All three pots are full. Plant or compost one first.")
  tab.click("Dig up")
  expect pots(tab).size == 3 and bed(tab) == ["Moon Cushion"]
  expect tab.texts(css(".tram h2")) == ["3 of 3 pots aboard"]
}

test "a full bed takes no more" {
  tab = open_tab("/")
  for plot in [1, 2, 4, 5] {
    tab.click("Moon Cushion, plot 3")
    tab.click("Take a cutting")
    tab.click("Plant in plot {plot}")
  }

  tab.click("Take a cutting")
  expect tab.is_visible("A plant needs 8 leaves to give a cutting or a seed. Wait a day.")
  tab.click("Wait a day")
  tab.click("Take a cutting")
  tab.click("Moon Cushion, pot 1")
  tab.click("Plant at Summit")
  expect tab.is_visible("This bed is full. Compost a plant, or ride to another stop.")
  expect pots(tab).size == 1 and tab.count(css(".halt.at-summit .planted.silver")) == 5
}

test "an empty plot takes the selected pot, and says so if there's none" {
  tab = open_tab("/")
  tab.click("Plant in plot 1")
  expect tab.is_visible("The pots are empty. Take a cutting first.")
  tab.click("Take a cutting")
  ride(tab, "Cloud Gate")
  tab.click("Take a cutting")
  tab.click("Ghost Velvet, pot 2")
  tab.double_click("Plant in plot 1")
  expect bed(tab) == ["Ghost Velvet", "Ghost Velvet"] and pots(tab) == ["Moon Cushion"]
}

test "nothing can be tended on the move" {
  tab = open_tab("/")
  tab.click("Ride to Fern Bridge")
  expect tab.is_disabled("Take a cutting")
  wait(2s)
  expect tab.is_enabled("Take a cutting")
}

test "two tabs share the pots, and a reload keeps them" {
  (one, other) = (open_tab("/"), open_tab("/"))
  for _ in 0..2 {
    one.click("Take a cutting")
    other.click("Take a cutting")
  }

  expect other.is_visible("All three pots are full. Plant or compost one first.")
  one.reload()
  expect pots(one).size == 3 and pots(other).size == 3
}

test "a cross gives a seed, whose leaves take after both parents" {
  tab = open_tab("/")
  cross_at_cloud_gate(tab)
  expect pots(tab) == ["Morning Bell"] and tab.count(css(".tram .seed")) == 1
  tab.click("Plant in plot 5")
  expect tab.texts(css(".inspector .origin")) == ["Moon Cushion × Ghost Velvet"]
  tab.click("Wait a day")
  expect tab.texts(css(".inspector .shown")) == ["Cushion, Silver, Frills"]
  expect drawn(tab, 5, ".leaf.cushion.silver.frill") == 4 and drawn(tab, 5, ".seed") == 0
}

test "a cross needs a second plant, and one that's grown" {
  tab = open_tab("/")
  tab.click("Cross with…")
  expect tab.is_disabled("Bring a second plant to this bed first")
  tab.press("escape")
  tab.click("Take a cutting")
  tab.click("Plant in plot 1")
  tab.click("Moon Cushion, plot 3")
  tab.click("Cross with…")
  tab.click("Moon Cushion in plot 1")
  expect tab.is_visible("A plant needs 8 leaves to give a cutting or a seed. Wait a day.")
  expect pots(tab) == []
}

test "composting takes one plant, and never the last of a wild family" {
  tab = open_tab("/")
  tab.click("Compost")
  expect tab.is_visible("That's the last of a wild family, so the conductor won't part with it.")
  tab.click("Take a cutting")
  tab.click("Take a cutting")
  tab.click("Plant in plot 1")
  tab.click("Compost")
  expect bed(tab) == ["Moon Cushion"] and pots(tab) == ["Moon Cushion"]
  expect tab.is_visible("Choose a plant in the bed, or a pot on the tram.")
}

test "the last of a bred family is composted only after asking" {
  tab = open_tab("/")
  cross_at_cloud_gate(tab)
  tab.click("Morning Bell, pot 1")
  tab.click("Compost")
  tab.press("escape")
  expect pots(tab) == ["Morning Bell"]
  tab.click("Compost")
  tab.click("Compost it")
  expect pots(tab) == []
}

test "a yes doesn't compost a plant that another tab has put there since" {
  tab = open_tab("/")
  cross_at_cloud_gate(tab)
  tab.click("Morning Bell, pot 1")
  tab.click("Compost")
  other = open_tab("/")
  other.click("Plant in plot 5")
  other.click("Ghost Velvet, plot 3")
  other.click("Take a cutting")
  tab.click("Compost it")
  expect tab.is_visible("That plant isn't there any more.") and pots(tab) == ["Ghost Velvet"]
}

test "the Cross menu gives each partner's best, and crosses even a hopeless pair in one press" {
  var it = toured(Garden(), [:summit, :clouds])
  for home in [Station.summit, Station.meadow] {
    travel(edit it, home)
    pot = it.take_cutting(:bed(home, 2))
    travel(edit it, :clouds)
    it.move(pot, it.first_free(places.bed_at(:clouds)) else panic("there's room"))
    it.pass_day(:clouds)
  }

  tab = open_saved(it)
  tab.click("Cross with…")
  expect tab.texts(css(".partner")) == ["Meadow Button in plot 2", "Ghost Velvet in plot 3"]
  expect tab.texts(css(".at-best")) == ["At best 4 of 5", "At best 2 of 5"]
  expect tab.attribute("Ghost Velvet in plot 3", "aria-description") == "At best 2 of 5"
  tab.click("Ghost Velvet in plot 3")
  expect pots(tab) == ["Morning Bell"]
}

test "seeds of one cross differ" {
  set_time_limit(120s)
  tab = open_tab("/")
  ride(tab, "Orchard Halt")
  tab.click("Take a cutting")
  tab.click("Plant in plot 1")
  tab.click("Wait a day")

  // Orchard Star has one gene for frills, so a quarter of its own seedlings have none.
  var seen = Set<Text>()
  for _ in 0..16 {
    tab.click("Orchard Star, plot 1")
    tab.click("Cross with…")
    tab.click("Orchard Star in plot 3")
    tab.click("Plant in plot 5")
    tab.click("Wait a day")
    seen.add(tab.texts(css(".inspector .shown"))[0])
    tab.click("Compost")
    tab.click("Compost it")
  }

  expect seen == Set.of([Text("Frills, Flowers"), Text("Flowers")])
}

test "a cross made on the page can hand down either gene of every pair" {
  fickle = Pair { first: Response.steady, second: Response.absent }
  hybrid = Genes {
    cushion: fickle,
    silver: fickle,
    frill: fickle,
    bloom: fickle,
    petals: Pair { first: :rose, second: :blue },
    blade: Pair { first: :narrow, second: :round },
  }

  var it = with_genes(Garden(), moon, hybrid)
  it.move(it.take_cutting(:bed(:summit, 2)), :bed(:summit, 0))
  it.pass_day(:summit)

  var seeds = List<Genes>()
  tab = open_tab("/")
  for _ in 0..16 {
    store(tab, it)
    tab.click("Cross with…")
    tab.click("Moon Cushion in plot 3")
    seeds.push(hidden_genes(saved_garden(tab), 5))
  }

  expect has_both(seeds.map(seed => seed.cushion)) and has_both(seeds.map(seed => seed.silver))
  expect has_both(seeds.map(seed => seed.frill)) and has_both(seeds.map(seed => seed.bloom))
  expect has_both(seeds.map(seed => seed.petals)) and has_both(seeds.map(seed => seed.blade))
}

// The gene from the mother isn't always the same, and nor is the one from the father.
fn has_both<T: Equal>(pairs: [Pair<T>]) -> Bool {
  pairs.any(it => it.first != pairs[0].first) and pairs.any(it => it.second != pairs[0].second)
}
