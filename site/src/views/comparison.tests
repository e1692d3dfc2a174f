import test_tabs { css, open_tab, role, wait }
import ../helpers { chart_row, cross_at_cloud_gate, open_saved, ride }
import ../rules/breeding { sown }
import ../rules/garden { Garden, Trial, hidden_genes }
import ../rules/genes { Charm }
import ../rules/places { Place }
import ../rules/plant { FamilyId }
import ../rules/wandering

with test_tabs

test "at first the chart has only the five plants that are in the beds" {
  tab = open_tab("/")
  expect tab.texts(css("tbody .name"))
    == ["Moon Cushion", "Ghost Velvet", "Meadow Button", "Maiden Lace", "Orchard Star"]
  expect tab.texts(css("tbody .score")) == ["1 of 5", "0 of 5", "0 of 5", "0 of 5", "0 of 5"]
  expect tab.count(css("tbody .untried")) == 20 and tab.count(css("tbody .foliage")) == 5
  expect chart_row(tab, 3)[2] == "Larch Meadow: Cushion, Silver."
}

test "a stop is charted once a plant has grown there, and not for being carried through it" {
  tab = open_tab("/")
  tab.click("Take a cutting")
  ride(tab, "Fern Bridge")
  tab.click("Plant in plot 1")
  expect tab.count(css("tbody .untried")) == 20

  tab.click("Ride to Orchard Halt")
  expect tab.is_visible("Moon Cushion at Fern Bridge: No charms.")
  expect chart_row(tab, 1) == [
    "Orchard Halt: not tried",
    "Fern Bridge: No charms.",
    "Larch Meadow: not tried",
    "Cloud Gate: not tried",
    "Summit: Cushion, Silver, Flowers. Lovely!",
  ]
  expect tab.count(css("tbody tr:nth-of-type(1) .at-ferns .leaf:not(.silver):not(.cushion)")) == 14
  expect tab.count(css("tbody tr:nth-of-type(1) .at-summit .leaf.silver.cushion")) == 14
  expect tab.texts(css("tbody .living"))[0] == "2 plants"
}

test "a plant that's dug up again the same day leaves no mark on the chart" {
  tab = open_tab("/")
  tab.click("Take a cutting")
  ride(tab, "Cloud Gate")
  tab.click("Plant in plot 1")
  tab.click("Dig up")
  tab.click("Wait a day")
  expect tab.count(css("tbody .untried")) == 20
}

test "a family that has died out is put away, and can be shown again" {
  tab = open_tab("/")
  cross_at_cloud_gate(tab)
  tab.click("Plant in plot 5")
  tab.click("Wait a day")
  expect tab.texts(css("tbody .name"))[0] == "Morning Bell"
  tab.click("Compost")
  tab.click("Compost it")
  expect tab.count(css("tbody .name")) == 5
  tab.click("Show 1 lost family")
  expect chart_row(tab, 1)[3] == "Cloud Gate: Cushion, Silver, Frills. Lovely!"
  expect tab.texts(css("tbody .living"))[0] == "0 plants"
}

test "a long chart is in pages, and can be sorted" {
  var bred = Garden()
  bred.move(bred.take_cutting(:bed(:summit, 2)), :bed(:summit, 0))
  bred.pass_day(:summit)
  for luck in 0..30 {
    bred.move(bred.cross(:bed(:summit, 0), :bed(:summit, 2), u16(luck)), :bed(:summit, 1))
    bred.pass_day(:summit)
    bred.compost(:bed(:summit, 1))
  }

  tab = open_saved(bred)
  tab.click("Show 30 lost families")
  expect tab.count(css("tbody .name")) == 10
  tab.click("Lovely at")
  expect tab.texts(css("tbody .name"))[..2] == ["Ghost Velvet", "Meadow Button"]
  tab.click("Next page")
  tab.click("Show 30 lost families")
  expect tab.count(css("tbody .name")) == 5
}

test "a press on Family sorts the chart by name, and a second reverses it" {
  tab = open_tab("/")
  by_name: List<Text> = [
    "Ghost Velvet", "Maiden Lace", "Meadow Button", "Moon Cushion", "Orchard Star",
  ]
  tab.click("Family")
  expect tab.texts(css("tbody .name")) == by_name
  tab.click("Family")
  expect tab.texts(css("tbody .name")) == by_name.reversed()
}

test "a badge says which charm it stands for" {
  tab = open_tab("/")
  tab.hover(css("tbody .at-summit .is-silver"))
  wait(1s)
  expect tab.texts(role(:tooltip)) == ["Silver"]
}

// This model of the page goes straight from the genes, and uses neither the chart nor its words.
fn charms_at(of: Garden, family: FamilyId, station: Station) -> List<Text> {
  form = hidden_genes(of, family).form_at(station)
  Charm.all.filter(charm => form.shows(charm)).map(charm => Text(charm.title))
}

fn verdict_at(of: Garden, family: FamilyId, station: Station) -> Text {
  if not of.trials.has(Trial { family, station }) { return "{station.title}: not tried" }
  charms = charms_at(of, family, station)
  listed = if charms.is_empty() { "No charms" } else { charms.join(", ") }
  "{station.title}: {listed}.{if charms.size >= 3 { " Lovely!" } else { "" }}"
}

fn hearts_of(of: Garden, family: FamilyId) -> Int {
  Station.all.count(station => verdict_at(of, family, station).ends_with("Lovely!"))
}

fn plants_of(of: Garden, family: FamilyId) -> Int {
  of.plants.count((_, it) => it.family == family)
}

fn is_charted(of: Garden, family: FamilyId) -> Bool {
  Station.all.any(station => of.trials.has(Trial { family, station }))
}

test "in games played at random, the chart and the hearts agree with the garden" {
  set_time_limit(120s)
  for seed in 0..20 {
    it = wandering.gardens(seed).last() else panic("a game has its first garden")
    tab = open_saved(it)
    newest_first = List.filled_by(it.families.size, family => family).reversed()
    var listed = newest_first.filter(family => is_charted(it, family) and plants_of(it, family) > 0)
    listed.truncate(rows_to_a_page)
    expect tab.texts(css("tbody .name")) == listed.map(family => it.families[family].name)
    expect tab.count(css(".hearts .won")) == newest_first.map(family => hearts_of(it, family)).max()
    for index, family in listed {
      (row, hearts) = ("tbody tr:nth-of-type({index + 1})", hearts_of(it, family))
      expect chart_row(tab, index + 1) == Station.all.map(stop => verdict_at(it, family, stop))
      expect tab.count(css("{row} .heart")) == hearts and tab.count(css("{row} .lovely")) == hearts
      expect tab.texts(css("{row} .score")) == ["{hearts} of 5"]
      expect tab.texts(css("{row} .living")) == [plants_of(it, family).with_noun("plant", "plants")]
    }

    tab.close()
  }
}

// Waits a day, holds the news against the model, and gives how many plantings were in it.
fn hear_the_news(eve: Garden) -> Int {
  var it = copy eve
  it.pass_day(eve.tram)
  tab = open_saved(eve)
  tab.click("Wait a day")

  // A family's fifth lovely stop is announced by its prize-giving.
  news = it.trials.filter(trial => not eve.trials.has(trial) and hearts_of(it, trial.family) < 5)
  var unexplained = tab.texts(css(".toast")).join(" ").replace("×", "")
  for trial in news {
    line = "{it.families[trial.family].name} at {verdict_at(it, trial.family, trial.station)}"
    expect unexplained.split_text(line).list().size == 2
    unexplained = unexplained.replace(line, "")
  }

  expect unexplained.trim() == ""
  tab.close()
  news.size
}

test "in games played at random, the day's news has each new planting, and no other" {
  set_time_limit(120s)
  var busy_days = 0
  for seed in 0..20 {
    eve = wandering.eve_of_news(seed) else continue
    if hear_the_news(eve) > 1 { busy_days += 1 }
  }

  expect busy_days > 0
}

test "the day's news has every new planting, from none to a whole bed of them" {
  seeds = each(0..=places.plots_in_a_bed)
  expect hear_the_news(sown(seeds)) == seeds
}

test "a day with four new plantings tells of all four" {
  tab = open_saved(sown(4))
  tab.click("Wait a day")
  for name in ["Morning Bell", "Little Bonnet", "Ticket Thimble", "Lantern Waltz"] {
    expect tab.has_text(css(".toast"), "{name} at Summit: Cushion, Silver, Flowers. Lovely!")
  }
}
