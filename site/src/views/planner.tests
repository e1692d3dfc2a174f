import test_tabs { BrowserTab, css, open_tab, wait }
import ../helpers {
  choose, has_saved_nothing, open_saved, pots, ride, saved_garden, saved_text, store,
}
import ../rules/breeding { cross_wild, tour, toured, with_morning_bell }
import ../rules/garden { Garden, Parents, with_lost_seedling }
import ../rules/wild { ghost, moon }

with test_tabs

fn planning(of: Garden, first: Str, second: Str) -> BrowserTab {
  tab = open_saved(of)
  plan(tab, first, second)
  tab
}

// Each charm's marks from the valley up, by their first letters.
fn marks(tab: BrowserTab) -> List<Text> {
  letters = tab.texts(css(".outlook td .mark")).map(it => Text(it[..1]))
  letters.chunks(5).map(it => it.join(""))
}

// The best, and then the chances of a rosette and of gold.
fn summary(tab: BrowserTab) -> List<Text> { tab.texts(css(".at-best, .chances dd")) }

fn missing(tab: BrowserTab) -> List<Text> { tab.texts(css(".missing p")) }

fn offered(tab: BrowserTab) -> List<Text> {
  names = tab.texts(css(".parent:first-child option"))
  expect tab.texts(css(".parent:last-child option")) == names
  names[1..]
}

test "in a new game little can be forecast, and planning saves nothing" {
  tab = open_tab("/")
  tab.click("Family notes")
  tab.click("Plan a cross")
  expect tab.count(css(".notebook")) == 0 and tab.count(css(".outlook")) == 0
  expect tab.texts(css(".parent .origin")) == ["Wild, from Summit"]
  tab.type("Second parent", "Ghost Velvet")
  expect marks(tab) == ["UUUUL", "UUULL", "UUULU", "UUUUL"]
  expect summary(tab) == ["At best 5 of 5", "not known", "not known"]
  expect tab.has_text(css(".suggestion"), "More plantings")
  expect tab.texts(css(".key .mark")) == ["Sure", "Likely", "Unknown", "Never"]
  expect tab.count(css(".outlook .planting")) == 0
  expect missing(tab) == ["This bed has no Ghost Velvet."] and tab.is_disabled("Make this cross")
  tab.press_in("Make this cross", "enter")
  expect has_saved_nothing(tab)
}

test "two toured families show their rows and genes, and that they've no chance" {
  tab = planning(toured(Garden(), [:summit, :clouds]), "Moon Cushion", "Ghost Velvet")
  expect tab.texts(css(".parent:first-child .genes"))
    == ["cold + ?", "cold + ?", "never + never", "sun + ?"]
  expect tab.texts(css(".parent:last-child .genes"))
    == ["never + never", "fog + ?", "cold + fog", "never + never"]
  expect tab.name_of(css(".parent:first-child li:last-child .planting"))
    == "Summit: Cushion, Silver, Flowers. Lovely!"
  expect tab.name_of(css(".parent:last-child li:last-child .planting")) == "Summit: Frills."
  expect marks(tab) == ["NNNLL", "NLNLL", "NLNSL", "LNLNL"]
  expect summary(tab) == ["At best 2 of 5", "no chance", "no chance"]
  expect tab.count(css(".suggestion")) == 0
}

test "a seed in its pot can be planned with itself" {
  tab = planning(with_morning_bell(is_toured: false), "Morning Bell", "Morning Bell")
  expect tab.texts(css(".parent .genes")) == List.filled(8, Text("never + ?"))
  expect tab.count(css(".parent .untried")) == 10
  expect marks(tab)[1] == "UNUNU"
  expect summary(tab) == ["At best 4 of 5", "no chance", "no chance"]
}

test "with some genes unknown, a chance is the least that it can be" {
  tab = planning(toured(with_morning_bell(), [:summit, :orchard]), "Morning Bell", "Moon Cushion")
  expect summary(tab) == ["At best 5 of 5", "at least 3 in 64", "no chance"]
  tab.type("Second parent", "Orchard Star")
  expect summary(tab) == ["At best 5 of 5", "at least 1 in 16", "no chance"]
}

test "with all the genes known, a chance is exact" {
  // These are the four ways that the seed's genes for frills can fall.
  (toss, rosette) = each((0, "7 in 32"), (1, "15 in 64"), (2, "7 in 32"), (3, "15 in 64"))
  var it = toured(with_morning_bell(), [:summit, :orchard, :clouds])
  seed = cross_wild(edit it, :clouds, :orchard, luck: u16(toss << 4))
  tour(edit it, seed)
  expect it.leaf_form(6, :summit).shows(:frill) == (rosette == "7 in 32")
  tab = planning(it, "Little Bonnet", "Morning Bell")
  expect summary(tab) == ["At best 5 of 5", rosette, "1 in 32"]
}

test "a lost family isn't offered, even in its own notes" {
  var it = with_morning_bell()
  tab = planning(it, "Morning Bell", "Moon Cushion")
  wild: List<Text> = [
    "Moon Cushion", "Ghost Velvet", "Meadow Button", "Maiden Lace", "Orchard Star",
  ]
  expect offered(tab) == ["Morning Bell"] + wild

  // Another tab composts it.
  it.compost(:pot(1))
  store(tab, it)
  expect offered(tab) == wild and tab.count(css(".outlook")) == 0
  expect tab.texts(css(".parent .origin")) == ["Wild, from Summit"]
  for label in ["Close", "Show 1 lost family"] { tab.click(label) }
  tab.click(css("tbody .name", text: "Morning Bell"))
  expect tab.texts(css(".notebook button")) == ["Close", "Rename"]
}

fn seedlings(tab: BrowserTab) -> List<Text> { tab.texts(css(".seedlings strong")) }

test "a lost seedling is listed with its row, under its parents in either order and no others" {
  var it = with_morning_bell()
  it.compost(:pot(1))
  (one, other) = each(("Meadow Button", "Maiden Lace"), ("Maiden Lace", "Meadow Button"))
  tab = planning(it, one, other)
  expect seedlings(tab) == ["Morning Bell"] and tab.texts(css(".seedlings .lost")) == ["Lost"]
  expect List.filled_by(
    5,
    stop => tab.name_of(css(".seedlings td:nth-child({stop + 2}) .planting")),
  )
    == [
      "Orchard Halt: Cushion, Silver, Frills, Flowers. Lovely!",
      "Fern Bridge: Cushion, Frills, Flowers. Lovely!",
      "Larch Meadow: Cushion, Silver, Frills. Lovely!",
      "Cloud Gate: Cushion, Frills.",
      "Summit: Cushion, Silver, Frills. Lovely!",
    ]
  for stranger in [one, "Moon Cushion"] {
    tab.type("Second parent", stranger)
    expect tab.is_visible("These two have had none yet.")
  }
}

test "a long list of seedlings is in pages, and another pair's starts at its first" {
  var it = Garden()
  for seed in 0..23 {
    it = with_lost_seedling(it, Parents { mother: moon, father: [ghost, moon][seed % 2] }, 0)
  }

  tab = planning(it, "Moon Cushion", "Ghost Velvet")
  expect seedlings(tab) == List.filled_by(10, row => it.families[27 - 2 * row].name)
  tab.click(css(".seedlings nav button", text: "2"))
  expect seedlings(tab) == ["Ticket Thimble", "Morning Bell"]
  tab.type("Second parent", "Moon Cushion")
  expect seedlings(tab) == List.filled_by(10, row => it.families[26 - 2 * row].name)
}

// The tram is at Cloud Gate, and has just planted a cutting of Moon Cushion in plot 1.
fn with_a_cutting_at_cloud_gate() -> BrowserTab {
  tab = open_tab("/")
  tab.click("Take a cutting")
  ride(tab, "Cloud Gate")
  tab.click("Plant in plot 1")
  tab
}

fn plan(tab: BrowserTab, one: Str, other: Str) {
  tab.click("Plan a cross")
  choose(tab, one, other)
}

test "a planned cross is made once both parents are grown, until the pots are full" {
  tab = with_a_cutting_at_cloud_gate()
  saved = saved_text(tab)
  plan(tab, "Ghost Velvet", "Moon Cushion")
  expect missing(tab) == ["Moon Cushion needs eight leaves. Give it time to grow."]
  tab.click("Close")
  expect saved_text(tab) == saved

  tab.click("Wait a day")
  plan(tab, "Ghost Velvet", "Moon Cushion")
  expect missing(tab) == []
  tab.click("Make this cross")
  expect tab.is_visible("A new family! The seed of Morning Bell is in pot 1.")
  expect tab.texts(css(".seedlings .origin")) == ["Ghost Velvet × Moon Cushion"]
  for _ in 0..2 { tab.click("Make this cross") }
  expect missing(tab) == ["The pots are full. Plant or compost one first."]
  expect tab.is_focused("Make this cross")
  expect seedlings(tab) == ["Ticket Thimble", "Little Bonnet", "Morning Bell"]
  expect tab.count(css(".seedlings .lost")) == 0 and tab.count(css(".seedlings .untried")) == 15
  expect marks(tab)[3] == "LULNL" and summary(tab)[2] == "no chance"
  tab.click("Close")
  expect pots(tab) == ["Morning Bell", "Little Bonnet", "Ticket Thimble"]
}

test "one family takes two plants" {
  tab = planning(Garden(), "Moon Cushion", "Moon Cushion")
  expect missing(tab) == ["This bed has only one Moon Cushion, and a cross takes two."]
}

test "every reason is given, with the first parent's first and the pots last" {
  tab = open_tab("/")
  for _ in 0..3 { tab.click("Take a cutting") }
  plan(tab, "Orchard Star", "Ghost Velvet")
  expect missing(tab) == [
    "This bed has no Orchard Star.",
    "This bed has no Ghost Velvet.",
    "The pots are full. Plant or compost one first.",
  ]
}

test "no cross is made while the tram is moving" {
  tab = with_a_cutting_at_cloud_gate()
  ride(tab, "Summit")
  tab.click("Ride to Orchard Halt")
  plan(tab, "Ghost Velvet", "Moon Cushion")
  expect missing(tab) == ["Wait for the tram to stop."]
  tab.press_in("Make this cross", "enter")
  expect saved_garden(tab).tram == :clouds and saved_garden(tab).families.size == 5
  wait(3s)
  expect missing(tab) == ["This bed has no Ghost Velvet.", "This bed has no Moon Cushion."]
}

test "after a new game in another tab, a chosen family's id doesn't pass to a stranger" {
  tab = planning(with_morning_bell(), "Moon Cushion", "Morning Bell")
  for saved in [Garden(), with_morning_bell()] { store(tab, saved) }
  expect tab.texts(css(".parent .origin")) == ["Wild, from Summit"]
}

test "the planner reopens on the last plan, unless it's opened from a family's notes" {
  tab = planning(Garden(), "Maiden Lace", "Ghost Velvet")
  for label in ["Close", "Wait a day", "Plan a cross"] { tab.click(label) }
  expect tab.texts(css(".parent .origin")) == ["Wild, from Fern Bridge", "Wild, from Cloud Gate"]
  expect (tab.value("First parent"), tab.value("Second parent")) == ("1", "3")
  for label in ["Close", "Family notes", "Plan a cross"] { tab.click(label) }
  expect tab.texts(css(".parent .origin")) == ["Wild, from Summit"]
  expect (tab.value("First parent"), tab.value("Second parent")) == ("4", "")
}

test "closing the planner gives the focus back to the page" {
  tab = open_tab("/")
  opener = each("Plan a cross", "Family notes")
  tab.click(opener)
  if opener == "Family notes" { tab.click("Plan a cross") }
  tab.press("escape")
  expect tab.count(css("dialog")) == 0 and tab.is_focused(opener)
}
