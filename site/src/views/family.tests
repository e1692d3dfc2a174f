import json
import test_tabs { BrowserTab, css, open_tab, role }
import ../helpers {
  bed, cross_at_cloud_gate, genes_in_notes, open_saved, pots, ride, saved_text, store, store_text,
}
import ../rules/breeding { toured, with_morning_bell }
import ../rules/garden { Garden }
import ../rules/names

with test_tabs

test "one stop can't tell the plant from the place" {
  tab = open_tab("/")
  tab.click("Family notes")
  undecided = "Seen at the one stop tried. Is that the plant, or the place?"
  expect tab.texts(css(".findings dd")) == [undecided, undecided, "Not seen so far.", undecided]
  expect tab.count(css(".gallery .untried")) == 4 and tab.count(css(".strip .untried")) == 4
  expect tab.texts(css(".gallery small"))
    == ["warm and sunny", "warm and foggy", "sunny", "cold and foggy", "cold and sunny"]
}

test "a trial down the whole line settles which charms are the plant's own" {
  tab = open_tab("/")
  ride(tab, "Larch Meadow")
  for stop in ["Cloud Gate", "Summit", "Fern Bridge", "Orchard Halt"] {
    tab.click("Take a cutting")
    ride(tab, stop)
    tab.click("Plant in plot 1")
    tab.click("Wait a day")
    if stop != "Cloud Gate" { continue }
    tab.click("Family notes")
    expect tab.texts(css(".findings dd"))[..2] == [
      "Seen at each of the 2 stops tried. It may be the plant's own.",
      "It belongs to the altitude, and may come where it's sunny.",
    ]
    expect tab.is_visible("Find it at: Larch Meadow, Cloud Gate.")
    tab.click("Close")
  }

  tab.click(css("tbody .name", text: "Meadow Button"))
  expect tab.texts(css(".findings dd")) == [
    "The plant's own. It shows at every stop.",
    "It belongs to the altitude, and comes where it's sunny.",
    "It shows this at no stop.",
    "It shows this at no stop.",
  ]
}

test "one planting gives away no gene, and five give away most" {
  tab = open_tab("/")
  expect genes_in_notes(tab, "Moon Cushion") == ["? + ?", "? + ?", "? + ?", "? + ?"]
  store(tab, toured(Garden(), [:summit, :clouds]))
  expect genes_in_notes(tab, "Moon Cushion") == ["cold + ?", "cold + ?", "never + never", "sun + ?"]
  expect genes_in_notes(tab, "Ghost Velvet")
    == ["never + never", "fog + ?", "cold + fog", "never + never"]
}

test "a seed in its pot has the genes that its parents must have given it, but no row" {
  tab = open_saved(with_morning_bell(is_toured: false))
  tab.click(css("tbody .name", text: "Meadow Button"))
  expect tab.texts(css(".genes"))[0] == "? + ?"
  expect tab.texts(css(".findings dd"))[0] == "The plant's own. It shows at every stop."
  for label in ["Close", "Morning Bell, pot 2", "Family notes"] { tab.click(label) }
  expect tab.texts(css(".genes")) == List.filled(4, Text("never + ?"))
  expect tab.count(css("tbody .name")) == 5
}

test "a seedling's plantings tell of its parents, even once it's lost" {
  tab = open_saved(with_morning_bell(is_toured: true))
  expect genes_in_notes(tab, "Morning Bell")
    == ["always + never", "sun + never", "always + never", "warmth + never"]
  expect genes_in_notes(tab, "Meadow Button")[0] == "always + ?"
  for label in ["Morning Bell, pot 2", "Compost", "Compost it"] { tab.click(label) }
  expect pots(tab) == [] and genes_in_notes(tab, "Meadow Button")[0] == "always + ?"
}

test "the notes list where a family's plants are from the valley up, and then the tram" {
  tab = open_tab("/")
  tab.click("Take a cutting")
  ride(tab, "Cloud Gate")
  for label in ["Plant in plot 1", "Wait a day", "Take a cutting", "Family notes"] {
    tab.click(label)
  }

  expect tab.texts(css(".whereabouts")) == ["Find it at: Cloud Gate, Summit, the tram."]
}

test "a family's last plant goes with a warning, and its notes then say that none is left" {
  tab = open_tab("/")
  cross_at_cloud_gate(tab)
  for label in ["Plant in plot 5", "Wait a day", "Compost"] { tab.click(label) }
  expect tab.texts(css("dialog h2")) == ["Compost the last Morning Bell?"]
  expect tab.is_visible("There are no other plants of this family, so it will be gone for good.")
  for label in ["Compost it", "Show 1 lost family"] { tab.click(label) }
  tab.click(css("tbody .name", text: "Morning Bell"))
  expect tab.texts(css(".whereabouts")) == ["No plants of this family are left."]
}

test "a family takes a new name everywhere, but not a blank one" {
  tab = open_tab("/")
  tab.click("Take a cutting")
  tab.click("Family notes")
  expect tab.is_visible("Find it at: Summit, the tram.")
  tab.type("New name", "   ")
  expect tab.is_disabled("Rename")
  tab.type("New name", " Granny's Pincushion ")
  tab.press("enter")
  tab.click("Close")
  expect bed(tab) == ["Granny's Pincushion"]
  expect tab.texts(css("tbody .name"))[0] == "Granny's Pincushion"
}

test "a name that's left half typed isn't offered to the next family" {
  tab = open_tab("/")
  tab.click("Family notes")
  tab.type("New name", "Gran")
  tab.press("escape")
  tab.click(css("tbody .name", text: "Maiden Lace"))
  expect tab.value("New name") == "" and tab.texts(css(".notebook h2")) == ["Maiden Lace"]
}

test "a new name goes to the family whose notes are open, and to no other" {
  tab = open_tab("/")
  tab.click(css("tbody .name", text: "Maiden Lace"))
  tab.type("New name", "Doily")
  tab.press("enter")
  tab.click("Close")
  expect tab.texts(css("tbody .name"))
    == ["Moon Cushion", "Ghost Velvet", "Meadow Button", "Doily", "Orchard Star"]
}

test "a family can't be given a name that doesn't show" {
  tab = open_tab("/")
  tab.click("Family notes")
  tab.type("New name", "\u{200b}")
  expect tab.is_disabled("Rename")
}

// The family's notes have to be open.
fn rename_to(tab: BrowserTab, name: Str) {
  tab.type("New name", name)
  tab.click("Rename")
}

test "a family can't take another's name, but can respell its own" {
  tab = open_tab("/")
  tab.click("Wait a day")
  saved = saved_text(tab)
  tab.click("Family notes")
  rename_to(tab, "ghost  VELVET")
  expect saved_text(tab) == saved and tab.value("New name") == "ghost  VELVET"
  expect tab.is_visible("There's already a family called Ghost Velvet.")
  for name in ["MOON CUSHION", "Ghost Velvet 2"] {
    rename_to(tab, name)
    expect tab.texts(css(".notebook h2")) == [name] and tab.value("New name") == ""
  }
}

test "a clash can be read with the notes open, moves no button, and goes with the next key" {
  set_time_limit(120s)
  (width, height) = each((360, 640), (667, 340), (1280, 800))
  widest = "W".repeat(names.longest_name)
  var it = Garden()
  it.rename(0, widest)
  tab = open_saved(it)
  tab.resize(width, height)
  tab.click("Family notes")
  tab.type("New name", widest.lower_ascii())
  buttons = tab.bounding_boxes(css(".notebook button"))
  tab.press("enter")
  expect tab.texts(role(:alert)) == ["There's already a family called {widest}."]
  expect tab.bounding_boxes(css(".notebook button")) == buttons

  (clash, notes) = (tab.bounding_box(role(:alert)), tab.bounding_box(css(".notebook")))
  expect notes.x <= clash.x and clash.x + clash.width <= notes.x + notes.width
  expect notes.y <= clash.y and clash.y + clash.height <= tab.bounding_box("New name").y
  expect not tab.overflows_horizontally(role(:alert))
  tab.press("backspace")
  expect tab.texts(role(:alert)) == []
}

test "two tabs can't give one name to two families" {
  (one, other) = (open_tab("/"), open_tab("/"))
  one.click("Family notes")
  other.click(css("tbody .name", text: "Maiden Lace"))
  for tab in [one, other] { tab.type("New name", "Doily") }
  for tab in [one, other] { tab.click("Rename") }
  expect other.is_visible("There's already a family called Doily.")
  expect other.texts(css(".notebook h2")) == ["Maiden Lace"]
}

test "a seed whose name is taken gets the next one" {
  tab = open_tab("/")
  tab.click("Family notes")
  rename_to(tab, "morning bell")
  tab.click("Close")
  cross_at_cloud_gate(tab)
  expect pots(tab) == ["Little Bonnet"]
  tab.click("Cross with…")
  tab.click("Ghost Velvet in plot 3")
  expect pots(tab) == ["Little Bonnet", "Ticket Thimble"]
}

test "a lost family keeps its name" {
  tab = open_tab("/")
  cross_at_cloud_gate(tab)
  for label in ["Morning Bell, pot 1", "Compost", "Compost it", "Ghost Velvet, plot 3"] {
    tab.click(label)
  }

  tab.click("Family notes")
  rename_to(tab, "Morning Bell")
  expect tab.texts(css(".notebook h2")) == ["Ghost Velvet"]
  expect tab.is_visible("There's already a family called Morning Bell.")
}

test "an old save with two families of one name opens as it is, and either can be renamed" {
  tab = open_tab("/")
  store_text(tab, json.encode(Garden()).replace("Moon Cushion", "Ghost Velvet"))
  tab.reload()
  expect tab.texts(css("tbody .name"))[..2] == ["Ghost Velvet", "Ghost Velvet"]
  expect tab.texts(role(:alert)) == []

  row = each(0, 1)
  tab.click(css("tbody tr:nth-of-type({row + 1}) .name"))
  rename_to(tab, "Snow Pillow")
  tab.click("Close")
  listed = tab.texts(css("tbody .name"))
  expect listed[row] == "Snow Pillow" and listed[1 - row] == "Ghost Velvet"
}
