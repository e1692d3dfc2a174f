// Where notices go. These need layout, so they run in Chromium.
import test_tabs { BoundingBox, BrowserTab, css, open_tab, wait }
import ./helpers { choose, cross_at_cloud_gate, open_saved, pots, ride, store_text, whereabouts }
import ./rules/breeding { one_stop_from_a_rosette, ready_to_cross, sown }
import ./rules/garden { Garden }
import ./rules/names
import ./rules/wild { ghost, moon }

with test_tabs

// The game's own notices, and the one with which Stet says that a save has failed.
fn notices(tab: BrowserTab) -> List<BoundingBox> { tab.bounding_boxes(css(".toast, #notices > *")) }

fn scroll_to_top(tab: BrowserTab) {
  tab.scroll_by(css("h1"), 0.0, -10_000.0)
  expect tab.bounding_box(css("main")).y == 0.0
}

// Of the ticket, Wait a day and the stops' buttons, those that a notice lies over.
fn covered(tab: BrowserTab) -> List<BoundingBox> {
  scroll_to_top(tab)
  (needed, showing) = (tab.bounding_boxes(css(".advice, .wait, .halt")), notices(tab))
  expect needed.size == 7
  needed.filter(box => showing.any(it => it.overlaps(box)))
}

test "the news of three seeds leaves the ticket and the stops in the clear" {
  set_time_limit(120s)
  tab = open_tab("/")
  tab.resize(each(360, 390, 768, 1280), 800)
  cross_at_cloud_gate(tab)
  tab.click("Plant in plot 2")
  for plot in [4, 5] {
    tab.click("Moon Cushion, plot 1")
    tab.click("Cross with…")
    tab.click("Ghost Velvet in plot 3")
    tab.click("Plant in plot {plot}")
  }

  tab.click("Wait a day")
  told = tab.texts(css(".toast")).join(" ")
  for name in ["Morning Bell", "Little Bonnet", "Ticket Thimble"] {
    expect told.split_text("{name} at Cloud Gate").list().size == 2
  }

  expect covered(tab) == []
  tab.click("Ride to Summit")
  expect whereabouts(tab) == "Day 5 at Summit"
  expect tab.has_text(css(".toast"), "Ticket Thimble at Cloud Gate")
}

test "three refusals on a phone leave the ticket and the stops in the clear" {
  tab = open_tab("/")
  tab.resize(360, 800)
  for _ in 0..6 { tab.click("Take a cutting") }
  expect tab.count(css(".toast"), showing: "All three pots are full") == 3
  expect covered(tab) == []
}

test "on a phone, the day's news doesn't cover the button that brought it" {
  tab = open_tab("/")
  tab.resize(390, 1000)
  tab.click("Take a cutting")
  ride(tab, "Cloud Gate")
  tab.click("Plant in plot 1")
  tab.click("Wait a day")
  expect not tab.bounding_box(css(".toast")).overlaps(tab.bounding_box("Wait a day"))
}

test "on a phone, refusals don't pile up over the button that brings them" {
  tab = open_tab("/")
  tab.resize(390, 800)
  for _ in 0..20 { tab.press_in("Take a cutting", "enter") }
  expect tab.is_visible("All three pots are full. Plant or compost one first.")
  button = tab.bounding_box("Take a cutting")
  expect not tab.bounding_boxes(css(".toast")).any(it => it.overlaps(button))
}

// Each way that notices can crowd the page, or that the ticket and the stops can be pushed down it.
type Scene = one_refusal | longest_news | lost_save | failed_save

fn stage(scene: Scene) -> BrowserTab {
  var it = if scene == :longest_news { sown(5) } else { Garden() }
  if scene == :longest_news {
    for family in 0..it.families.size {
      it.rename(family, "{family}".pad_end(names.longest_name, fill: 'W'))
    }
  }

  // The window is short, so that the page has been scrolled when the first notice comes.
  tab = open_saved(it)
  tab.resize(667, 340)
  match scene {
    :one_refusal => tab.click("Compost")
    :longest_news => {
      for _ in 0..2 { tab.click("Take a cutting") }
      tab.click("Wait a day")
    }
    :lost_save => {
      store_text(tab, "\{")
      tab.reload()
      tab.click("Plant in plot 1")
    }
    :failed_save => {
      tab.set_storage_full(true)
      for _ in 0..4 { tab.click("Take a cutting") }
    }
  }

  tab
}

test "no notice covers the ticket, a stop or Wait a day, in a window of any shape" {
  set_time_limit(120s)
  tab = stage(each(Scene.all))
  for width in [360, 390, 540, 700, 701, 768, 900, 901, 1100, 1280, 1920] {
    for height in [320, 560, 1000] {
      tab.resize(width, height)
      expect (width, height, covered(tab)) == (width, height, [])
    }
  }
}

test "however far the page is scrolled, the newest notice is all in the window" {
  set_time_limit(120s)
  (width, height) = each((360, 640), (768, 600), (1280, 600))
  tab = stage(:longest_news)
  tab.resize(width, height)
  scroll_to_top(tab)
  for part in [".masthead", ".sign", ".tram", ".actions", "tbody tr:last-of-type", ".masthead"] {
    tab.scroll_by(css(part), 0.0, 100.0)
    news = tab.bounding_box(css(".toast", showing: "at Summit"))
    expect news.x >= 0.0 and news.x + news.width <= F64(width)
    expect news.y >= 0.0 and news.y + news.height <= F64(height)
  }
}

fn buttons(tab: BrowserTab) -> List<BoundingBox> {
  scroll_to_top(tab)
  tab.bounding_boxes(css("button:not(.toast *)"))
}

test "no button moves as notices come, are dismissed and fade" {
  set_time_limit(120s)
  tab = open_tab("/")
  tab.resize(each(360, 768, 1280), 800)
  before = buttons(tab)
  for _ in 0..3 { tab.click("Compost") }
  expect notices(tab).size == 3 and buttons(tab) == before
  tab.click(css(".toast:last-of-type button"))
  expect notices(tab).size == 2 and buttons(tab) == before
  tab.hover(css("h1"))
  wait(10s)
  expect tab.count(css(".toast")) == 0 and buttons(tab) == before
}

// The open dialog and those of its buttons that aren't scrolled out of it, if a notice lies over
// them. A pile of notices is cut off at the edge of its own box.
fn covered_in_dialog(tab: BrowserTab) -> List<BoundingBox> {
  (frame, piles) = (tab.bounding_box(css("dialog")), tab.bounding_boxes(css(".toasts, #notices")))
  expect not notices(tab).is_empty() and piles.all(it => it.y >= 0.0)
  controls = tab.bounding_boxes(css("dialog button:not(.toasts *, #notices *)"))
  ([frame] + controls.filter(it => it.overlaps(frame))).filter(box => {
    piles.any(it => it.overlaps(box))
  })
}

// Three seeds of Ghost Velvet and Moon Cushion have just been planted beside them.
fn three_seeds_at_cloud_gate() -> Garden {
  var it = ready_to_cross()
  for plot in [1, 3, 4] {
    it.move(it.cross(:bed(:clouds, 2), :bed(:clouds, 0), 0), :bed(:clouds, plot))
  }

  it
}

test "the news of three seeds leaves the notes' Close button to be pressed" {
  set_time_limit(120s)
  tab = open_saved(three_seeds_at_cloud_gate())
  tab.resize(each(360, 390, 768, 1280), 800)
  tab.click("Wait a day")
  tab.click("Family notes")
  expect covered_in_dialog(tab) == []
  tab.click("Close")
  expect tab.count(css("dialog")) == 0
  expect tab.has_text(css(".toast"), "Ticket Thimble at Cloud Gate")
}

test "under that news the planner's buttons can be pressed, and it fits the longest names" {
  set_time_limit(4m)
  (one, other) = ("W".repeat(names.longest_name), "M".repeat(names.longest_name))
  var it = three_seeds_at_cloud_gate()
  it.rename(ghost, one)
  it.rename(moon, other)
  it.rename(5, "O".repeat(names.longest_name))
  for _ in 0..8 { it.compost(it.cross(:bed(:clouds, 2), :bed(:clouds, 0), 0)) }
  width = each(360, 390, 768, 1280)
  tab = open_saved(it)
  tab.resize(width, 800)
  for label in ["Wait a day", "Plan a cross"] { tab.click(label) }
  choose(tab, one, other)
  expect covered_in_dialog(tab) == []
  tab.click(css(".seedlings nav button", text: "2"))
  tab.click("Make this cross")
  expect covered_in_dialog(tab) == []

  frame = tab.bounding_box(css("dialog"))
  expect frame.x >= 0.0 and frame.x + frame.width <= F64(width)
  parts = ["dialog", ".parent", ".stops > *", ".stops td", ".stops th", ".summary"]
  expect parts.filter(part => tab.overflows_horizontally(css(part))) == []
  tab.click("Close")
  expect tab.count(css("dialog")) == 0 and pots(tab).size == 1
}

test "no notice covers a dialog, in a window of any shape" {
  set_time_limit(4m)
  tab = stage(each(Scene.longest_news, Scene.failed_save))
  opener = each("Family notes", "Plan a cross", "How to play", "New game")
  tab.press_in(opener, "enter")
  for width in [360, 768, 1280, 1920] {
    for height in [320, 800] {
      tab.resize(width, height)
      expect (width, height, covered_in_dialog(tab)) == (width, height, [])
    }
  }
}

test "no notice covers a prize-giving" {
  tab = open_saved(one_stop_from_a_rosette(false))
  tab.resize(each(360, 1280), 560)
  for label in ["Plant in plot 1", "Plant in plot 2", "Wait a day"] { tab.click(label) }
  expect tab.is_visible("Keep gardening") and covered_in_dialog(tab) == []
}

test "no button of a dialog moves as a notice goes" {
  tab = open_saved(sown(3))
  tab.resize(360, 640)
  tab.click("Wait a day")
  tab.click("Family notes")
  before = tab.bounding_box("Close")
  tab.click("Dismiss")
  expect tab.count(css(".toast")) == 0 and tab.bounding_box("Close") == before
}

test "over a dialog, the newest notice is the first in sight" {
  tab = open_saved(sown(3))
  tab.resize(360, 640)
  for label in ["Wait a day", "Take a cutting", "Family notes"] { tab.click(label) }
  (pile, newest) = (css(".toasts"), css(".toast", showing: "needs 8 leaves"))
  (strip, box) = (tab.bounding_box(pile), tab.bounding_box(newest))
  expect strip.y <= box.y and box.y + box.height <= strip.y + strip.height
}
