// Where notices go. These need layout, so they run in Chromium.
import test_tabs { BrowserTab, css, open_tab }
import ./helpers { cross_at_cloud_gate, whereabouts }
import ./rules/stations { Station }

with test_tabs

fn scroll_to_top(tab: BrowserTab) {
  tab.scroll_by(css("h1"), 0.0, -10_000.0)
  expect tab.bounding_box(css("main")).y == 0.0
}

// Of the ticket, Wait a day and the stops' buttons, those that a notice lies over.
fn covered(tab: BrowserTab) -> List<Text> {
  scroll_to_top(tab)
  notices = tab.bounding_boxes(css(".toast"))
  needed = Station.all.map(it => "Ride to {it.title}") + [css(".advice"), "Wait a day"]
  needed.filter(target => {
    box = tab.bounding_box(target)
    notices.any(it => it.overlaps(box))
  })
}

test "the news of three seeds leaves the ticket and the stops in the clear" {
  set_time_limit(120s)
  tab = open_tab("/")
  tab.resize(each(360, 390, 768, 1280), 800)
  cross_at_cloud_gate(tab)
  tab.click("Plant in plot 2")
  for plot in [4, 5] {
    tab.click("Moon Cushion, plot 1")
    tab.click("Cross with…")
    tab.click("Ghost Velvet in plot 3")
    tab.click("Plant in plot {plot}")
  }

  tab.click("Wait a day")
  told = tab.texts(css(".toast")).join(" ")
  for name in ["Morning Bell", "Little Bonnet", "Ticket Thimble"] {
    expect told.split_text("{name} at Cloud Gate").list().size == 2
  }

  expect covered(tab) == []
  tab.click("Ride to Summit")
  expect whereabouts(tab) == "Day 5 at Summit"
  expect tab.has_text(css(".toast"), "Ticket Thimble at Cloud Gate")
}

test "three refusals on a phone leave the ticket and the stops in the clear" {
  tab = open_tab("/")
  tab.resize(360, 800)
  for _ in 0..6 { tab.click("Take a cutting") }
  expect tab.count(css(".toast"), showing: "All three pots are full") == 3
  expect covered(tab) == []
}
