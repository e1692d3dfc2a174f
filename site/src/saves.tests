// Saves that can't be read or can't be written, and those from an earlier version.
import json
import test_tabs { BrowserTab, css, open_tab, role }
import ./helpers {
  earlier_text, has_saved_nothing, pots, ride, saved_garden, saved_text, set_aside_text,
  store_earlier, store_text, whereabouts,
}
import ./rules/breeding { one_stop_from_a_rosette, ready_for_anything, ready_to_cross }
import ./rules/wandering

with test_tabs

test "a save that can't be read gives a new game, and the page says so" {
  tab = open_tab("/")
  store_text(tab, `{"day": "soon"}`)
  tab.reload()
  expect tab.has_text(css("main"), "couldn't be read")
  tab.click("Wait a day")
  expect whereabouts(tab) == "Day 2 at Summit"
}

test "a save is either shown, or else owned up to and set aside whole" {
  whole = json.encode(one_stop_from_a_rosette(false))
  damaged = each([
    Text(""),
    Text(whole.first_bytes(whole.size / 2)),
    whole.replace(`"summit"`, `"glacier"`),
    whole.replace(`"family":6`, `"family":60`),
    whole.replace(`"trials"`, `"plantings"`),
  ])

  tab = open_tab("/")
  expect tab.texts(role(:alert)) == []
  store_text(tab, whole)
  expect whereabouts(tab) == "Day 20 at Summit" and tab.texts(role(:alert)) == []

  // A tab that's open keeps the garden that it has, so nothing is lost until it's reloaded.
  store_text(tab, damaged)
  expect whereabouts(tab) == "Day 20 at Summit" and tab.texts(role(:alert)) == []
  tab.reload()
  expect whereabouts(tab) == "Day 1 at Summit" and tab.has_text(role(:alert), "couldn't be read")
  if each(false, true) {
    tab.click("New game")
    tab.click("Start over")
    expect saved_text(tab) == damaged
  }

  tab.click("Wait a day")
  expect set_aside_text(tab) == damaged and tab.texts(role(:alert)) == []
}

test "a refusal in a tab that isn't behind saves nothing" {
  tab = open_tab("/")
  for label in ["Plant in plot 1", "Ride to Summit", "Cross with…"] { tab.click(label) }
  expect tab.is_disabled("Bring a second plant to this bed first")
  expect tab.texts(css(".toast")) == ["The pots are empty. Take a cutting first. ×"]
  expect has_saved_nothing(tab)
}

test "a ride ends even if it can't be saved" {
  tab = open_tab("/")
  tab.set_storage_full(true)
  ride(tab, "Fern Bridge")
  expect whereabouts(tab) == "Day 4 at Fern Bridge" and tab.is_enabled("Wait a day")
}

test "moves that couldn't be saved outlast a refusal, and are saved once there's room" {
  tab = open_tab("/")
  tab.click("Wait a day")
  tab.set_storage_full(true)
  for _ in 0..4 { tab.click("Take a cutting") }
  expect tab.is_visible("All three pots are full. Plant or compost one first.")
  tab.click("Dig up")
  expect pots(tab).size == 3 and not tab.has_text(css(".toast"), "another tab")
  tab.set_storage_full(false)
  tab.click("Wait a day")
  tab.reload()
  expect whereabouts(tab) == "Day 3 at Summit" and pots(tab).size == 3
}

// Opens the page on an earlier version's save.
fn open_earlier(text: Str) -> BrowserTab {
  tab = open_tab("/")
  store_earlier(tab, text)
  tab.reload()
  tab
}

test "an earlier version's save opens as it is, and doesn't come back after a new game" {
  var crossed = ready_to_cross()
  _ = crossed.cross(:bed(:clouds, 0), :bed(:clouds, 2), 0)
  tab = open_earlier(json.encode(crossed))
  expect whereabouts(tab) == "Day 3 at Cloud Gate" and pots(tab) == ["Morning Bell"]
  if each(false, true) { tab.click("Wait a day") }
  for label in ["New game", "Start over"] { tab.click(label) }
  tab.reload()
  expect whereabouts(tab) == "Day 1 at Summit" and saved_garden(tab) == Garden()
}

test "play goes on from any earlier save, in both tabs, and leaves that save alone" {
  var it = copy wandering.gardens(each(0..4))[20]
  text = json.encode(it)
  (one, other) = (open_earlier(text), open_tab("/"))
  for tab in [one, other] {
    it.pass_day(it.tram)
    tab.click("Wait a day")
    expect saved_garden(tab) == it
  }

  expect whereabouts(one) == whereabouts(other) and earlier_text(one) == text
}

test "until its first move, the page follows a tab that's still on an earlier version" {
  tab = open_earlier(json.encode(Garden()))
  store_earlier(tab, json.encode(ready_for_anything()))
  expect pots(tab) == ["Moon Cushion"]
  tab.click("Wait a day")
  store_earlier(tab, json.encode(Garden()))
  expect whereabouts(tab) == "Day 3 at Summit" and pots(tab) == ["Moon Cushion"]
}

test "an earlier save that can't be read is owned up to, and left where it is" {
  tab = open_earlier("\{")
  expect tab.has_text(css("main"), "couldn't be read")
  tab.click("Wait a day")
  tab.reload()
  expect not tab.has_text(css("main"), "couldn't be read") and earlier_text(tab) == "\{"
}

test "an earlier save doesn't stand in for a later one that can't be read" {
  tab = open_earlier(json.encode(ready_for_anything()))
  store_text(tab, "\{")
  tab.reload()
  expect whereabouts(tab) == "Day 1 at Summit" and tab.has_text(css("main"), "couldn't be read")
}
