// The date moves no button as it grows. These need layout, so they run in Chromium.
import json
import test_tabs { BoundingBox, BrowserTab, css }
import ./helpers { Pointer, open_for, store_text }
import ./rules/garden { Garden }

with test_tabs

fn set_day(tab: BrowserTab, day: Int) {
  store_text(tab, json.encode(Garden()).replace(`"day":1,`, "\"day\":{day},"))
  expect tab.texts(css(".day")) == ["Day {day}"]
}

fn wait_and_summit(tab: BrowserTab) -> List<BoundingBox> {
  tab.bounding_boxes(css(".wait, .halt.at-summit"))
}

test "Wait a day and the Summit keep their places as the day gains a digit" {
  set_time_limit(120s)
  tab = open_for(each(Pointer.all))
  for width in [360, 390, 768, 1280] {
    tab.resize(width, 800)
    set_day(tab, 9)
    places = wait_and_summit(tab)
    for day in [9, 99, 998] {
      set_day(tab, day)
      expect (width, day, wait_and_summit(tab)) == (width, day, places)
      tab.click("Wait a day")
      expect (width, day + 1, wait_and_summit(tab)) == (width, day + 1, places)
    }
  }
}

// A digit is wider than the step between these widths, so no width at which one wraps is passed
// over.
test "at any width, no button moves for the date, up to day 999" {
  set_time_limit(4m)
  tab = open_for(each(Pointer.all))
  widths = List.filled_by(70, step => 360 + 8 * step) + [1280, 1920]
  var on_day_one = Map<Int, List<BoundingBox>>()
  for day in [1, 11, 80, 111, 400, 999] {
    set_day(tab, day)
    for width in widths {
      tab.resize(width, 800)
      boxes = tab.bounding_boxes(css(".masthead button, .halt"))
      expect (day, width, boxes) == (day, width, on_day_one.get_or_insert(width, boxes))
    }
  }
}
