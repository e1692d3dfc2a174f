// A second press at one spot, when something else has come under the finger. These need layout, so
// they run in Chromium.
import test_tabs { BoundingBox, BrowserTab, css, open_blank_tab, wait }
import ./helpers { bed, pots, ride }

with test_tabs

type Pointer = finger | mouse

// In pixels, from the window's top left corner.
data Spot { x: F64, y: F64 }

fn middle(box: BoundingBox) -> Spot {
  Spot { x: box.x + box.width / 2.0, y: box.y + box.height / 2.0 }
}

fn open_for(pointer: Pointer, width: Int, height: Int) -> BrowserTab {
  tab = open_blank_tab()
  if pointer == :finger { tab.add_touch_screen() }
  tab.visit("/")
  tab.resize(width, height)
  tab
}

// Presses whatever is there.
fn press(tab: BrowserTab, pointer: Pointer, spot: Spot) {
  page = css("html")
  down_the_page = spot.y - tab.bounding_box(page).y
  if pointer == :finger {
    tab.finger_down(page, spot.x, down_the_page)
    tab.finger_up()
  } else {
    tab.point_at(page, spot.x, down_the_page)
    tab.pointer_down()
    tab.pointer_up()
  }
}

test "a second tap on Dig up composts nothing, but a tap on Compost a little later does" {
  set_time_limit(120s)
  tab = open_for(:finger, each(360, 375, 390), 1100)
  for label in ["Take a cutting", "Plant in plot 1", "Wait a day"] { tab.tap(label) }
  spot = middle(tab.bounding_box("Dig up"))
  press(tab, :finger, spot)
  wait(each(600ms, 1s, 1900ms))
  press(tab, :finger, spot)
  expect bed(tab) == ["Moon Cushion"] and pots(tab) == ["Moon Cushion"]

  wait(3s)
  tab.tap("Compost")
  expect bed(tab) == ["Moon Cushion"] and pots(tab) == [] and tab.count(css("dialog")) == 0
}

test "a second tap on a partner's At best doesn't compost the parent" {
  set_time_limit(120s)
  tab = open_for(:finger, each(360, 390, 412), 1200)
  tab.tap("Take a cutting")
  ride(tab, "Cloud Gate")
  for label in ["Plant in plot 1", "Wait a day", "Cross with…"] { tab.tap(label) }
  spot = middle(tab.bounding_box(css(".at-best")))
  expect spot.y > tab.bounding_box("Cross with…").y
  press(tab, :finger, spot)
  wait(600ms)
  press(tab, :finger, spot)
  expect pots(tab) == ["Morning Bell"]
  expect tab.texts(css(".plot:has(.name)")) == ["1 Moon Cushion", "3 Ghost Velvet"]
}
