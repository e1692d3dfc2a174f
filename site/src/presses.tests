// A second press at one spot, when something else has come under the finger. These need layout, so
// they run in Chromium.
import test_tabs { BoundingBox, BrowserTab, css, open_blank_tab, wait }
import ./helpers { Pointer, bed, load, open_for, pots, ride, saved_garden }
import ./rules/breeding { plain_seedlings, weedy }

with test_tabs

// In pixels, from the window's top left corner.
data Spot { x: F64, y: F64 }

fn middle(box: BoundingBox) -> Spot {
  Spot { x: box.x + box.width / 2.0, y: box.y + box.height / 2.0 }
}

// Presses whatever is there.
fn press(tab: BrowserTab, pointer: Pointer, spot: Spot) {
  layer = css(if tab.count(css("dialog")) > 0 { "dialog" } else { "html" })
  corner = tab.bounding_box(layer)
  (x, y) = (spot.x - corner.x, spot.y - corner.y)
  if pointer == :finger {
    tab.finger_down(layer, x, y)
    tab.finger_up()
  } else {
    tab.point_at(layer, x, y)
    tab.pointer_down()
    tab.pointer_up()
  }
}

test "a second tap on Dig up composts nothing, but a tap on Compost a little later does" {
  set_time_limit(120s)
  tab = open_for(:finger)
  tab.resize(each(360, 375, 390), 1100)
  for label in ["Take a cutting", "Plant in plot 1", "Wait a day"] { tab.tap(label) }
  spot = middle(tab.bounding_box("Dig up"))
  press(tab, :finger, spot)
  wait(each(600ms, 1s, 1900ms))
  press(tab, :finger, spot)
  expect bed(tab) == ["Moon Cushion"] and pots(tab) == ["Moon Cushion"]

  wait(3s)
  tab.tap("Compost")
  expect bed(tab) == ["Moon Cushion"] and pots(tab) == [] and tab.count(css("dialog")) == 0
}

test "a second tap on a partner's At best doesn't compost the parent" {
  set_time_limit(120s)
  tab = open_for(:finger)
  tab.resize(each(360, 390, 412), 1200)
  tab.tap("Take a cutting")
  ride(tab, "Cloud Gate")
  for label in ["Plant in plot 1", "Wait a day", "Cross with…"] { tab.tap(label) }
  spot = middle(tab.bounding_box(css(".at-best")))
  expect spot.y > tab.bounding_box("Cross with…").y
  press(tab, :finger, spot)
  wait(600ms)
  press(tab, :finger, spot)
  expect pots(tab) == ["Morning Bell"]
  expect tab.texts(css(".plot:has(.name)")) == ["1 Moon Cushion", "3 Ghost Velvet"]
}

// What's under the first press.
type Scene = plot | pot | menu | notes | instructions | ride

fn stage(tab: BrowserTab, scene: Scene) {
  load(tab, weedy())
  labels: List<Str> = match scene {
    :plot => []
    :pot => ["Morning Bell, pot 2"]
    :menu => ["Cross with…"]
    :notes => ["Family notes"]
    :instructions => ["How to play"]
    :ride => ["Ride to Fern Bridge", "Ride to Summit", "Ride to Orchard Halt"]
  }

  for label in labels { tab.press_in(label, "enter") }
}

// A finger doesn't come down on quite the same pixel twice.
fn expect_no_loss_to_more_presses(tab: BrowserTab, pointer: Pointer, spot: Spot, why: Str) {
  press(tab, pointer, spot)
  plants = saved_garden(tab).plants.size
  for (gap, slip) in [(700ms, 0.0), (1200ms, 6.0)] {
    wait(gap)
    press(tab, pointer, Spot { x: spot.x - slip, y: spot.y + slip })
    expect (why, spot, saved_garden(tab).plants.size >= plants) == (why, spot, true)
  }
}

test "whatever a first press is on, more at that spot within two seconds lose no plant" {
  set_time_limit(4m)
  (pointer, width) =
    each((Pointer.finger, 360), (Pointer.mouse, 412), (Pointer.finger, 768), (Pointer.mouse, 1280))
  tab = open_for(pointer)
  tab.resize(width, 1300)

  // These are the places where a press can cost a plant, with a plot or a pot selected.
  var spots = List<Spot>()
  for scene in [Scene.plot, Scene.pot] {
    stage(tab, scene)
    for label in ["Compost", "Weed this bed"] {
      spot = middle(tab.bounding_box(label))
      if not spots.has(spot) { spots.push(spot) }
    }
  }

  for scene in Scene.all {
    for spot in spots {
      stage(tab, scene)
      expect_no_loss_to_more_presses(tab, pointer, spot, scene.name)
    }
  }
}

// Scrolls the page until the button lies under something that doesn't scroll, and returns a spot
// that's in both.
fn scroll_under(tab: BrowserTab, button: Str, cover: BoundingBox) -> Spot {
  tab.scroll_by(button, 0.0, 0.0)
  tab.scroll_by(button, 0.0, middle(tab.bounding_box(button)).y - middle(cover).y)
  box = tab.bounding_box(button)
  expect box.overlaps(cover)
  (left, right) = (max(box.x, cover.x), min(box.x + box.width, cover.x + cover.width))
  Spot { x: (left + right) / 2.0, y: middle(cover).y }
}

test "a second press on a notice's × doesn't compost the plant beneath" {
  pointer = each(Pointer.all)
  tab = open_for(pointer)
  tab.resize(360, 640)
  load(tab, weedy())
  for _ in 0..2 { tab.press_in("Take a cutting", "enter") }
  spot = scroll_under(tab, "Compost", tab.bounding_box("Dismiss"))
  expect_no_loss_to_more_presses(tab, pointer, spot, "a notice")
  expect tab.count(css(".toast")) == 0
}

test "a second press on Compost isn't a yes to its question, which waits for one" {
  pointer = each(Pointer.all)
  tab = open_for(pointer)
  tab.resize(360, 640)
  load(tab, plain_seedlings())
  for label in ["Morning Bell, plot 2", "Compost"] { tab.press_in(label, "enter") }
  yes = tab.bounding_box("Compost it")
  tab.press("escape")
  spot = scroll_under(tab, "Compost", yes)
  expect_no_loss_to_more_presses(tab, pointer, spot, "a question")
  wait(200ms)
  press(tab, pointer, spot)
  expect bed(tab) == ["Little Bonnet", "Orchard Star", "Little Bonnet"]
}

test "one press on purpose composts or weeds at once, by key too, however soon after another" {
  pointer = each(Pointer.all)
  tab = open_for(pointer)
  tab.resize(412, 1300)
  load(tab, weedy())
  for label in ["Dig up", "Compost"] { press(tab, pointer, middle(tab.bounding_box(label))) }
  expect bed(tab).size == 3 and pots(tab).size == 2
  press(tab, pointer, middle(tab.bounding_box("Weed this bed")))
  expect bed(tab) == ["Orchard Star"]

  tab.resize(360, 1300)
  load(tab, weedy())
  press(tab, pointer, middle(tab.bounding_box("Dig up")))
  tab.press_in("Compost", "enter")
  expect bed(tab).size == 3 and pots(tab).size == 2
}

test "plants can be composted one after another, as fast as they can be selected" {
  pointer = each(Pointer.all)
  tab = open_for(pointer)
  tab.resize(360, 1300)
  load(tab, weedy())
  for label in ["Little Bonnet, plot 1", "Compost", "Little Bonnet, plot 5", "Compost"] {
    press(tab, pointer, middle(tab.bounding_box(label)))
  }

  expect bed(tab) == ["Morning Bell", "Orchard Star"]
}
