import test_tabs { css, open_tab }
import ../helpers { open_saved }
import ../rules/breeding { hoard }
import ../rules/garden { Garden }

with test_tabs

test "a plant goes by the number that's drawn on its plot or its pot" {
  tab = open_tab("/")
  tab.resize(each(390, 1280), 900)
  expect tab.texts(css(".plot .marker")) == ["1", "2", "3", "4", "5"]
  expect tab.texts(css(".plot:has(.name)")) == ["3 Moon Cushion"]
  expect tab.has_text(css(".advice"), "from plot 3")
  expect tab.texts(css(".window")) == ["1 Empty", "2 Empty", "3 Empty"]

  tab.click("Take a cutting")
  expect tab.texts(css(".window")) == ["1 Moon Cushion", "2 Empty", "3 Empty"]
  tab.click(css(".plot .marker", text: "5"))
  tab.click("Wait a day")
  tab.click(css(".plot .marker", text: "3"))
  tab.click("Cross with…")
  expect tab.texts(css("[role=menuitem] .partner")) == ["Moon Cushion in plot 5"]
}

test "with every plot and pot full, the menu and the labels agree with the markers" {
  tab = open_saved(hoard())
  for (kind, holder, count) in [("plot", ".plot", 5), ("pot", ".window", 3)] {
    for position in 1..=count {
      part = "{holder}:nth-child({position})"
      (name, number) = (tab.texts(css("{part} .name"))[0], tab.texts(css("{part} .marker"))[0])
      expect number == "{position}"
      expect tab.name_of(css("{part} button")) == "{name}, {kind} {number}"
      if kind == "plot" and position > 1 {
        tab.click("Cross with…")
        expect tab.is_visible("{name} in plot {number}")
        tab.press("escape")
      }
    }
  }
}

test "each marker is inside its own plot or pot, full or empty, and hides no name" {
  set_time_limit(120s)
  tab = open_saved(if each(false, true) { hoard() } else { Garden() })
  for width in [320, 360, 700, 701, 901, 1280] {
    tab.resize(width, 900)
    markers = tab.bounding_boxes(css(".marker"))
    holders = tab.bounding_boxes(css(".plot, .window"))
    labels = tab.bounding_boxes(css(".tag, .tram .name, .spare-label, .sign"))
    expect markers.size == 8
    for index, it in markers {
      holder = holders[index]
      expect holder.x <= it.x and it.x + it.width <= holder.x + holder.width
      expect holder.y <= it.y and it.y + it.height <= holder.y + holder.height
      expect not labels.any(label => label.overlaps(it))
    }
  }
}
