import test_tabs { css, open_tab }
import ../helpers { bed, ride }

with test_tabs

test "every plot stands on its stop's own ground, where it can be seen and pressed" {
  set_time_limit(120s)
  width = each(320, 390, 700, 701, 1280)
  tab = open_tab("/")
  tab.resize(width, 900)
  for station in Station.all.reversed() {
    ride(tab, station.title)
    (frame, ground) = (tab.bounding_box(css(".stop")), tab.bounding_box(css(".bank")))
    plots = tab.bounding_boxes(css(".plot button"))
    expect plots.size == 5
    for plot in plots {
      // Neighbors overlap by a pixel, to hide the seam in the wall.
      expect frame.x - 1.0 <= plot.x and plot.x + plot.width <= frame.x + frame.width + 1.0
      expect frame.y <= plot.y and plot.y + plot.height <= frame.y + frame.height + 1.0
      expect plot.y + plot.height <= ground.y + ground.height + 1.0
    }
  }
}

test "on a phone, each plot of both rows can be planted at every stop" {
  set_time_limit(120s)
  tab = open_tab("/")
  tab.resize(390, 900)
  plots = tab.bounding_boxes(css(".plot"))
  expect plots.count(plot => plot.y > plots[0].y) == 2
  for station in Station.all.reversed() {
    ride(tab, station.title)
    wild = bed(tab)[0]
    for plot in [1, 2, 4, 5] {
      tab.click("{wild}, plot 3")
      tab.click("Take a cutting")
      tab.click("Plant in plot {plot}")
    }

    expect bed(tab) == List.filled(5, wild)
  }
}
