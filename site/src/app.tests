import test_tabs { css, open_tab }
import ./helpers { open_paused }

with test_tabs

test "the page fits a phone, with any handle selected" {
  tab = open_paused()
  tab.resize(360, 740)
  tab.focus(each("Cable in", "Point 1", "Points 1 and 2", "Cable out", "Platform start"))
  expect not tab.overflows_horizontally(css("html"))
  expect not tab.overflows_horizontally(css(".inspector input"))
}

test "selecting a handle doesn't move the chart from under the pointer" {
  tab = open_paused()
  tab.resize(each(360, 1000, 1440), 1000)
  before = tab.bounding_box(css("#speed-lane"))
  tab.focus("Point 1")
  expect tab.bounding_box(css("#speed-lane")) == before
}

test "clicking and typing at random breaks nothing" {
  set_time_limit(2m)
  tab = open_tab("/")
  tab.set_frame_rate(2)
  tab.run_random_steps(60)
}
