// The page as a whole: that its layout fits and stays put, and that nothing breaks it.
import json
import test_tabs { css, open_tab }
import ./helpers { enter, figures, open_from, open_paused, text_of, verdict }
import ./rules/design { Design }

with test_tabs

test "the page fits a phone, with any handle selected" {
  set_time_limit(2m)
  tab = open_paused()
  tab.resize(360, 740)
  tab.focus(each("Cable in", "Point 1", "Points 1 and 2", "Cable out", "Platform start"))
  expect not tab.overflows_horizontally(css("html"))
  expect not tab.overflows_horizontally(css(".inspector input"))
}

test "selecting a handle doesn't move the chart from under the pointer" {
  set_time_limit(2m)
  tab = open_paused()
  tab.resize(each(360, 1000, 1440), 1000)
  before = tab.bounding_box(css("#speed-lane"))
  tab.focus("Point 1")
  expect tab.bounding_box(css("#speed-lane")) == before
}

test "the results' longest sentences don't move the chart or the sliders from under the pointer" {
  set_time_limit(2m)
  tab = open_paused()
  tab.resize(each(1000, 1440), 1000)
  before = tab.bounding_boxes(css("#speed-lane, .settings"))
  for _ in 0..2 { tab.press_in("Point 1", "delete") }
  enter(tab, "Cable in", "Speed", "6")
  expect verdict(tab) == "4 problems to mend"
  expect tab.bounding_boxes(css("#speed-lane, .settings")) == before
}

test "the sentence about held cabins doesn't move the sliders from under a finger" {
  set_time_limit(2m)
  tab = open_paused()
  tab.resize(each(320, 360, 390), 800)
  before = tab.bounding_box(css("#gap")).height
  tab.type("Interval", "4000")
  tab.type("Late by", "6000")
  expect tab.has_text(css("#gap"), "held") and tab.bounding_box(css("#gap")).height == before
}

test "the sentence about a late cabin doesn't move the sliders from under the pointer" {
  set_time_limit(2m)
  tab = open_paused()
  tab.resize(each(390, 1000, 1440), 1000)
  before = tab.bounding_box(css(".results")).height
  for late_by in [1500, 3000, 10_000] {
    tab.type("Late by", "{late_by}")
    expect tab.bounding_box(css(".results")).height == before
  }

  tab.type("Interval", "5000")
  expect tab.bounding_box(css(".results")).height == before
}

test "clicking and typing at random breaks nothing" {
  set_time_limit(2m)
  tab = open_tab("/")
  tab.set_frame_rate(2)
  tab.run_random_steps(60)
}

test "any design can be drawn, and its tally counts the cabins on the chart" (design: Design) {
  set_time_limit(2m)
  tab = open_from(:saved, json.encode(design))
  expect figures(tab).size == 3 and tab.count(css(".journey tbody tr")) >= 5
  expect tab.count(css(".knob.point")) == design.track.points.size
  expect text_of(tab, ".tally").contains("= {tab.count(css(".bead"))} inside")
}
