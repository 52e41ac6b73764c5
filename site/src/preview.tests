import test_tabs { css, open_blank_tab, open_tab, wait }
import ./helpers { open_paused, text_of }

with test_tabs

test "the page opens on a full station, with the cabins where the track puts them" {
  tab = open_paused()

  // It's 80 s in, and a journey takes 58.9 s. Cabins 3 and 10 are out on the cable.
  expect text_of(tab, ".tally") == "9 arrived = 6 inside + 3 left"
  expect tab.texts(css(".cabin text")) == ["3", "4", "5", "6", "7", "8", "9", "10"]

  // Cabin 9 is at the entrance. Cabin 6 is at 22.222 m, which is 0.074 radians past the apex.
  expect tab.attribute(css(".cabin", text: "9"), "transform") == "translate(-1728.8 300)"
  expect tab.attribute(css(".cabin", text: "6"), "transform") == "translate(299.2 -22.2)"
  expect text_of(tab, ".ruler") == "0.82 m"
}

test "only the cabins between the two door movements are boarding" {
  tab = open_paused()
  expect tab.texts(css(".cabin.boarding text")) == ["5", "6", "7"]

  // Cabin 8 passed the opening mark 0.555 s ago, so each 50 cm leaf has slid 0.555 / 3 of its way.
  expect tab.attribute(css(".cabin:nth-child(6 of .cabin) .doorway"), "width") == "18.6"
}

test "the preview plays at the chosen speed, and stands still when it's paused" {
  tab = open_tab("/")
  tab.set_frame_rate(5)
  wait(6s)
  expect text_of(tab, ".tally") == "10 arrived = 6 inside + 4 left"
  tab.click("8×")
  wait(5s)
  expect text_of(tab, ".tally") == "14 arrived = 6 inside + 8 left"
  tab.click("Pause")
  wait(1m)
  expect text_of(tab, ".tally") == "14 arrived = 6 inside + 8 left"
}

test "a restart empties the station, and cabin 1 comes first" {
  tab = open_paused()
  tab.click("Restart from empty")
  tab.click("Pause")
  expect text_of(tab, ".tally") == "1 arrived = 1 inside + 0 left"
  expect tab.texts(css(".cabin text")).first() == "1"
}

test "the slider pauses at a moment within the interval" {
  tab = open_tab("/")
  tab.type("Moment within the interval", "9000")
  wait(5s)
  expect tab.is_visible("Play")
  expect text_of(tab, ".tally") == "9 arrived = 5 inside + 4 left"
}

test "the preview starts paused for someone who has asked for less motion" {
  tab = open_blank_tab()
  tab.set_reduced_motion(true)
  tab.visit("/")
  expect tab.is_visible("Play")
}
