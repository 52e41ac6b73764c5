import test_tabs { css }
import ./helpers {
  enter, everyday_figures, figures, kept_summaries, load_example, notices, open_paused, reading,
  text_of,
}
import ./rules/design { Design }
import ./rules/examples { Example, track_through }
import ./views/handles { name_of }

with test_tabs

test "the arrows move a handle, and Shift moves it further" {
  tab = open_paused()
  tab.press_in("Point 1", "left")
  tab.press("shift+up")
  tab.press("down")
  expect reading(tab, "Point 1") == "11.9 m, 0.49 m/s"
  tab.press_in("Doors close", "shift+left")
  tab.press("right")
  tab.press("up")
  expect reading(tab, "Doors close") == "28.1 m"
}

test "typed numbers are rounded, and one that's out of reach goes as near as it can" {
  tab = open_paused()
  tab.focus("Point 2")
  tab.type("Place", "33.27")
  tab.type("Speed", "0.456")
  tab.press("enter")
  expect reading(tab, "Point 2") == "33.3 m, 0.46 m/s"
  expect tab.count(css(".toast")) == 0
  tab.type("Place", "3")
  tab.type("Speed", "99999999999999999999")
  tab.press("enter")
  expect (tab.value("Place"), tab.value("Speed")) == ("12.5", "6")
  expect tab.is_visible("The nearest that it can go is 12.5\u{a0}m.")
  expect tab.is_visible("The nearest speed that it can have is 6.00 m/s.")
}

test "a field that's left blank or holds nonsense changes nothing" {
  tab = open_paused()
  tab.focus("Point 1")
  tab.type("Speed", each("", "fast", "NaN"))
  tab.focus("Doors open")
  expect reading(tab, "Point 1") == "12.0 m, 0.40 m/s" and tab.is_disabled("Undo")
}

test "a half-typed number goes to its own handle, and not to the next that's selected" {
  tab = open_paused()
  tab.focus("Doors open")
  tab.type("Place", "16")
  tab.focus("Doors close")
  expect reading(tab, "Doors open") == "16.0 m" and tab.value("Place") == "29"
  expect figures(tab)[1] == "29.5 s"
}

test "a point is added in the longest stretch, and pressing Delete twice removes only that one" {
  tab = open_paused()
  tab.click("Add a point")
  expect tab.is_focused("Point 2") and reading(tab, "Point 2") == "22.0 m, 0.40 m/s"
  expect figures(tab) == everyday_figures
  tab.press("delete")
  tab.press("delete")
  expect tab.count(css(".knob.point")) == 2 and reading(tab, "Point 2") == "32.0 m, 0.40 m/s"
}

test "a track that has a point every half meter has no room for another" {
  track = track_through(5000, List.filled_by(87, i => (500 * (i + 1), 400)))
  tab = open_paused(saved: Design { ..Example.everyday.design(), track })
  tab.click("Add a point")
  expect notices(tab) == ["There's no room for another point."]
  expect tab.count(css(".knob.point")) == 87 and tab.is_disabled("Undo")
}

test "a level stretch has a pill if it's at least 2.5 m long" {
  tab = open_paused()
  enter(tab, "Point 2", "Place", "14.5")
  expect tab.name_of(css(".knob.level")) == "Points 1 and 2"
  enter(tab, "Point 2", "Place", "14.4")
  expect tab.count(css(".knob.level")) == 0
}

test "the plan rings the selected handle's place, until Backspace removes its point" {
  tab = open_paused()
  ring = css(".plan .selection")
  expect tab.count(ring) == 0

  // The plan counts centimeters from the bend's center. The bend ends at 26.712 m.
  tab.focus("Points 1 and 2")
  expect tab.attribute(ring, "transform") == "translate(300 0)"
  tab.focus("Point 2")
  expect tab.attribute(ring, "transform") == "translate(-528.8 -300)"
  tab.press("backspace")
  expect tab.count(ring) == 0 and tab.count(css(".knob.point")) == 1
  expect reading(tab, "Point 1") == "12.0 m, 0.40 m/s"
  load_example(tab, "Rush hour")
  expect kept_summaries(tab) == ["44 m, 1 point, 10 seats, one every 10.0 s"]
  load_example(tab, "Your design 1")
  expect tab.count(css(".knob.point")) == 1
}

test "with every point removed, the cabins fly through" {
  tab = open_paused()
  for _ in 0..2 {
    tab.focus("Point 1")
    tab.click("Remove this point")
  }

  // 15 m at 5 m/s is just the 3 s that the doors take. The bend needs 3.566 m, or 0.71 s,
  // but no interval under 2 s can be run.
  expect figures(tab) == ["4.00 m", "0.0 s", "1,800"]
  expect text_of(tab, "#gap p").starts_with("It's between cabins that pass in opposite directions.")
  expect text_of(tab, "#boarding p")
    .starts_with("The doors start to close before they're fully open.")
  tab.click("Send one every 2.0\u{a0}s")
  expect text_of(tab, "#capacity p").ends_with("You're sending 1,800.")
}

test "the cable's speed can be typed with only a keyboard" {
  tab = open_paused()
  tab.press_in("Cable in", "enter")
  expect tab.is_focused("Speed")
  tab.type("Speed", "5.23")
  tab.press("enter")
  expect reading(tab, "Cable out") == "5.23 m/s"
}

test "a key leads from every handle to all of its own fields" {
  set_time_limit(2m)
  tab = open_paused()
  for handle in Example.everyday.design().track_handles()
      + [:doors_open, :doors_close, :platform_start, :platform_end] {
    for key in ["enter", "space"] {
      tab.press_in(name_of(handle), key)
      for field in 1..=tab.count(css(".inspector input")) {
        expect text_of(tab, ".inspector strong") == name_of(handle)
        expect tab.is_focused(css(".inspector label:nth-of-type({field}) input"))
        tab.press("tab")
      }
    }
  }
}

test "a handle that has the focus leads to its fields after an undo has unselected it" {
  tab = open_paused()
  tab.click("Add a point")
  tab.press("ctrl+z")
  expect tab.is_focused("Point 2") and tab.count(css(".inspector input")) == 0
  tab.press("enter")
  expect tab.is_focused("Place") and tab.value("Place") == "32"
}

test "Shift+Down takes back Shift+Up across 1 m/s" {
  tab = open_paused()
  enter(tab, "Point 1", "Speed", "0.95")
  tab.press_in("Point 1", "shift+up")
  tab.press("shift+down")
  expect reading(tab, "Point 1") == "12.0 m, 0.95 m/s"
}

test "with Shift, an arrow goes as far as ten presses without it" {
  set_time_limit(2m)
  tab = open_paused()
  for speed in ["0.15", "0.95", "1", "1.02", "1.2", "5.8"] {
    for key in ["up", "down"] {
      enter(tab, "Point 1", "Speed", speed)
      for _ in 0..10 { tab.press_in("Point 1", key) }
      one_by_one = reading(tab, "Point 1")
      enter(tab, "Point 1", "Speed", speed)
      tab.press_in("Point 1", "shift+{key}")
      expect reading(tab, "Point 1") == one_by_one
    }
  }
}
