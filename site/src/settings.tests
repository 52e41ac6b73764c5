import test_tabs { css }
import ./helpers { figures, open_paused, text_of }

with test_tabs

test "a shorter interval closes the gap, and changes neither the boarding time nor the most cabins" {
  tab = open_paused()
  tab.type("Interval", "8000")

  // They're 3.2 m apart: 2 × (2 sin 0.533 - 1.05 cos 0.533) = 0.225.
  expect figures(tab) == ["0.22 m", "34.5 s", "400"]
  expect tab.count(css("#gap.bad")) == 1
  expect text_of(tab, "#capacity p").contains("You're sending 450.")
  expect tab.texts(css(".amount"))
    == ["8.0 s", "0.0 s", "44 m", "3.0 m", "3.0 s", "0.50 m", "25.0 s"]
}

test "a wider bend leaves more room" {
  tab = open_paused()
  tab.type("Bend radius", "4000")

  // 2 × (3 sin 0.5 - 1.05 cos 0.5) = 1.034, and 0.5 m takes 3.32 m of this bend, or 8.31 s.
  expect figures(tab) == ["1.03 m", "34.5 s", "428"]
}

test "smaller cabins leave more room, and have fewer seats" {
  tab = open_paused()
  tab.type("Cabin", "small")

  // 2 × (2.15 sin ⅔ - 0.85 cos ⅔) = 1.323, and 0.5 m takes 2.91 m of the bend, or 7.27 s.
  expect figures(tab) == ["1.32 m", "34.5 s", "493"]
  expect text_of(tab, "#capacity p").contains("2,958 seats")
}

test "slower doors take time from boarding" {
  tab = open_paused()
  tab.type("Door movement", "5000")
  expect figures(tab) == ["0.82 m", "32.5 s", "400"]
  expect text_of(tab, ".results li.bad") == "The doors aren't shut by the platform's end."
}

test "the limits decide what passes, and each change is one step to undo" {
  tab = open_paused()
  tab.type("Gap needed", "1000")
  tab.type("Boarding needed", "35000")

  // A gap of 1 m takes 4.24 m of the bend, or 10.5997 s.
  expect figures(tab) == ["0.82 m", "34.5 s", "339"]
  expect tab.texts(css(".figure.bad h3")) == ["Tightest gap", "Boarding time"]
  tab.click("Undo")
  expect tab.texts(css(".figure.bad h3")) == ["Tightest gap"]
  expect tab.value("Boarding needed") == "25000"
}

test "Escape puts back a slider's drag, and lets go" {
  tab = open_paused()
  tab.point_at("Interval", 100.0, 8.0)
  tab.pointer_down()
  expect tab.value("Interval") != "10000"
  tab.press("escape")
  tab.point_at("Interval", 103.0, 8.0)
  tab.pointer_up()
  expect tab.value("Interval") == "10000" and tab.is_disabled("Undo")
}

test "an interrupted touch on a slider doesn't leave an unsaved design on the screen" {
  tab = open_paused(has_touch_screen: true)
  tab.finger_down("Interval", 80.0, 8.0)
  tab.finger_move("Interval", 110.0, 8.0)
  expect tab.value("Interval") != "10000"
  tab.cancel_touch()
  shown = figures(tab)
  tab.reload()
  expect figures(tab) == shown
}
