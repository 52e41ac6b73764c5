import test_tabs { css }
import ./helpers { load_example, open_paused, open_with_short_platform }

with test_tabs

test "the everyday timetable" {
  tab = open_paused()

  // Braking ends at 12 m after 4.445 s, and each meter from there takes 2.5 s.
  expect tab.texts(css(".journey td")).chunks(4).map(row => row.join(", ")) == [
    "Lets go of the cable, 0.0 s, 0.0 m, 5.00 m/s",
    "Doors start to open, 9.4 s, 14.0 m, 0.40 m/s",
    "Doors are fully open, 12.4 s, 15.2 m, 0.40 m/s",
    "Boarding starts, 12.4 s, 15.2 m, 0.40 m/s",
    "Boarding ends, 46.9 s, 29.0 m, 0.40 m/s",
    "Doors start to close, 46.9 s, 29.0 m, 0.40 m/s",
    "Doors are shut, 49.9 s, 30.2 m, 0.40 m/s",
    "Grips the cable, 58.8 s, 44.0 m, 5.00 m/s",
  ]
}

test "the timetable is in order of time, even when the doors shut on the cable" {
  tab = open_paused()
  load_example(tab, "Puzzle: the late doors")
  tab.focus("Doors close")
  tab.type("Place", "43")
  tab.press("enter")
  expect tab.texts(css(".journey button"))[5..]
    == ["Doors start to close", "Grips the cable", "Doors are shut"]
}

test "choosing a moment pauses the preview there" {
  tab = open_paused()

  // The clock goes from 80 s to 82.4 s, when cabin 8 has been in for 12.4 s.
  tab.click("Boarding starts")
  expect tab.attribute(css(".cabin.boarding", text: "8"), "transform") == "translate(-208.8 300)"
}

test "the timetable has boarding just while the doorway is at the platform" {
  tab = open_with_short_platform()
  expect tab.texts(css(".journey td")).chunks(4).map(row => row.join(", "))[2..6] == [
    "Doors are fully open, 12.4 s, 15.2 m, 0.40 m/s",
    "Boarding starts, 21.9 s, 19.0 m, 0.40 m/s",
    "Boarding ends, 36.9 s, 25.0 m, 0.40 m/s",
    "Doors start to close, 46.9 s, 29.0 m, 0.40 m/s",
  ]
}
