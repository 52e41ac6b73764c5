import test_tabs { BrowserTab, css }
import ./helpers {
  enter, everyday_figures, figures, load_example, notices, open_paused, problems, reading,
  saved_design, text_of, verdict,
}
import ./rules/examples { Example }

with test_tabs

fn places(tab: BrowserTab) -> List<Text> {
  handles = ["Point 1", "Point 2", "Doors open", "Doors close", "Platform start", "Platform end"]
  handles.map(handle => Text(reading(tab, handle).cut(' ').0))
}

fn too_short(meters: Int) -> Text {
  "The rail can't be shorter than {meters} m. Move the handles nearest its ends first."
}

test "the straights grow and shrink at their outer ends, and going back gives the same design" {
  tab = open_paused()
  tab.type("Rail length", "60000")
  expect places(tab) == ["20.0", "40.0", "22.0", "37.0", "21.0", "39.0"]
  expect figures(tab) == everyday_figures
  expect verdict(tab) == "Every check passes"
  expect text_of(tab, "#gap p").starts_with("It's in the bend, at 27.3 m.")
  expect text_of(tab, "#boarding p").contains("from 23.2 m to 37.0 m.")
  expect text_of(tab, "#check-comfort") == "Speed changes by up to 0.63 m/s²."
  expect tab.texts(css(".journey tr:last-child td"))
    == ["Grips the cable", "64.8 s", "60.0 m", "5.00 m/s"]

  tab.type("Rail length", "30000")
  expect places(tab)[..2] == ["5.0", "25.0"] and notices(tab) == []
  expect problems(tab) == ["Speed changes by 2.49 m/s². Keep it to 1.50."]

  tab.type("Rail length", "44000")
  expect saved_design(tab) == Example.everyday.design()
  tab.click("Undo")
  expect tab.value("Rail length") == "30000" and places(tab)[..2] == ["5.0", "25.0"]
}

test "the rail stops half a meter beyond the outermost points" {
  tab = open_paused()
  load_example(tab, "Step-free")
  tab.type("Rail length", "30000")
  expect tab.value("Rail length") == "31000" and notices(tab) == [too_short(31)]
  expect reading(tab, "Point 1") == "0.5 m, 0.20 m/s"
  expect reading(tab, "Point 6") == "30.5 m, 0.20 m/s"
  expect figures(tab)[1] == "89.1 s"
}

test "the rail stops at the first whole meter that holds the platform" {
  tab = open_paused()
  enter(tab, "Platform end", "Place", "40.3")
  tab.type("Rail length", "30000")
  expect tab.value("Rail length") == "37000" and notices(tab) == [too_short(37)]
  expect places(tab)[4..] == ["9.5", "36.8"]
}

test "a drag past the shortest rail is told once, and is one step to undo" {
  set_time_limit(2m)
  tab = open_paused()
  tab.resize(1440, 1000)
  enter(tab, "Platform end", "Place", "42")
  tab.point_at("Rail length", 60.0, 8.0)
  tab.pointer_down()
  for x in [30.0, 20.0, 12.0, 2.0] { tab.point_at("Rail length", x, 8.0) }
  tab.pointer_up()
  expect tab.value("Rail length") == "40000" and notices(tab) == [too_short(40)]

  // A key that asks again is told again, and leaves nothing more to undo.
  for _ in 0..2 { tab.press_in("Rail length", "left") }
  expect tab.value("Rail length") == "40000" and notices(tab).size == 3
  tab.click("Undo")
  expect tab.value("Rail length") == "44000" and places(tab)[5] == "42.0"
}

test "handles can be typed, dragged and added anywhere on a longer rail" {
  set_time_limit(2m)
  tab = open_paused()
  tab.resize(1440, 1000)
  tab.type("Rail length", "80000")
  lane = tab.bounding_box(css("#speed-lane"))
  tab.hover("Doors close")
  tab.pointer_down()
  tab.point_at(css("#speed-lane"), lane.width * 70.0 / 80.0, 10.0)
  tab.pointer_up()
  enter(tab, "Point 2", "Place", "99")
  enter(tab, "Platform end", "Place", "99")
  expect places(tab) == ["30.0", "79.5", "32.0", "70.0", "31.0", "80.0"]

  // The curve is at 0.4 m/s there.
  tab.point_at(css("#speed-lane"), lane.width * 65.0 / 80.0, lane.height * 0.7575)
  tab.pointer_down()
  tab.pointer_up()
  expect reading(tab, "Point 2") == "65.0 m, 0.40 m/s"
}
