import test_tabs { BoundingBox, BrowserTab, css }
import ./helpers {
  are_apart, is_inside, link_to, load_example, open_paused, open_with_short_platform, path_of,
}
import ./rules/design { Design }
import ./rules/examples { Example, track_through }

with test_tabs

fn style_of(tab: BrowserTab, selector: Str) -> Text {
  tab.attribute(css(selector), "style") else ""
}

// Across, each figure is a percentage of 44 m. A speed v is 100 - 100 √(v / 6.8) percent down.
test "the curve runs from the cable's speed through each point" {
  tab = open_paused()
  braking = path_of(tab, ".under + .leg")
  expect braking.starts_with("M 0 14.25 L ") and braking.ends_with(" L 27.27 75.75")

  // Halfway there, the speed is √((5² + 0.4²) / 2) = 3.547 m/s.
  expect braking.contains(" L 13.64 27.78 L ")
  expect path_of(tab, ".leg:nth-of-type(4)").ends_with(" L 100 14.25")
}

test "the cabins in the station hang from the curve" {
  tab = open_paused()
  expect tab.texts(css(".bead")) == ["4", "5", "6", "7", "8", "9"]
  expect tab.attribute(css(".bead", text: "6"), "style") == "left: 50.5%; top: 75.75%;"
}

test "the doors, the platform and the boarding stretch are drawn where they are" {
  tab = open_paused()

  // The doors open from 14 m to 15.2 m, and close from 29 m to 30.2 m.
  doors = path_of(tab, ".opening")
  expect doors.starts_with("M 31.82 100 ") and doors.ends_with(" 68.64 100 Z")
  expect doors.contains(" 34.55 0 L 65.91 0 ")
  expect style_of(tab, ".lanes .deck") == "left: 29.55%; width: 40.91%;"
  expect style_of(tab, ".boarding-bar") == "left: 34.55%; width: 31.36%;"
  expect style_of(tab, ".bend") == "left: 39.29%; width: 21.42%;"
}

// The lane runs from 2.5 m at its top to -0.4 m at its bottom.
test "the gap is drawn at 1.9 m on the straights, and 0.82 m in the bend" {
  tab = open_paused()

  // With cabins at 12.5 m and 16.5 m, and then at 20 m and 24 m:
  expect path_of(tab, ".gap-line").contains(" 32.95 20.7 ")
  expect path_of(tab, ".gap-line").contains(" 50 57.8 ")
  expect style_of(tab, ".pinch").ends_with("top: 57.8%;")
  expect style_of(tab, ".limit") == "top: 69%;"
  expect tab.count(css(".harsh")) == 0
  load_example(tab, "Puzzle: the pinched bend")
  expect tab.count(css(".pinch.harsh")) == 1
}

test "the boarding bar stays within a short platform, and the doors that overrun it turn red" {
  tab = open_with_short_platform()
  expect style_of(tab, ".boarding-bar") == "left: 43.18%; width: 13.64%;"
  expect tab.texts(css(".boarding-bar")) == ["15.0 s to board"]
  expect tab.count(css(".opening.harsh")) == 1 and tab.count(css(".harsh")) == 1
}

// What can be seen of the boarding bar's label, which the bar cuts off at its edges.
fn boarding_label(tab: BrowserTab) -> Text {
  bar = tab.bounding_box(css(".boarding-bar"))
  pieces = tab.texts(css(".boarding-bar span"))
  var seen = List<Text>()
  for i, box in tab.bounding_boxes(css(".boarding-bar span")) {
    if is_inside(box, bar) {
      seen.push(pieces[i])
    } else if box.overlaps(bar) {
      seen.push("(part of {pieces[i]})")
    }
  }

  seen.join(" ")
}

test "on a phone, the everyday boarding bar has just its time" {
  set_time_limit(2m)
  tab = open_paused()
  tab.resize(390, 800)
  expect boarding_label(tab) == "34.5 s"
}

test "at any width, the boarding bar has its whole label if that fits, or its time, or nothing" {
  set_time_limit(2m)
  tab = open_with_short_platform()
  tab.resize(1440, 800)
  pieces = tab.bounding_boxes(css(".boarding-bar span"))
  (time, whole) = (pieces[0].width, pieces[1].x + pieces[1].width - pieces[0].x)
  var labels = Set<Text>()
  for width in 320..=960 by 20 {
    tab.resize(width, 800)
    room = tab.bounding_box(css(".boarding-bar")).width
    label = boarding_label(tab)
    expect label
      == if room >= whole { "15.0 s to board" } else if room >= time { "15.0 s" } else { "" }
    labels.add(label)
  }

  expect labels.size == 3
}

test "on a longer rail, the lanes are percentages of all of it" {
  tab = open_paused()
  tab.type("Rail length", "80000")
  expect path_of(tab, ".under + .leg").ends_with(" L 37.5 75.75")
  expect path_of(tab, ".leg:nth-of-type(4)").ends_with(" L 100 14.25")
  expect path_of(tab, ".opening").starts_with("M 40 100 ")
  expect path_of(tab, ".gap-line").contains(" 50 57.8 ")
  expect style_of(tab, ".lanes .deck") == "left: 38.75%; width: 22.5%;"
  expect style_of(tab, ".bend") == "left: 44.11%; width: 11.78%;"
}

test "on every rail, the scales run from end to end, and their labels don't touch" {
  set_time_limit(2m)
  tab = open_paused()
  tab.resize(each(360, 1000), 800)
  for meters in 30..=80 {
    tab.type("Rail length", "{meters * 1000}")
    for labels in [".chart .axis span", ".trails .axis span", ".plan .distance"] {
      texts = tab.texts(css(labels))
      expect texts.size >= 3 and texts[0].starts_with("0") and texts.last() == "{meters} m"
      expect are_apart(tab.bounding_boxes(css(labels)))
    }
  }
}

// The numbers under the curve that take up any room, and their boxes.
fn numbers_shown(tab: BrowserTab) -> List<(Text, BoundingBox)> {
  (texts, boxes) = (tab.texts(css(".bead .number")), tab.bounding_boxes(css(".bead .number")))
  expect texts.size == boxes.size
  List.filled_by(texts.size, i => (texts[i], boxes[i])).filter(((_, box)) => box.height > 0.0)
}

// A handle's button is larger than the shape that's drawn in it.
fn handle_shapes(tab: BrowserTab) -> List<BoundingBox> {
  tab.bounding_boxes(css(".speeds .knob"))
    .map(box => BoundingBox { x: box.x + 5.5, y: box.y + 5.5, width: 15.0, height: 15.0 })
}

fn expect_readable_numbers(tab: BrowserTab) {
  boxes = numbers_shown(tab).map(((_, box)) => box)
  handles = handle_shapes(tab)
  expect boxes.size >= 2 and are_apart(boxes) and boxes.all(box => box.height >= 16.0)
  expect boxes.all(box => not handles.any(handle => box.overlaps(handle)))
}

test "on a phone, with a long rail and a short interval, each number that's shown can be read" {
  set_time_limit(2m)
  tab = open_paused()
  tab.resize(each(320, 390), 800)
  tab.type("Rail length", "80000")
  tab.type("Interval", "5000")
  tab.type("Late by", each("0", "1500", "10000"))
  tab.click("Grips the cable")
  for moment in 0..5000 by 500 {
    tab.type("Moment within the interval", "{moment}")
    expect_readable_numbers(tab)
  }
}

test "numbers of three digits can be read too, and each cabin still has its mark" {
  set_time_limit(2m)
  track = track_through(5000, [(4000, 150), (76_000, 150)], length: 80_000)
  design = Design { ..Example.everyday.design(), track, interval: 2000 }
  tab = open_paused(link_to(design))
  tab.resize(each(360, 1440), 800)
  expect_readable_numbers(tab)
  expect not tab.overflows_horizontally(css(".bead .number", text: "128"))
  expect tab.bounding_boxes(css(".bead")).count(box => box.height > 0.0) == 242
}

test "every number is shown while there's room, and then every fourth" {
  set_time_limit(2m)
  tab = open_paused()
  tab.resize(390, 800)
  expect numbers_shown(tab).map(((text, _)) => text) == ["4", "5", "6", "7", "8", "9"]

  // Cabins 1 to 6 are at a creep, and 6 px apart. Cabin 7 is behind the first point.
  tab.type("Rail length", "80000")
  tab.type("Interval", "5000")
  expect numbers_shown(tab).map(((text, _)) => text) == ["4", "8", "9"]
  tab.resize(1440, 800)
  expect numbers_shown(tab).map(((text, _)) => text) == ["1", "2", "3", "4", "5", "6", "8", "9"]
}
