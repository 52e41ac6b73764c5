import json
import test_tabs { BrowserTab, css, open_blank_tab, open_tab, wait }
import ./helpers {
  Source, are_apart, enter, is_inside, link_to, load_example, open_from, open_paused,
  open_with_short_platform, text_of,
}
import ./rules/design { Design }
import ./rules/examples { Example, track_through }
import ./rules/models { Body }

with test_tabs

test "the page opens on a full station, with the cabins where the track puts them" {
  tab = open_paused()

  // It's 80 s in, and a journey takes 58.9 s. Cabins 3 and 10 are out on the cable.
  expect text_of(tab, ".tally") == "9 arrived = 6 inside + 3 left"
  expect tab.texts(css(".cabin text")) == ["3", "4", "5", "6", "7", "8", "9", "10"]

  // Cabin 9 is at the entrance. Cabin 6 is at 22.222 m, which is 0.074 radians past the apex.
  expect tab.attribute(css(".cabin", text: "9"), "transform") == "translate(-1728.8 300)"
  expect tab.attribute(css(".cabin", text: "6"), "transform") == "translate(299.2 -22.2)"
  expect text_of(tab, ".ruler") == "0.82 m"
}

test "a link to a slow design with a short interval opens on a full station" {
  track = track_through(3000, [(4000, 150), (40_000, 150)])
  design = Design { ..Example.everyday.design(), track, interval: 4000 }
  tab = open_paused(link_to(design))

  // A journey takes 245.08 s, so cabin 1 has left when cabin 63 arrives, at 248 s.
  expect text_of(tab, ".tally") == "63 arrived = 62 inside + 1 left"
}

// The shortest and the longest journeys come with the shortest and the longest intervals.
test "a cabin has already left when the page opens, on a saved design or a link" {
  set_time_limit(2m)
  (speed, interval) = each((100, 2000), (100, 60_000), (100, 50_000), (6000, 2000), (400, 7300))
  track = track_through(2000, [(500, speed), (43_500, speed)])
  text = json.encode(Design { ..Example.everyday.design(), track, interval })
  tab = open_from(each(Source.saved, Source.link), text)
  [arrived, _, left] = tab.texts(css(".tally b")).filter_map(count => count.to_int()) else {
    panic("the tally has three numbers")
  }

  expect left >= 1 and arrived >= 9
  tab.click("Restart from empty")
  expect text_of(tab, ".tally") == "1 arrived = 1 inside + 0 left"
}

test "the slowest track on the longest rail opens full, but as a kept design leaves the clock alone" {
  set_time_limit(2m)
  track = track_through(2000, [(500, 100), (79_500, 100)], length: 80_000)
  tab = open_paused(saved: Design { ..Example.everyday.design(), track })

  // A journey takes 790.95 s.
  expect text_of(tab, ".tally") == "81 arrived = 80 inside + 1 left"
  load_example(tab, "Everyday")
  tab.reload()
  tab.click("Pause")
  load_example(tab, "Your design 1")
  expect tab.value("Rail length") == "80000"
  expect text_of(tab, ".tally") == "9 arrived = 9 inside + 0 left"
}

test "only the cabins between the two door movements are boarding" {
  tab = open_paused()
  expect tab.texts(css(".cabin.boarding text")) == ["5", "6", "7"]

  // Cabin 8 passed the opening mark 0.555 s ago, so each 50 cm leaf has slid 0.555 / 3 of its way.
  expect tab.attribute(css(".cabin:nth-child(6 of .cabin) .doorway"), "width") == "18.6"
}

test "the preview plays at the chosen speed, and stands still when it's paused" {
  tab = open_tab("/")
  tab.set_frame_rate(5)
  wait(6s)
  expect text_of(tab, ".tally") == "10 arrived = 6 inside + 4 left"
  tab.click("8×")
  wait(5s)
  expect text_of(tab, ".tally") == "14 arrived = 6 inside + 8 left"
  tab.click("Pause")
  wait(1m)
  expect text_of(tab, ".tally") == "14 arrived = 6 inside + 8 left"
}

test "a restart empties the station, and cabin 1 comes first" {
  tab = open_paused()
  tab.click("Restart from empty")
  tab.click("Pause")
  expect text_of(tab, ".tally") == "1 arrived = 1 inside + 0 left"
  expect tab.texts(css(".cabin text")).first() == "1"
}

test "the slider pauses at a moment within the interval" {
  tab = open_tab("/")
  tab.type("Moment within the interval", "9000")
  wait(5s)
  expect tab.is_visible("Play")
  expect text_of(tab, ".tally") == "9 arrived = 5 inside + 4 left"
}

test "the preview starts paused for someone who has asked for less motion" {
  tab = open_blank_tab()
  tab.set_reduced_motion(true)
  tab.visit("/")
  expect tab.is_visible("Play")
}

test "a cabin is drawn at the size and angle that its gaps are measured by" {
  tab = open_paused()
  sixth = ".cabin:nth-child(4 of .cabin)"
  expect tab.attribute(css("{sixth} .turned"), "transform") == "rotate(-94.24)"
  body = css("{sixth} .body")
  expect (tab.attribute(body, "width"), tab.attribute(body, "height")) == (some("210"), some("200"))
}

fn ends_of(tab: BrowserTab, selector: Str) -> Text {
  corners = (tab.attribute(css(selector), "d") else "").split_text(" L ").list()
  "{corners[0]} to {corners[corners.size - 1]}"
}

// The bend starts at 17.288 m, and the corners of the cabins swing out to 4.136 m from its center.
test "the platform, the boarding stretch and the door movements are where the design has them" {
  tab = open_paused()
  expect ends_of(tab, ".deck-edge") == "M -428.8 422.6 to -428.8 -422.6"
  expect ends_of(tab, ".boarding-stretch") == "M -208.8 463.6 to -228.7 -463.6"
  expect ends_of(tab, ".door-mark:nth-child(1 of .door-mark) path")
    == "M -328.8 413.6 to -328.8 523.6"
  expect ends_of(tab, ".door-mark:nth-child(2 of .door-mark) path")
    == "M -228.8 -413.6 to -228.8 -523.6"
}

test "both cabins of each pair that's closer than the gap that's needed are marked" {
  tab = open_paused()
  expect tab.count(css(".cabin.too-close")) == 0 and tab.count(css(".ruler.too-close")) == 0

  // Cabins 5, 6 and 7 are in the bend, 0.82 m apart. Cabins 4 and 8 are on the straights, and have
  // more than a meter.
  tab.type("Gap needed", "850")
  expect tab.texts(css(".cabin.too-close text")) == ["5", "6", "7"]
  expect text_of(tab, ".ruler.too-close") == "0.82 m"
}

test "a cabin whose doors are open away from the platform isn't boarding" {
  tab = open_with_short_platform()

  // Cabins 5, 6 and 7 are at 26.2 m, 22.2 m and 18.2 m.
  expect tab.texts(css(".cabin.boarding text")) == ["6"] and tab.count(css(".walker")) == 1
  expect tab.attribute(css(".cabin:nth-child(3 of .cabin) .doorway"), "width") == "100"
  expect tab.count(css(".cabin:nth-child(5 of .cabin) .rider")) == 0
}

test "each size of cabin is drawn with its own body and doorway" {
  tab = open_paused()
  (model, sizes) = each(("small", "170 170 80"), ("large", "270 230 140"))
  tab.type("Cabin", model)
  (body, doorway) =
    (css(".cabin:nth-child(4 of .cabin) .body"), css(".cabin:nth-child(4 of .cabin) .doorway"))
  drawn = [
    tab.attribute(body, "width"),
    tab.attribute(body, "height"),
    tab.attribute(doorway, "width"),
  ]
  expect drawn.map(size => size else "").join(" ") == sizes
}

fn number_in(tab: BrowserTab, target: Str, attribute: Str) -> F64 {
  (tab.attribute(css(target), attribute) else "").to_float() else panic("it's a number")
}

test "one's own cabin is drawn with its body, its doorway and room for each of its seats" {
  set_time_limit(2m)
  (seats, length, width, doorway) = each(
    (2, 1200, 1200, 600),
    (35, 1200, 1200, 1000),
    (35, 4000, 1200, 2500),
    (35, 1200, 3500, 1000),
    (21, 2700, 2400, 2500),
    (35, 4000, 3500, 2500),
  )
  var design = Design { ..Example.everyday.design(), boarding_needed: 5000 }
  design.layout.model = :own(Body { seats, length, width, doorway })
  tab = open_paused(link_to(design))
  sixth = ".cabin:nth-child(4 of .cabin)"
  (half_length, half_width) = (F64(length) / 20.0, F64(width) / 20.0)
  expect number_in(tab, "{sixth} .body", "width") == 2.0 * half_length
  expect number_in(tab, "{sixth} .body", "height") == 2.0 * half_width
  expect number_in(tab, "{sixth} .doorway", "width") == F64(doorway) / 10.0
  expect (tab.attribute(css("{sixth} .seats"), "d") else "").words()
      .list()
      .count(word => word == "M")
    == seats

  // It's full, and no rider is outside it or on another's lap.
  expect tab.count(css("{sixth} .rider")) == seats
  var others = List<(F64, F64)>()
  for i in 1..=seats {
    rider = "{sixth} .rider:nth-of-type({i})"
    (x, y, radius) =
      (number_in(tab, rider, "cx"), number_in(tab, rider, "cy"), number_in(tab, rider, "r"))
    expect radius >= 6.0 and x.abs() + radius < half_length and y.abs() + radius < half_width
    expect others.all(other => (other.0 - x).hypot(other.1 - y) > 2.0 * radius)
    others.push((x, y))
  }

  // The platform's edge is 18 cm wide, and begins where the outer corners swing to.
  swing = (300.0 + half_width).hypot(half_length)
  edge = ends_of(tab, ".deck-edge").words().list()[2].to_float() else 0.0
  expect (edge - 9.0).is_near(swing, 0.15)
}

test "the leaves of a wide doorway stay within the body" {
  var design = Example.everyday.design()
  design.layout.model = :own(Body { seats: 10, length: 2700, width: 2000, doorway: 2500 })
  tab = open_paused(link_to(design))
  expect tab.attribute(css(".cabin:nth-child(4 of .cabin) .leaves"), "d")
    == "M -125 97 h -10 M 125 97 h 10"
}

fn are_captions_clear_of(tab: BrowserTab, selector: Str) -> Bool {
  others = tab.bounding_boxes(css(selector))
  tab.bounding_boxes(css(".plan .note")).all(note => not others.any(other => note.overlaps(other)))
}

test "door marks near the ends of the rail don't run through the captions" {
  set_time_limit(2m)
  tab = open_paused()
  enter(tab, "Doors open", "Place", "2")
  enter(tab, "Doors close", "Place", "42")
  expect tab.texts(css(".plan .note")) == ["Lets go of the cable →", "← Grips it again"]
  expect are_captions_clear_of(tab, ".door-mark")
}

// The hall holds the platform and the door marks, wherever on the rail they're put.
test "the captions are in sight and clear of the station, at every radius and size of cabin" {
  set_time_limit(2m)
  tab = open_paused()
  tab.resize(each(360, 1440), 900)
  enter(tab, "Doors open", "Place", "2")
  enter(tab, "Doors close", "Place", "42")
  tab.type("Cabin", each("small", "medium", "large"))
  for radius in 2000..=6000 by 100 {
    tab.type("Bend radius", "{radius}")
    expect are_captions_clear_of(tab, ".hall, .door-mark, .distance, .cabin")
    plan = tab.bounding_box(css(".plan"))
    expect tab.bounding_boxes(css(".plan .note")).all(note => is_inside(note, plan))
  }
}

test "the plan has all of any station in sight, with labels that are clear and can be read" {
  set_time_limit(2m)
  tab = open_paused()
  tab.resize(each(360, 1440), 900)
  usual = tab.bounding_boxes(css(".plan .note"))[0].height
  enter(tab, "Doors open", "Place", "7")
  enter(tab, "Doors close", "Place", "37")
  tab.type("Cabin", "own")
  (length, width) = each(("1.2", "1.2"), ("2.7", "2.3"), ("4", "3.5"))
  tab.type("Length", length)
  tab.type("Width", width)
  tab.press("enter")
  for rail in [30_000, 47_000, 80_000] {
    tab.type("Rail length", "{rail}")
    for radius in [2000, 4000, 6000] {
      tab.type("Bend radius", "{radius}")
      plan = tab.bounding_box(css(".plan"))
      expect tab.bounding_boxes(css(".hall, .distance, .note")).all(box => is_inside(box, plan))
      expect are_captions_clear_of(tab, ".hall, .door-mark, .distance, .cabin")
      expect are_apart(tab.bounding_boxes(css(".distance")))
      expect tab.bounding_boxes(css(".plan .note"))[0].height >= 0.75 * usual
    }
  }
}
