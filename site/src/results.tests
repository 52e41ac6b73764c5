import random
import test_tabs { css, open_tab, wait }
import ./helpers {
  enter, figures, link_to, load_example, open_paused, open_with_cabin, open_with_short_platform,
  problems, text_of, verdict,
}
import ./rules/bodies { gap_between }
import ./rules/design { Design }
import ./rules/examples { Example, track_through }
import ./rules/models { Body }
import ./rules/motion { Motion }
import ./rules/report { Check }
import ./rules/track { Place, Speed }

with test_tabs

// The sums behind these figures are in rules/survey.tests and rules/report.tests.
test "the everyday design's results" {
  tab = open_paused()
  expect figures(tab) == ["0.82 m", "34.5 s", "400"]
  expect verdict(tab) == "Every check passes"
  expect text_of(tab, "#gap p").starts_with("It's in the bend, at ")
  expect text_of(tab, "#boarding p")
    == "The doors are fully open at the platform from 15.2 m to 29.0 m. You need 25.0 s."
  expect text_of(tab, "#capacity p")
    == "That's one every 9.0 s, or 4,000 seats. You're sending 360. Send one every 9.0 s"
  expect tab.texts(css(".results li")) == [
    "The doors are shut away from the platform.",
    "People board at up to 0.40 m/s.",
    "Speed changes by up to 1.04 m/s².",
    "The bend pulls sideways by up to 0.06 m/s².",
  ]
}

test "sending the most cabins keeps the clearance, and can be undone and redone" {
  tab = open_paused()
  expect tab.is_disabled("Undo") and tab.is_disabled("Redo")
  tab.click("Send one every 9.0\u{a0}s")

  // They're now 3.6 m apart: 2 × (2 sin 0.6 - 1.05 cos 0.6) = 0.525.
  expect figures(tab) == ["0.52 m", "34.5 s", "400"]
  expect text_of(tab, "#capacity p").ends_with("You're sending 400.")
  expect text_of(tab, ".tally").starts_with("9 arrived")
  tab.click("Undo")
  expect figures(tab)[0] == "0.82 m" and tab.is_disabled("Undo")
  tab.click("Redo")
  expect figures(tab)[0] == "0.52 m" and tab.is_disabled("Redo")
}

test "cabins whose corners meet in the bend are reported and marked" {
  tab = open_paused()
  expect tab.count(css(".cabin.too-close")) == 0
  load_example(tab, "Puzzle: the pinched bend")

  // The bend needs 3.566 m, which takes 10.2 s at 0.35 m/s.
  expect figures(tab) == ["Crash", "39.8 s", "352"]
  expect verdict(tab) == "1 problem to mend"

  // The corners cross by 0.076 m, which is 0.068 m square to either body.
  expect text_of(tab, "#gap.bad p")
    .starts_with("A cabin and the next overlap by 0.07 m in the bend")
  tab.click("Show me")
  expect text_of(tab, ".ruler.too-close") == "Crash"
  expect tab.count(css(".cabin.too-close")) >= 2
}

test "README.md's example runs as it's shown" {
  tab = open_tab("/")
  load_example(tab, "Puzzle: the pinched bend")
  expect figures(tab) == ["Crash", "39.8 s", "352"] and verdict(tab) == "1 problem to mend"
  expect text_of(tab, "#gap p").contains("overlap by 0.07 m in the bend")
  tab.click("Show me")
  expect tab.is_visible("Play") and text_of(tab, ".ruler") == "Crash"
  tab.click("Points 2 and 3")
  expect tab.value("Speed") == "0.35"
  tab.type("Speed", "0.48")
  tab.press("enter")
  expect figures(tab) == ["0.70 m", "28.9 s", "480"] and verdict(tab) == "Every check passes"
}

test "late doors lose boarding time, and are open past the platform" {
  tab = open_paused()
  load_example(tab, "Puzzle: the late doors")

  // They're fully open from 27 m, and the doorway reaches the platform's end at 30.5 m.
  expect text_of(tab, "#boarding.bad strong") == "8.7 s"

  // They're shut 2.5 s after it starts to speed up: 0.4 + 2.5 × 1.035 = 2.988.
  expect tab.texts(css(".results li.bad")) == [
    "The doors aren't shut by the platform's end.",
    "The doors are ajar at 2.99 m/s. Keep it to 0.50 m/s.",
  ]
  expect verdict(tab) == "3 problems to mend"
}

test "Show me pauses the preview on the gap that's reported" {
  tab = open_tab("/")
  load_example(tab, each("Everyday", "Rush hour", "Step-free"))
  tab.click("Show me")
  wait(3s)
  expect text_of(tab, ".ruler") == figures(tab)[0]
  expect tab.is_visible("Play")
}

test "each way of misplacing the doors is named" {
  tab = open_paused()
  enter(tab, "Platform start", "Place", "14")
  expect text_of(tab, "#check-doors.bad") == "The doors start to open before the platform."
  enter(tab, "Platform end", "Place", "30")
  expect text_of(tab, "#check-doors.bad") == "The doors open too early, and shut too late."
  enter(tab, "Doors open", "Place", "20")
  enter(tab, "Platform end", "Place", "21")
  expect figures(tab)[1] == "0.0 s" and tab.count(css(".boarding-bar")) == 0
  expect text_of(tab, "#boarding p")
    .starts_with("The doors are never fully open beside the platform.")
}

test "a tight gap on a straight is placed on the right one" {
  tab = open_paused()
  load_example(tab, "Step-free")

  // They're 18 s × 0.2 m/s apart, and 2.7 m long.
  expect figures(tab)[0] == "0.90 m"
  expect text_of(tab, "#gap p").starts_with("It's on the way in, at 8.8 m.")
  enter(tab, "Points 5 and 6", "Speed", "0.19")

  // On paper that leaves 0.72 m. The leg's time is rounded up, which costs the gap a millimeter.
  expect figures(tab)[0] == "0.71 m"
  expect text_of(tab, "#gap p").starts_with("It's on the way out")
}

test "a tight gap that's out on the cable is placed at the entrance or the exit" {
  (points, sentence) = each<(List<(Place, Speed)>, Str)>(
    ([(500, 100), (1000, 100), (1500, 6000)], "It's at the entrance."),
    ([(42_500, 6000), (43_000, 100), (43_500, 100)], "It's at the exit."),
  )
  track = track_through(2000, points)
  tab = open_paused(saved: Design { ..Example.everyday.design(), track, interval: 7000 })
  expect (figures(tab)[0], figures(tab)[2]) == ("1.89 m", "562")
  expect text_of(tab, "#gap p") == "{sentence} You need 0.50 m. Show me"
}

test "cabins that only pass out of sight can fail the gap, and then there's no pair to show" {
  tab = open_with_cabin(["10", "2.1", "3.5"])
  for _ in 0..2 { tab.press_in("Point 1", "delete") }
  tab.type("Interval", "60000")
  tab.type("Bend radius", "2000")
  tab.type("Gap needed", "1000")
  expect text_of(tab, "#gap.bad strong") == "0.50 m" and figures(tab)[2] == "0"
  expect text_of(tab, "#gap p")
    == "It's between cabins that pass in opposite directions. You need 1.00 m."
  expect not tab.is_visible("Show me")
}

test "a cabin that speeds up while people still board fails the pace check" {
  tab = open_paused()
  enter(tab, "Point 2", "Place", "28")

  // Boarding ends 1 m into the last 16 m: √(0.4² + (5² - 0.4²) / 16) = 1.309, or a hair less.
  expect text_of(tab, "#check-pace.bad") == "People board at 1.31 m/s. Keep it to 0.50 m/s."
  enter(tab, "Platform end", "Place", "15")

  // Nobody boards now, but the doors take 3 s more to shut, at 0.776 m/s²: 1.309 + 2.329 = 3.638.
  expect text_of(tab, "#check-pace.bad") == "The doors are ajar at 3.64 m/s. Keep it to 0.50 m/s."
  enter(tab, "Point 2", "Place", "32")
  expect text_of(tab, "#check-pace:not(.bad)") == "Nobody boards."
}

test "large cabins have their own doorway and seats" {
  tab = open_with_short_platform()
  tab.type("Cabin", "large")

  // A doorway of 1.4 m has 5.6 m of this platform. A gap of 0.5 m takes 4.44 m of the bend, or
  // 11.1 s.
  expect figures(tab)[1..] == ["14.0 s", "324"]
  expect text_of(tab, "#capacity p").contains("4,860 seats")
}

test "doors that are still closing as the cabin speeds up fail the pace check" {
  tab = open_paused()
  enter(tab, "Platform end", "Place", "44")
  enter(tab, "Doors close", "Place", "32")
  tab.type("Door movement", "4000")

  // From 32 m the cabin gains 1.035 m/s each second: 0.4 + 4 × 1.035 = 4.54.
  expect figures(tab)[1..] == ["41.0 s", "400"]
  expect problems(tab) == ["The doors are ajar at 4.54 m/s. Keep it to 0.50 m/s."]

  // These are shut just at 32 m, and the next a quarter of a second after it.
  tab.type("Door movement", "3000")
  enter(tab, "Doors close", "Place", "30.8")
  expect verdict(tab) == "Every check passes"
  enter(tab, "Doors close", "Place", "30.9")
  expect problems(tab) == ["The doors are ajar at 0.66 m/s. Keep it to 0.50 m/s."]
}

test "doors that start to open while the cabin still brakes fail the pace check" {
  tab = open_paused()
  enter(tab, "Platform start", "Place", "5")
  enter(tab, "Doors open", "Place", "11")

  // That's 1 m before the braking ends: √(0.4² + 2 × 1.035) = 1.493.
  expect figures(tab)[1] == "40.5 s"
  expect problems(tab) == ["The doors are ajar at 1.50 m/s. Keep it to 0.50 m/s."]
}

test "the pace counts for doors that turn back, though nobody boards" {
  tab = open_paused()
  enter(tab, "Platform start", "Place", "0")
  enter(tab, "Doors open", "Place", "4")
  enter(tab, "Doors close", "Place", "6")

  // √(5² - 2 × 1.035 × 4) = 4.089
  expect figures(tab)[1] == "0.0 s"
  expect problems(tab) == ["Boarding time", "The doors are ajar at 4.09 m/s. Keep it to 0.50 m/s."]
  enter(tab, "Doors close", "Place", "14.5")
  enter(tab, "Doors open", "Place", "14")
  expect problems(tab) == ["Boarding time"] and text_of(tab, "#check-pace") == "Nobody boards."
}

test "cabins that are still braking as they enter the bend can be thrown sideways" {
  tab = open_paused()
  enter(tab, "Doors open", "Place", "22")
  tab.type("Boarding needed", "10000")
  enter(tab, "Point 1", "Place", "21.5")

  // The bend starts at 17.288 m: (5² - (5² - 0.4²) × 17.288 / 21.5) / 3 = 1.676.
  expect problems(tab) == ["The bend pulls sideways by 1.68 m/s². Keep it to 1.50."]
  enter(tab, "Point 1", "Place", "20.9")
  expect tab.texts(css(".results li")).last() == "The bend pulls sideways by up to 1.49 m/s²."
  expect verdict(tab) == "Every check passes"
}

test "cabins that never slow down are promised no closer than they can be sent" {
  tab = open_paused()
  for _ in 0..2 { tab.press_in("Point 1", "delete") }
  enter(tab, "Cable in", "Speed", "6")
  expect figures(tab)[2] == "1,800"
  expect text_of(tab, "#capacity p").starts_with("That's one every 2.0 s, or 18,000 seats.")
  expect problems(tab) == [
    "Boarding time",
    "The doors aren't shut by the platform's end.",
    "The doors are ajar at 6.00 m/s. Keep it to 0.50 m/s.",
    "The bend pulls sideways by 12.00 m/s². Keep it to 1.50.",
  ]
  expect verdict(tab) == "4 problems to mend"
}

test "the most cabins says that it only counts the gap just while another check fails" {
  tab = open_paused()
  check = each(Check.all)
  match check {
    :gap => load_example(tab, "Puzzle: the pinched bend")
    :boarding => tab.type("Boarding needed", "35000")
    :doors => enter(tab, "Platform start", "Place", "14")
    :pace => {
      enter(tab, "Platform end", "Place", "44")
      enter(tab, "Doors close", "Place", "32")
    }
    :comfort => enter(tab, "Point 1", "Place", "8")
    :bend => {
      enter(tab, "Doors open", "Place", "22")
      tab.type("Boarding needed", "10000")
      enter(tab, "Point 1", "Place", "21.5")
    }
  }

  expect tab.count(css("#{check.name}.bad, #check-{check.name}.bad")) == 1
  expect problems(tab).size == 1
  expect figures(tab)[2] == if check == :gap { "352" } else { "400" }
  expect tab.has_text(
    css("#capacity p"),
    "This only counts the gap. Mend the other problems first.",
  ) == (check != :gap)
}

// A cabin overlaps the next but one by 1.72 m here.
test "in a pile-up, the overlap is given as that of a cabin and the next" {
  tab = open_paused()
  tab.type("Cabin", "own")
  tab.type("Length", "4")
  tab.type("Width", "1.2")
  tab.press("enter")
  tab.type("Interval", "2000")
  expect (figures(tab)[0], figures(tab)[2]) == ("Crash", "305")
  expect text_of(tab, "#gap p")
    == "A cabin and the next overlap by 1.60 m in the bend, at 17.7 m. You need 0.50 m. Show me"
}

// In meters. From the first late cabin on, the pairs repeat every five.
fn deepest_overlap_with_the_next(design: Design) -> F64 {
  (motion, schedule, station) = (Motion(design.track), design.schedule(), design.station())
  var gap = 0
  for number in 5..10 {
    lead = schedule.lets_go(number + 1) - schedule.lets_go(number)
    for age in 0..motion.duration by 10 {
      gap = min(gap, gap_between(station, motion.place_at(age + lead), motion.place_at(age)))
    }
  }

  F64(-gap) / 1000.0
}

test "any pile-up's overlap is that of the cabins that the page names, held or not" {
  set_time_limit(2m)
  var rng = random.new(each(0..8))
  var design = Example.all[rng.below(5)].design()
  (length, width) = (2000 + 100 * rng.below(21), 1200 + 100 * rng.below(24))
  design.layout.model = :own(Body { seats: 10, length, width, doorway: 1000 })
  design.interval = 2000 + 100 * rng.below(10)
  design.late_by = each(0, 1500, 6000)
  tab = open_paused(link_to(design))
  (_, said) = text_of(tab, "#gap p").cut_text("A cabin and the next overlap by ")
  expect figures(tab)[0] == "Crash" and said is not none
  overlap = (said else "").cut(' ').0.to_float() else 0.0

  // The page rounds up to a centimeter.
  expect (overlap - 0.005).is_near(deepest_overlap_with_the_next(design), 0.01)
}
