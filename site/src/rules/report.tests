import json
import random
import ./boarding { Doors }
import ./examples { Example, track_through }
import ./models { Model }

test "the examples pass every check, but for the faults that the puzzles are about" {
  failures = Example.all.map(example => Report(example.design()).failures())
  expect failures == [[], [], [], [:gap], [:boarding, :doors, :pace]]
}

test "the pinched bend is mended by speeding up its two middle points" {
  var design = Example.pinched_bend.design()
  expect Report(design).tightest.gap < 0
  for index in [1, 2] { design.set_speed(:point(index), 480) }
  design.set_speed(:point(0), 400)
  design.set_speed(:point(3), 400)
  expect Report(design).failures() == []
}

test "the everyday design's figures" {
  report = Report(Example.everyday.design())

  // The doors take 3 s to open, out of the 15 m / 0.4 m/s between the two movements.
  expect report.boarding_time() == 34_500
  expect report.boarding_stretch() == (15_200, 28_999)
  expect report.boarding_speed() == 400
  expect report.most_cabins() == 400

  // (5² - 0.4²) / (2 × 12)
  expect hardest_acceleration(report.design.track) == 1035
}

test "a burst of speed in the middle of the platform is found" {
  var design = Example.everyday.design()
  _ = design.track.add(Point { place: 22_000, speed: 510 })
  expect Report(design).boarding_speed() == 510
  expect Report(design).failures() == [:pace]
}

test "speeding up too hard is as bad as braking too hard" {
  var design = Example.everyday.design()
  (index, place) = each((0, 8000), (1, 36_000))
  design.set_place(:point(index), place)
  expect hardest_acceleration(design.track) == 1553
  expect Report(design).failures() == [:comfort]
}

test "a design that just meets its limits passes" {
  design = Design { ..Example.everyday.design(), clearance: 823, boarding_needed: 34_500 }
  expect Report(design).failures() == []
  expect Report(Design { ..design, clearance: 824, boarding_needed: 34_501 }).failures()
    == [:gap, :boarding]
}

test "a wider doorway has less time beside the platform" {
  (model, doorway) = each((Model.small, 800), (Model.medium, 1000), (Model.large, 1400))
  var design = Example.everyday.design()
  design.layout.model = model
  design.doors = Doors { open_at: 0, close_at: 44_000, travel: 3000 }

  // The platform is 18 m long, and a meter takes 2.5 s. The last millimeter takes 3 ms.
  expect Report(design).boarding_time() == (18_000 - doorway) * 5 / 2 + 3
}

test "doors that clear the platform's start with a small cabin don't with a large one" {
  var design = Example.everyday.design()
  design.doors.open_at = 13_500
  passes = models.stock.map(model => {
    design.layout.model = model
    Report(design).passes(:doors)
  })

  expect passes == [true, true, false]
}

test "the pace is checked at both ends of the boarding stretch" {
  var design = Example.everyday.design()

  // Boarding ends at 29 m, halfway from 0.4 m/s to 0.8 m/s: √((0.4² + 0.8²) / 2) = 0.6325.
  _ = design.track.add(Point { place: 26_000, speed: 400 })
  design.set_speed(:point(2), 800)
  expect Report(design).boarding_speed() == 633 and not Report(design).passes(:pace)

  // Now it starts at 15 m, where the doorway reaches the platform, halfway through braking.
  design.track = Track(5000, [
    Point { place: 12_000, speed: 800 },
    Point { place: 18_000, speed: 400 },
    Point { place: 32_000, speed: 400 },
  ])
  design.doors.open_at = 0
  design.platform.start = 14_500
  expect Report(design).boarding_speed() == 633 and not Report(design).passes(:pace)
}

test "a pace that's a hair over the limit fails, and one that's on it passes" {
  var design = Example.everyday.design()
  design.set_speed(:level(0), 500)
  expect Report(design).boarding_speed() == 500 and Report(design).passes(:pace)

  // Boarding ends 0.1 m into a rise of 10 mm/s over 3.1 m, at 500.3 mm/s.
  _ = design.track.add(Point { place: 28_900, speed: 500 })
  design.set_speed(:point(2), 510)
  expect Report(design).boarding_speed() == 501 and not Report(design).passes(:pace)
}

test "doors that are shut just as the cabin speeds up from the limit pass, and later ones fail" {
  var design = Example.everyday.design()
  design.platform.end = 44_000
  design.set_speed(:level(0), 500)
  design.doors.close_at = 30_500
  expect Report(design).ajar_speed() == 500 and Report(design).failures() == []
  design.doors.close_at = 30_502
  expect Report(design).ajar_speed() > 500 and Report(design).failures() == [:pace]
}

test "doors that are shut out on the cable are ajar at its speed" {
  var design = Example.everyday.design()
  design.doors = Doors { open_at: 43_500, close_at: 44_000, travel: 3000 }
  expect Report(design).ajar_speed() == 5000
}

test "the pull is found at either end of the bend, and at a point within it" {
  // The bend runs from 17.288 m to 26.712 m. At its ends, (5² - (5² - 0.4²) × 17.288 / 21.5) / 3.
  (track, pull) = each(
    (track_through(5000, [(21_500, 400), (22_000, 400), (32_000, 400)]), 1676),
    (track_through(5000, [(12_000, 400), (22_000, 400), (22_500, 400)]), 1676),
    (track_through(5000, [(12_000, 400), (22_000, 3000), (32_000, 400)]), 3000),
  )
  report = Report(Design { ..Example.everyday.design(), track })
  expect report.bend_pull() == pull and not report.passes(:bend)
}

test "a pull that's a hair over the limit fails, and one that's on it passes" {
  // 2.1² / 2.94 = 1.5
  var design = Example.everyday.design()
  design.set_speed(:level(0), 2100)
  design.layout.radius = 2940
  expect Report(design).bend_pull() == 1500 and Report(design).passes(:bend)
  design.layout.radius = 2939
  expect Report(design).bend_pull() == 1501 and not Report(design).passes(:bend)
  expect Report(design).passes(:comfort)
}

// A design in the page's first format, which gives no rail or lateness, and has a stock cabin.
fn earlier_text(seed: Int) -> Text {
  var rng = random.new(seed)
  var place = 0, points = List<Text>()
  loop {
    place += 500 + rng.below(12_000)
    if place > 43_500 { break }
    speed = 100 + rng.below(if rng.below(4) == 0 { 5901 } else { 500 })
    points.push("\{\"place\":{place},\"speed\":{speed}}")
  }

  model = ["small", "medium", "large"][rng.below(3)]
  parts = [
    "\"track\":\{\"cable\":{2000 + rng.below(4001)},\"points\":[{points.join(",")}]}",
    "\"doors\":\{\"open_at\":{rng.below(21_501)},\"close_at\":{22_000 + rng.below(22_001)}",
    "\"travel\":{1000 + rng.below(5001)}}",
    "\"platform\":\{\"start\":{rng.below(20_001)},\"end\":{22_000 + rng.below(22_001)}}",
    "\"layout\":\{\"radius\":{2500 + rng.below(2001)},\"model\":\"{model}\"}",
    "\"interval\":{2000 + rng.below(58_001)}",
    "\"clearance\":{100 + rng.below(901)}",
    "\"boarding_needed\":{5000 + rng.below(85_001)}",
  ]
  "\{{parts.join(",")}}"
}

// The page that wrote this format gave these totals, and people may rely on those results.
test "designs in the page's first format give the results that they did" {
  set_time_limit(2m)
  var totals = [0; 8]
  for seed in 0..200 {
    report = Report(json.decode<Design>(earlier_text(seed)))
    figures: [Int; 8] = [
      report.tightest.gap,
      report.tightest.reading?.place else 0,
      report.boarding_time(),
      report.most_cabins(),
      report.ajar_speed(),
      report.bend_pull(),
      report.motion.duration,
      report.failures().size,
    ]
    for i, figure in figures { totals[i] += figure }
  }

  expect totals == [595_516, 1_994_288, 5_486_722, 69_691, 638_792, 458_890, 14_634_681, 765]
}

test "a late cabin changes no result but the gap and the most cabins" (design: Design) {
  set_time_limit(2m)
  (late, on_time) = (Report(design), Report(Design { ..design, late_by: 0 }))
  expect late.motion == on_time.motion and late.timing == on_time.timing
  expect late.boarding_time() == on_time.boarding_time()
  expect Check.all.all(check => check == :gap or late.passes(check) == on_time.passes(check))

  // It never makes a design look better.
  expect late.tightest.gap <= on_time.tightest.gap and late.most_cabins() <= on_time.most_cabins()
}
