import ./examples { Example }

test "the examples pass every check, but for the faults that the puzzles are about" {
  failures = Example.all.map(example => Report(example.design()).failures())
  expect failures == [[], [], [], [:gap], [:boarding, :doors]]
}

test "the pinched bend is mended by speeding up its two middle points" {
  var design = Example.pinched_bend.design()
  expect Report(design).tightest.gap < 0
  for index in [1, 2] { design.set_speed(:point(index), 480) }
  design.set_speed(:point(0), 400)
  design.set_speed(:point(3), 400)
  expect Report(design).failures() == []
}

test "the everyday design's figures" {
  report = Report(Example.everyday.design())

  // The doors take 3 s to open, out of the 15 m / 0.4 m/s between the two movements.
  expect report.boarding_time() == 34_500
  expect report.boarding_stretch() == (15_200, 28_999)
  expect report.boarding_speed() == 400
  expect report.most_cabins() == 400

  // (5² - 0.4²) / (2 × 12)
  expect hardest_acceleration(report.design.track) == 1035
}

test "a burst of speed in the middle of the platform is found" {
  var design = Example.everyday.design()
  _ = design.track.add(Point { place: 22_000, speed: 510 })
  expect Report(design).boarding_speed() == 510
  expect Report(design).failures() == [:pace]
}

test "speeding up too hard is as bad as braking too hard" {
  var design = Example.everyday.design()
  (index, place) = each((0, 8000), (1, 36_000))
  design.set_place(:point(index), place)
  expect hardest_acceleration(design.track) == 1553
  expect Report(design).failures() == [:comfort]
}

test "a design that just meets its limits passes" {
  design = Design { ..Example.everyday.design(), clearance: 823, boarding_needed: 34_500 }
  expect Report(design).failures() == []
  expect Report(Design { ..design, clearance: 824, boarding_needed: 34_501 }).failures()
    == [:gap, :boarding]
}
