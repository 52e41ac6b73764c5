import ./track { Place }

test "the rail comes in along the bottom, turns on the right, and leaves along the top" {
  station = Station { rail_length: 44_000, radius: 3000, body: Model.medium.body() }

  // Each straight is (44 m - 3π m) / 2 = 17.288 m.
  (start, apex, end) = (station.pose_at(0), station.pose_at(22_000), station.pose_at(44_000))
  expect (start.x.round(), start.y, start.ahead_x) == (-17_288.0, 3000.0, 1.0)
  expect (apex.x.round(), apex.y.round(), apex.ahead_y.round()) == (3000.0, 0.0, -1.0)
  expect (end.x.round(), end.y, end.ahead_x) == (-17_288.0, -3000.0, -1.0)
  expect apex.offset(0.0, 500.0).x.round() == 3500.0
}

test "on a longer rail, the bend is still in the middle, and each straight has half the extra" {
  station = Station { rail_length: 60_000, radius: 3000, body: Model.medium.body() }
  ends = [0, 30_000, 60_000].map(place => station.pose_at(place).x.round())
  expect ends == [-25_288.0, 3000.0, -25_288.0]
}

test "the rail has no jumps, and a cabin points along it" (station: Station) {
  for place in -1000..station.rail_length + 1000 by 10 {
    next = station.pose_at(place + 10)
    (ahead, outward) = station.pose_at(place).locate(PlanSpot { x: next.x, y: next.y })
    expect ahead.is_near(10.0, 0.001) and outward.is_near(0.0, 0.03)
  }
}

test "locate undoes offset" (station: Station, place: Place, ahead: i16, outward: i16) {
  pose = station.pose_at(place)
  found = pose.locate(pose.offset(F64(ahead), F64(outward)))
  expect found.0.is_near(F64(ahead), 1e-6) and found.1.is_near(F64(outward), 1e-6)
}

test "at every radius, the bend's stretch ends within a millimeter outside the bend that's drawn" {
  rail_length = each(30_000, 43_000, 44_000, 80_000)
  for radius in tightest_radius..=widest_radius {
    station = Station { rail_length, radius, body: Model.medium.body() }
    (from, to) = station.bend_stretch()
    expect 0.0 <= station.bend_start() - F64(from) < 1.001
    expect 0.0 <= F64(to) - station.bend_end() < 1.001
  }
}
