import ./track { Place }

test "the rail comes in along the bottom, turns on the right, and leaves along the top" {
  layout = Layout { radius: 3000, model: :medium }

  // Each straight is (44 m - 3π m) / 2 = 17.288 m.
  (start, apex, end) = (layout.pose_at(0), layout.pose_at(22_000), layout.pose_at(44_000))
  expect (start.x.round(), start.y, start.ahead_x) == (-17_288.0, 3000.0, 1.0)
  expect (apex.x.round(), apex.y.round(), apex.ahead_y.round()) == (3000.0, 0.0, -1.0)
  expect (end.x.round(), end.y, end.ahead_x) == (-17_288.0, -3000.0, -1.0)
  expect apex.offset(0.0, 500.0).x.round() == 3500.0
}

test "the rail has no jumps, and a cabin points along it" (layout: Layout) {
  for place in -1000..45_000 by 10 {
    next = layout.pose_at(place + 10)
    (ahead, outward) = layout.pose_at(place).locate(Spot { x: next.x, y: next.y })
    expect ahead.is_near(10.0, 0.001) and outward.is_near(0.0, 0.03)
  }
}

test "locate undoes offset" (layout: Layout, place: Place, ahead: i16, outward: i16) {
  pose = layout.pose_at(place)
  found = pose.locate(pose.offset(F64(ahead), F64(outward)))
  expect found.0.is_near(F64(ahead), 1e-6) and found.1.is_near(F64(outward), 1e-6)
}

test "at every radius, the bend's stretch ends within a millimeter outside the bend that's drawn" {
  for radius in tightest_radius..=widest_radius {
    layout = Layout { radius, model: :medium }
    (from, to) = layout.bend_stretch()
    expect 0.0 <= layout.bend_start() - F64(from) < 1.001
    expect 0.0 <= F64(to) - layout.bend_end() < 1.001
  }
}
