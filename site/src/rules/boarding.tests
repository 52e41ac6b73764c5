import ./track { plain_track }

// The cabin creeps at 0.4 m/s from 12 m to 32 m, and its doorway is 1 m wide.
fn timing_for(open_at: Place, close_at: Place) -> Timing {
  doors = Doors { open_at, close_at, travel: 3000 }
  Timing(Motion(plain_track()), doors, Platform { start: 14_000, end: 30_000 }, 1000)
}

test "the time that the doors take to open doesn't count" {
  timing = timing_for(15_000, 27_000)
  expect timing.boarding().duration() == 30_000 - 3000
  expect not timing.opens_early() and not timing.shuts_late()
}

test "open doors only count while the whole doorway is beside the platform" {
  timing = timing_for(12_000, 32_000)

  // That's from 14.5 m to 29.5 m. The last millimeter is included, and takes 3 ms.
  expect timing.boarding().duration() == 37_503
  expect timing.opens_early() and timing.shuts_late()
}

test "doors that open wholly beyond the platform give no time" {
  expect timing_for(30_000, 32_000).boarding().duration() == 0
}

test "doors that start to close in time can still shut too late" {
  expect not timing_for(15_000, 28_300).shuts_late()
  expect timing_for(15_000, 28_400).shuts_late()
}

test "doors that are told to close while they're opening turn back, and give no time" {
  timing = timing_for(20_000, 20_800)
  openings = [0, 1000, 2000, 3000, 4000].map(time => timing.opening(timing.opens + time))
  expect openings == [0, 1000, 2000, 1000, 0]
  expect timing.shut() == timing.opens + 4000
  expect timing.boarding().duration() == 0
}
