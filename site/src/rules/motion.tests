import ./track { CableSpeed, RailLength, plain_track }

test "a plain track takes the time that schoolbook formulas give" {
  motion = Motion(plain_track())

  // Braking takes 12 m / 2.7 m/s = 4.444 s, and creeping 20 m / 0.4 m/s = 50 s.
  expect motion.duration == 4445 + 50_000 + 4445
  expect motion.age_at(12_000) == 4445
  expect motion.age_at(22_000) == 29_445

  // It slows by 1.035 m/s², so after 2 s it has gone 10 m - 2.07 m. Rounding the leg's duration
  // up takes a millimeter off that.
  expect motion.place_at(2000) == 7929
}

test "a cabin moves with the cable before and after the rail" {
  motion = Motion(plain_track())
  expect motion.place_at(-1000) == -5000
  expect motion.place_at(motion.duration + 1000) == 49_000
  expect motion.age_at(-5000) == -1000
}

test "every track runs from one end of the rail to the other" (
  length: RailLength,
  cable: CableSpeed,
  points: List<Point>,
) {
  motion = Motion(Track(cable, points, length: length))
  expect motion.place_at(0) == 0
  expect motion.place_at(motion.duration) == length
}

test "the time to any place is what adding up small steps at the drawn speed gives" (
  length: RailLength,
  cable: CableSpeed,
  points: List<Point>,
  anywhere: Place,
) {
  track = Track(cable, points, length: length)
  place = anywhere % (length + 1)
  var milliseconds = 0.0
  for from in 0..place by 50 {
    to = min(from + 50, place)

    // A step ends early at a point, where the acceleration changes.
    corner = track.points.first_where(point => from < point.place < to)?.place else to
    milliseconds += 2000.0 * F64(corner - from) / (track.speed_at(from) + track.speed_at(corner))
    milliseconds += 2000.0 * F64(to - corner) / (track.speed_at(corner) + track.speed_at(to))
  }

  // Each leg is rounded up to a whole millisecond, and so is the answer.
  rounding = F64(track.points.size + 2)
  expect F64(Motion(track).age_at(place)).is_near(milliseconds, rounding)
}
