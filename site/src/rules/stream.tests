import ./schedule { on_time }
import ./track { CableSpeed, Point, RailLength, Track, plain_track }

test "two minutes into a plain track, cabins 8 to 13 are in the station" {
  motion = Motion(plain_track())
  stream = Stream { schedule: on_time(10_000), now: 120_000 }
  inside = stream.inside(motion)
  expect inside.map(cabin => cabin.number) == [8, 9, 10, 11, 12, 13]
  expect inside.map(cabin => cabin.place) == [30_222, 26_222, 22_222, 18_222, 14_222, 0]
  expect stream.tally(motion) == Tally { arrived: 13, inside: 6, left: 7 }
}

test "a cabin has left from the moment that it grips the cable" {
  motion = Motion(plain_track())
  expect Stream { schedule: on_time(60_000), now: 58_889 }.tally(motion).left == 0
  expect Stream { schedule: on_time(60_000), now: 58_890 }.tally(motion).left == 1
}

test "someone who watches the station sees a queue" (
  length: RailLength,
  cable: CableSpeed,
  points: List<Point>,
  schedule: Schedule,
) {
  motion = Motion(Track(cable, points, length: length))
  var queue = List<Int>(), arrived = 0
  for now in 0..150_000 by 1500 {
    stream = Stream { schedule, now }
    inside = stream.inside(motion).map(cabin => cabin.number)

    // The shortest way through takes longer than a step, so every cabin is seen.
    while inside.has(arrived + 1) {
      arrived += 1
      queue.push(arrived)
    }

    while queue.size > inside.size { _ = queue.remove(0) }

    expect inside == queue
    expect stream.tally(motion) == Tally { arrived, inside: queue.size, left: arrived - queue.size }
  }
}

test "the next time at an age skips cabin 1, which has nothing ahead of it" {
  expect Stream { schedule: on_time(10_000), now: 0 }.next_time_at(4000) == 14_000
  expect Stream { schedule: on_time(10_000), now: 54_000 }.next_time_at(4000) == 54_000
  expect Stream { schedule: on_time(10_000), now: 54_001 }.next_time_at(4000) == 64_000
}

test "a late cabin isn't counted until it has let go, and leaves as much later" {
  motion = Motion(plain_track())
  schedule = Schedule { interval: 10_000, late_by: 1500 }
  (now, arrived, left) = each(
    (41_000, 4, 0),
    (41_499, 4, 0),
    (41_500, 5, 0),
    (50_000, 6, 0),
    (99_500, 10, 4),
    (100_389, 11, 4),
    (100_390, 11, 5),
  )
  expect Stream { schedule, now }.tally(motion) == Tally { arrived, inside: arrived - left, left }
}

test "the next time at an age waits for a late cabin" {
  schedule = Schedule { interval: 10_000, late_by: 1500 }
  expect Stream { schedule, now: 34_001 }.next_time_at(4000) == 45_500
  expect Stream { schedule, now: 45_000 }.next_time_at(4000) == 45_500
  expect Stream { schedule, now: 45_501 }.next_time_at(4000) == 54_000
}
