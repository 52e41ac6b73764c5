import ./design { Design }
import ./models { Body, Model }
import ./motion { Motion }
import ./schedule { on_time }
import ./stream { Stream }

// They're on a straight and 2.1 m long, so each gap is their spacing less that.
fn lineup_at(places: [Int]) -> Lineup {
  cabins = List.filled_by(places.size, i => Cabin { number: i + 1, age: 0, place: places[i] })
  Lineup(Station { rail_length: 44_000, radius: 3000, body: Model.medium.body() }, cabins)
}

fn marks(lineup: Lineup, clearance: Int) -> List<Bool> {
  List.filled_by(lineup.cabins.size, i => lineup.is_marked(i, clearance))
}

test "both cabins of a close pair are marked, and a gap that's just enough isn't" {
  lineup = lineup_at([15_000, 12_000, 9500, 6900])
  expect marks(lineup, 500) == [false, true, true, false]
  expect marks(lineup, 501) == [false, true, true, true]
  expect lineup.tightest() == Pair { ahead: 12_000, behind: 9500, gap: 400 }
}

test "with no two cabins near each other, there's nothing to measure" {
  expect lineup_at([]).tightest() is none
  expect lineup_at([5000]).tightest() is none and marks(lineup_at([5000]), 500) == [false]
  expect lineup_at([9000, 2900]).tightest() is none
}

test "cabins that are too close as they pass are marked, though each is far from the next" {
  body = Body { seats: 10, length: 2100, width: 3400, doorway: 1000 }
  cabins = [39_000, 30_000, 22_000, 6000].map(place => Cabin { number: 1, age: 0, place })
  lineup = Lineup(Station { rail_length: 44_000, radius: 2000, body }, cabins)
  expect marks(lineup, 601) == [true, false, false, true]
  expect marks(lineup, 600) == [false, false, false, false]
}

test "a cabin is marked just when it's too close to any other, next to it or not" (
  design: Design,
  now: u16,
) {
  motion = Motion(design.track)
  cabins = Stream { schedule: on_time(design.interval), now: 8 * Int(now) }.cabins(
    motion,
    -20_000,
    motion.duration + 20_000,
  )
  expected = cabins.map(
    cabin => cabins.any(
      other => other != cabin
        and bodies.gap_between(design.station(), cabin.place, other.place) < design.clearance
    )
  )

  expect marks(Lineup(design.station(), cabins), design.clearance) == expected
}
