// The gaps at one moment, from each cabin to the next, as the plan shows them.
import ./bodies
import ./geometry { Station }
import ./stream { Cabin }

// The places of a cabin and the next one behind it, and the gap between their bodies.
pub data Pair { ahead: Int, behind: Int, gap: Int }

// The cabins are in the order they arrived, and each pair has the index of its cabin that's ahead.
pub type Lineup { station: Station, pub readonly cabins: List<Cabin>, pairs: List<Pair> }
  claim @pairs.size == max(@cabins.size - 1, 0)
  claim every i, pair in @pairs { pair == pair_of(@station, @cabins[i], @cabins[i + 1]) }

spec fn pair_of(station: Station, ahead: Cabin, behind: Cabin) -> Pair {
  gap = bodies.gap_for_claims(station, behind.place, ahead.place)
  Pair { ahead: ahead.place, behind: behind.place, gap }
}

pub fn Lineup.new(station: Station, take cabins: List<Cabin>) -> Lineup {
  claim result.station == station and result.cabins == old cabins

  var pairs = List<Pair>()
  for i in 1..cabins.size {
    (ahead, behind) = (cabins[i - 1].place, cabins[i].place)
    pairs.push(Pair { ahead, behind, gap: bodies.gap_between(station, behind, ahead) })
  }

  Lineup { station, cabins, pairs }
}

pub fn Lineup.is_too_close_to_neighbor(self, index: Size, clearance: Int) -> Bool {
  // This is so just when it's either one of a pair that's too close.
  claim result == any behind in 1..@cabins.size {
    (index == behind or index == behind - 1)
      and pair_of(@station, @cabins[behind - 1], @cabins[behind]).gap < clearance
  }

  gap_ahead = @pairs.get(index - 1)?.gap else clearance
  gap_behind = @pairs.get(index)?.gap else clearance
  min(gap_ahead, gap_behind) < clearance
}

// Whether the plan shows a cabin as too close. In a pile-up it can overlap one that's further on by
// more than its neighbor, but then it's too close to that neighbor as well. So the others only need
// measuring when cabins that pass are too close. That this misses no cabin is only tested.
pub fn Lineup.is_marked(self, index: Size, clearance: Int) -> Bool {
  require index < @cabins.size

  claim result
    == (@is_too_close_to_neighbor(index, clearance)
      or (bodies.passing_gap(@station) < clearance and any other, cabin in @cabins {
        other != index
          and bodies.gap_for_claims(@station, @cabins[index].place, cabin.place) < clearance
      }))

  if @is_too_close_to_neighbor(index, clearance) { return true }
  if bodies.passing_gap(@station) >= clearance { return false }
  for other, cabin in @cabins {
    if other != index
        and bodies.gap_between(@station, @cabins[index].place, cabin.place) < clearance {
      return true
    }
  }

  false
}

// The pair with the least gap, or the last of them if there's a tie. It's none if each pair is as
// far apart as cabins that pass each other.
pub fn Lineup.tightest(self) -> Pair? {
  claim (result is none) == every pair in @pairs { pair.gap >= bodies.passing_gap(@station) }
  claim if result is some(tightest) {
    @pairs.has(tightest) and every pair in @pairs { tightest.gap <= pair.gap }
  }

  var tightest: Pair? = none
  for pair in @pairs {
    if pair.gap < bodies.passing_gap(@station) and pair.gap <= (tightest?.gap else pair.gap) {
      tightest = pair
    }
  }

  tightest
}
